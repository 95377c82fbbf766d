import icons { Icon }

import ./board { Board }
import ./keys
import ./panels { Advice, Customers }
import ./session
import ./sheets { Sheets }
import ./slate { Slate }
import ./tally { Tally }
import ./turn { Calendar, Turn }

view Page() {
  <main class="game light" on.keydown={keys.press(event)}>
    <header>
      <h1>"Market " <em>"With a"</em> " Monkey"</h1>
      <Calendar/>
      <div class="tools">
        <button on.click={sheets.open(:choose_market)}>
          <Icon name={icons.store}/>"Market {session.game.number}"
        </button>
      </div>
    </header>
    <div class="stage"><Board/><Advice/></div>
    <aside>
      <Turn/>
      <Slate/>
      <Customers/>
      <Tally count={session.game.bananas}/>
    </aside>
    <Sheets/>
  </main>
}
