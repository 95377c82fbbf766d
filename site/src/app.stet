import ./board { Board }
import ./keys
import ./panels { Advice, Customers }
import ./session
import ./sheets { Sheets }
import ./slate { Slate }
import ./tally { Tally }
import ./toolbar { Toolbar }
import ./turn { Calendar, Turn }

view Page() {
  <main class="game light" on.keydown={keys.press(event)}>
    <header>
      <h1>"Market " <em>"With a"</em> " Monkey"</h1>
      <Calendar/>
      <Toolbar/>
    </header>
    <div class="stage"><Board/><Advice/></div>
    <aside>
      <Turn/>
      <Slate/>
      <Customers/>
      <Tally count={session.game.bananas}/>
    </aside>
    <Sheets/>
  </main>
}
