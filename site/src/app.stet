import ./board { Board }
import ./panels { Advice, Customers }
import ./session
import ./slate { Slate }
import ./tally { Tally }
import ./turn { Calendar, Turn }

view Page() {
  <main class="game light">
    <header>
      <h1>"Market " <em>"With a"</em> " Monkey"</h1>
      <Calendar/>
    </header>
    <div class="stage"><Board/><Advice/></div>
    <aside>
      <Turn/>
      <Slate/>
      <Customers/>
      <Tally count={session.game.bananas}/>
    </aside>
  </main>
}
