import ./advice { Advice }
import ./board { Board }
import ./keys
import ./panels { Customers }
import ./pointer
import ./session
import ./sheets { Sheets }
import ./slate { Slate }
import ./sound
import ./tally { Tally }
import ./toolbar { Toolbar }
import ./turn { Calendar, Turn }

// The week is only ever saved by way of the check that this tab was showing it. The other two keep
// the best scores and the sound's switch.
claim never uses Storage.set except [session.change_week, session.record_score, sound.toggle]

view Page() {
  <main class="game light" on.keydown={keys.press(event)} on.pointerup={pointer.end_press()}>
    <header>
      <h1>"Market " <em>"With a"</em> " Monkey"</h1>
      <Calendar/>
      <Toolbar/>
    </header>
    <div class="stage"><Board/><Advice/></div>
    <aside>
      <Turn/>
      <Slate/>
      <Customers/>
      <Tally count={session.game.bananas}/>
    </aside>
    <Sheets/>
  </main>
}
