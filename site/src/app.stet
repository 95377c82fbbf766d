import ./board { Board }
import ./panels { Advice, Customers }
import ./session
import ./tiles { TileButtons, Tiles }

view Page() {
  <main class="game light">
    <header><h1>"Market " <em>"With a"</em> " Monkey"</h1></header>
    <div class="stage"><Board/><Advice/></div>
    <aside>
      <section class="panel turn">
        <h2>"{session.game.day.title} morning"</h2>
        <Tiles/>
        <div class="buttons"><TileButtons/></div>
      </section>
      <Customers/>
    </aside>
  </main>
}
