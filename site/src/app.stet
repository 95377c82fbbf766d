import ./board { Board }

view Page() {
  <main>
    <h1>"Market With a Monkey"</h1>
    <Board/>
  </main>
}
