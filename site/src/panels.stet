// The day's customers, and the figures that change with the piece that's being tried.
import ./pointer
import ./rules/customers { crowd_for, customers_a_fruit }
import ./session

pub view Customers() {
  live now = crowd_for(session.game.market.layout)
  live then = pointer.preview?.game().map(after => crowd_for(after.market.layout)) else @now

  <section class="panel customers">
    <h2>"Customers a day" <Figure now={@now.total()} then={@then.total()}/></h2>
    <dl>
      <dt>"Variety " <small>"{customers_a_fruit} for each kind of fruit"</small></dt>
      <dd><Figure now={@now.variety} then={@then.variety}/></dd>
      <dt>"Shade " <small>"1 a square, unbroken from the bananas"</small></dt>
      <dd><Figure now={@now.shade} then={@then.shade}/></dd>
      <dt>"Lanterns " <small>"1 for each lit stall"</small></dt>
      <dd><Figure now={@now.lanterns} then={@then.lanterns}/></dd>
    </dl>
  </section>
}

// A number, and what it would become with the piece that's being tried.
pub view Figure(now: Int, then: Int, is_loss: Bool = false) {
  <span class="figure">
    "{now}"
    if then != now { <b class.worse={(then < now) != is_loss}>" → {then}"</b> }
  </span>
}
