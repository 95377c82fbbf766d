// The figures beside the picture.
import ./advice { about_hindrance, about_lifted, about_piece, about_preview, about_square }
import ./hand
import ./names { capitalized, piece_name }
import ./rules/customers { crowd_for, customers_a_fruit }
import ./session

pub view Advice() {
  <p
    id="advice"
    role="status"
    class.refused={
      hand.hindrance is not none
        or hand.preview?.outcome is some(:cuts_off(_) | :taken(_) | :under_chalk)
    }
  >
    if hand.preview is some(tried) {
      {about_preview(session.game, session.forecast, tried)}
      if hand.is_by_touch and tried.outcome is :fits(_) { " Tap again to place it." }
    } else if hand.lifted is some(lifted) {
      {about_lifted(session.game, lifted.from, lifted.piece)}
    } else if hand.hindrance is some(hindrance) {
      {about_hindrance(hindrance)}
    } else if hand.aim is some(aim) {
      {about_square(session.game.market.layout, aim)}
      if hand.would_tap_lift { " Tap again to pick it up." }
    } else if hand.held is some(piece) {
      "{capitalized(piece_name(piece))}. {about_piece(piece)}"
    } else {
      "Sell all the bananas you can in a week. But whatever pleases the shoppers below is a "
      "foothold for the monkey above."
    }
  </p>
}

pub view Customers() {
  live now = crowd_for(session.game.market.layout)
  live then = hand.preview?.game().map(after => crowd_for(after.market.layout)) else @now

  <section class="panel customers">
    <h2>"Customers a day" <Figure now={@now.total()} then={@then.total()}/></h2>
    <dl>
      <dt>"Variety " <small>"{customers_a_fruit} for each kind of fruit"</small></dt>
      <dd><Figure now={@now.variety} then={@then.variety}/></dd>
      <dt>"Shade " <small>"1 a square, unbroken from the bananas"</small></dt>
      <dd><Figure now={@now.shade} then={@then.shade}/></dd>
      <dt>"Lanterns " <small>"1 for each lit stall"</small></dt>
      <dd><Figure now={@now.lanterns} then={@then.lanterns}/></dd>
    </dl>
  </section>
}

// A number, and what it would become with the piece that's being tried.
pub view Figure(now: Int, then: Int, is_loss: Bool = false) {
  <span class="figure">
    "{now}"
    if then != now { <b class.worse={(then < now) != is_loss}>" → {then}"</b> }
  </span>
}
