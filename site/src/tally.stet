// Every banana of the week, one by one.
import ./rules/bananas { Bananas, crop }

pub view Tally(count: Bananas) {
  <section class="panel tally">
    <h2>"{crop} bananas" <small>"Score " <b id="score">"{count.score()}"</b></small></h2>
    <div class="bunch" aria-hidden="true">
      for i in 0..crop {
        <i class.sold={i < count.sold} class.stolen={i >= crop - count.stolen}></i>
      }
    </div>
    <ul>
      <li class="sold">"{count.sold} sold"</li>
      <li>"{count.on_display} on display"</li>
      <li class="stolen">"{count.stolen} stolen"</li>
    </ul>
  </section>
}
