// Whose turn it is, the tiles to take it with, and the button that ends it.
import ./advice { about_answer }
import ./rules/customers { crowd_for }
import ./rules/game { Game }
import ./rules/week { Day }
import ./session
import ./sheets
import ./tiles { TileButtons, Tiles }

pub view Calendar() {
  <ol class="calendar" aria-label="The week">
    for day in Day.all {
      <li
        class.past={Int(day) < Int(session.game.day)}
        aria-current={if day == session.game.day { "step" } else { none }}
      >
        {day.title[..3]}
      </li>
    }
  </ol>
}

pub view Turn() {
  <section class="panel turn">
    <h2>
      <span id="when">{time_of_day(session.game)}</span>
      <small id="tiles-left">"{session.game.tiles_left.with_noun("tile", "tiles")} to place"</small>
    </h2>
    <p id="instruction">
      match session.show?.act {
        some(:trade(_)) => "{announcement(session.game)}"
        some(:raid(_)) => "Here he comes…"
        none => "{instruction(session.game)}"
      }
    </p>
    <Tiles/>
    <div class="buttons">
      // Skip has its own place, so that a click that comes too late doesn't end the next turn.
      if session.show is none {
        <TileButtons/>
      } else {
        <button class="skip" on.click={session.skip_show()}>"Skip"</button>
      }
      // This ignores the rest of a double click, however slow, which could end two turns.
      <button
        class="primary"
        aria-disabled={session.show is not none}
        on.click={if event.click_count <= 1 { go_on() }}
      >
        {next_step(session.game)}
      </button>
    </div>
  </section>
}

pub fn go_on() {
  if session.show is not none or pause.running { return }
  if session.game.phase == :over { return sheets.open(:results) }
  _ = session.play(if session.game.phase == :morning { :open_market } else { :let_him_try })
  if session.show is none { pause() }
}

// After a quiet night, or as a tab catches up, there's no show to take the second half of a double
// press. That would end a turn that the player hasn't seen.
action pause() {
  restart if running

  await sleep(500ms)
}

fn time_of_day(now: Game) -> Text {
  match now.phase {
    :morning => "{now.day.title} morning"
    :evening(_) => "{now.day.title} evening"
    :over => "Closing time"
  }
}

fn announcement(now: Game) -> Text {
  crowd = crowd_for(now.market.layout).total()
  "The gate is open, and {crowd.with_noun("customer wants", "customers want")} a banana."
}

fn instruction(now: Game) -> Text {
  spare = "No tile of yours would fit, so here's a spare lantern string."
  or_move = if now.has_moved { "" } else { " You may move a piece instead." }
  match (now.phase, now.tiles_left > 0) {
    (:morning, true) if now.has_moved =>
      "Pick a tile, then a square. Keep a good one back to answer the monkey tonight."
    (:morning, true) =>
      "Pick a tile, or a piece to move, then a square. Keep a good tile back to answer the monkey."
    (:morning, false) => "That's the morning's work done. Open up, and see who comes."
    (:evening(:route(_)), true) if now.got_spare => "{spare} {about_answer(now)}{or_move}"
    (:evening(:route(_)), true) => "He'll keep to the chalk. {about_answer(now)}{or_move}"
    (:evening(:route(_)), false) => "Your answer is in place. Now see how he gets on."
    (:evening(:dead_end(_)), true) if now.got_spare =>
      "{spare} He can't find a way tonight.{or_move}"
    (:evening(:dead_end(_)), true) =>
      "He can't find a way, so tonight is safe. The evening's tile is yours to spend.{or_move}"
    (:evening(:dead_end(_)), false) if now.answered_by_move =>
      "Your move is made, and tonight is still safe."
    (:evening(:dead_end(_)), false) => "Your tile is in place, and tonight is still safe."
    (:over, _) => "The market has shut for the week."
  }
}

fn next_step(now: Game) -> Str {
  match now.phase {
    :morning => "Open the market"
    :evening(:route(_)) => "Let him try"
    :evening(:dead_end(_)) => "Call it a night"
    :over => "See the results"
  }
}
