// Whose turn it is, the tiles to take it with, and the button that ends it.
import ./instruction { Instruction }
import ./rules/game { Game }
import ./rules/week { Day }
import ./session
import ./sheets
import ./tiles { TileButtons, Tiles }

pub view Calendar() {
  <ol class="calendar" aria-label="The week">
    for day in Day.all {
      <li
        class.past={Int(day) < Int(session.game.day)}
        aria-current={if day == session.game.day { "step" } else { none }}
      >
        {day.title[..3]}
      </li>
    }
  </ol>
}

pub view Turn() {
  <section class="panel turn">
    <h2>
      <span id="when">{time_of_day(session.game)}</span>
      <small id="tiles-left">"{session.game.tiles_left.with_noun("tile", "tiles")} to place"</small>
    </h2>
    <Instruction/>
    <Tiles/>
    <div class="buttons">
      // Skip has its own place, so that a click that comes too late doesn't end the next turn.
      if session.show is none {
        <TileButtons/>
      } else {
        <button class="skip" on.click={session.skip_show()}>"Skip"</button>
      }
      // This ignores the rest of a double click, however slow, which could end two turns.
      <button
        class="primary"
        aria-disabled={session.show is not none}
        on.click={if event.click_count <= 1 { go_on() }}
      >
        {next_step(session.game)}
      </button>
    </div>
  </section>
}

pub fn go_on() {
  if session.show is not none or pause.running { return }
  if session.game.phase == :over { return sheets.open(:results) }
  _ = session.play(if session.game.phase == :morning { :open_market } else { :let_him_try })
  if session.show is none { pause() }
}

// After a quiet night, or as a tab catches up, there's no show to take the second half of a double
// press. That would end a turn that the player hasn't seen.
action pause() {
  restart if running

  await sleep(500ms)
}

fn time_of_day(now: Game) -> Text {
  match now.phase {
    :morning => "{now.day.title} morning"
    :evening(_) => "{now.day.title} evening"
    :over => "Closing time"
  }
}

fn next_step(now: Game) -> Str {
  match now.phase {
    :morning => "Open the market"
    :evening(:route(_)) => "Let him try"
    :evening(:dead_end(_)) => "Call it a night"
    :over => "See the results"
  }
}
