// The week that's being played, and the pauses in which the player watches what they've done.
import storage

import ./art/caper { Caper, caper_of }
import ./art/shoppers { seconds_of_trade }
import ./rules/bananas { Count }
import ./rules/forecast { forecast_for }
import ./rules/game as rules
import ./rules/history { History }
import ./rules/rating { BestScores }
import ./rules/week { MarketNumber }
import ./sound

pub type Act = trade(sold: Count) | raid(Caper)

// An action counts as soon as it's taken, but the page stays at `before` until its show is over.
pub data Show { act: Act, before: rules.Game, began: Moment }

// If another tab changes the week, whatever this one was showing is out of date.
live saved = storage.slot("week", History {}, on.outside_change: skip_show())
live best_scores = storage.slot("best", BestScores {})
pub var show: Show? = none

live replay = @saved.value.replay()
live latest = @replay.game
pub live game = @show?.before else @latest
pub live forecast = forecast_for(@game)
pub live last_action = @replay.last_action

// This changes with each new hand or scheme, even if another tab has played several at once.
pub live turn = (@game.number, @game.day, @game.phase)

pub live can_undo = @show is none and @saved.value.can_undo()
pub live is_under_way = @latest.phase != :over and not @saved.value.actions.is_empty()

// Returns false if nothing was changed. A tab that has missed another's actions only catches up,
// since the player chose this change for a week that is out of date.
fn change_week(make_change: pure fn(edit History) -> Bool) -> Bool {
  shown = copy @saved.value
  @saved.change(it => it == shown and make_change(edit it))
}

// Returns false if this tab was behind, and so hadn't shown the week that would be given up.
pub fn start(number: MarketNumber) -> Bool {
  skip_show()
  change_week(week => {
    week = History { number }
    true
  })
}

pub fn best_at(number: MarketNumber) -> Int? { @best_scores.value.by_market.get(number) }

fn record_score() {
  (number, score) = (@latest.number, @latest.bananas.score())
  @best_scores.change(it => it.record(number, score))
}

// Returns false if the action is against the rules, a show is still on, or this tab was behind.
pub fn play(action: rules.Action) -> Bool {
  if @show is not none { return false }
  before = copy @latest
  if not change_week(week => week.add(action)) { return false }
  if @latest.phase == :over { record_score() }
  if action == :open_market {
    watch(:trade(@latest.bananas.sold - before.bananas.sold), before)
  } else if action == :let_him_try and before.raid() is some(raid) {
    watch(:raid(caper_of(before.market.layout, raid)), before)
  }

  true
}

action watch(act: Act, before: rules.Game) {
  restart if running

  @show = Show { act, before, began: Clock.now() }
  match act {
    :trade(sold) => sound.trade(sold)
    :raid(antics) => sound.raid(antics.raid)
  }

  seconds = if act is :raid(antics) { antics.length() } else { seconds_of_trade }
  await sleep(Duration.from_ms((seconds * 1000.0).to_int_clamped()))
  @show = none
}

pub fn seconds_into_show() -> F64 {
  F64((Clock.now() - (@show?.began else return 0.0)).ms()) / 1000.0
}

pub fn skip_show() {
  watch.stop()
  sound.stop()
  @show = none
}

pub fn undo() {
  if @can_undo {
    _ = change_week(week => {
      week.undo()
      true
    })
  }
}
