// What would come of opening the market now, and giving the monkey no answer.
import ./bananas { Count }
import ./customers { crowd_for }
import ./game { Game, dropped_a_witness, is_after_the_night, is_after_trade }
import ./monkey { plan, witnesses }

pub type Forecast = sold_out | no_road | raid(seen_by: Int, stolen: Count)

pub fn forecast_for(now: Game) -> Forecast? {
  claim never panics
  claim terminates
  claim (result is not none) == (now.phase == :morning)

  if now.phase != :morning { return none }
  layout = now.market.layout
  unsold = now.bananas.on_display - crowd_for(layout).total()
  if unsold <= 0 { return :sold_out }
  route = plan(layout, now.day.reach) else return :no_road
  seen_by = witnesses(layout, route).size
  grabbed = min(Int(now.day.armful), unsold)
  :raid(seen_by, max(grabbed - dropped_a_witness * seen_by, 0))
}

pub fn Forecast.loss(self) -> Count {
  if self is :raid(_, stolen) { stolen } else { 0 }
}

// `opened` is the game once the market has opened, and `later` once the night has gone unanswered.
pub proof fn forecast_comes_true(morning: Game, forecast: Forecast, opened: Game, later: Game) {
  require forecast_for(morning) == some(forecast) and is_after_trade(morning, opened)
  claim match forecast {
    :sold_out => opened.phase == :over and opened.bananas.on_display == 0
    :no_road => opened.phase is :evening(:dead_end(_))
    :raid(seen_by, stolen) =>
      opened.raid() is some(raid) and raid.witnesses.size == seen_by and raid.stolen == stolen
  }

  claim if is_after_the_night(opened, later) {
    later.bananas.stolen == morning.bananas.stolen + forecast.loss()
  }
}
