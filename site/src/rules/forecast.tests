import ./busy_week { busy_saturday }
import ./game { Action, Slot }
import ./grid { Facing, Spot, at }
import ./week { MarketNumber }

test "the day's sales come first, so they can leave him less than an armful, or nothing" {
  var game = busy_saturday().game()
  expect forecast_for(game) == some(:raid(0, 4))
  game.play(:place(4, at(3, 1), :south))
  expect forecast_for(game) == some(:raid(0, 1))
  game.play(:place(1, at(6, 6), :south))
  expect forecast_for(game) == some(:sold_out)
}

test "there's no forecast once the market has opened" {
  var game = Game(3)
  expect forecast_for(game) == some(:no_road)
  game.play(:open_market)
  expect forecast_for(game) is none
}

test "every morning's forecast is what the diary says after an unanswered night" (
  number: MarketNumber,
  attempts: List<(Slot, Spot, Facing)>,
) {
  var game = Game(number), left = attempts.reversed()
  while game.phase != :over {
    for i in 0..3 {
      (slot, spot, facing) = left.pop() else break
      from = game.market.layout.pieces.key_at(slot + 1)
      action: Action = if i == 0 { :move(from, spot, facing) } else { :place(slot, spot, facing) }
      _ = game.play(action) catch _ {}
    }

    forecast = forecast_for(game)
    game.play(:open_market)
    var happened = Forecast.sold_out
    if game.phase != :over {
      game.play(:let_him_try)
      raid = game.diary[game.diary.size - 1].raid
      happened = raid.map(it => Forecast.raid(it.witnesses.size, it.stolen)) else :no_road
    }

    expect forecast == some(happened)
  }
}
