fn hand_of(number: MarketNumber, day: Day) -> Text {
  deal(number, day)
    .map(piece => match piece {
      :stall(fruit, _) => fruit.name
      :cloth => "cloth"
      :tree => "tree"
      :lanterns => "lanterns"
    })
    .join(" ")
}

// A save holds only slots and squares, so a change to the deal would rewrite every saved week.
test "a market's number always deals the same tiles" {
  expect Day.all.map(day => hand_of(1, day)) == [
    "lime cloth tree tree lanterns",
    "melon cloth lanterns lanterns cloth",
    "coconut cloth tree lanterns lanterns",
    "plum cloth cloth lanterns lanterns",
    "lychee cloth cloth lanterns coconut",
    "mango cloth cloth mango tree",
    "lime cloth tree lanterns tree",
  ]
  expect hand_of(9999, :wednesday) == "lychee cloth lime cloth lanterns"
}
