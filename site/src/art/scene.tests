import ../rules/game { Game }
import ../rules/grid { at }
import ./caper { caper_of }
import ./chalk { diagram_of }

fn caption_on(game: Game, frame: Frame, is_raiding: Bool = false) -> Text {
  (layout, raid) = (game.market.layout, game.raid() else panic("he has no route"))
  scene = Scene {
    ..scene_of(layout),
    diagram: diagram_of(layout, raid.route),
    caper: if is_raiding { caper_of(layout, raid) } else { none },
  }

  caption(scene, frame)
}

test "the words on the street give the plan once it's drawn, and the haul once he's home" {
  var game = Game(1)
  game.play(:open_market)
  (drawn, home) = (Frame { sketched: 1.0 }, Frame { sketched: 1.0, show_seconds: 6.0 })
  expect caption_on(game, Frame {}) == ""
  expect caption_on(game, drawn) == "THE PLAN: 5 jumps, seen by 1"
  expect caption_on(game, drawn, is_raiding: true) == ""
  expect caption_on(game, home, is_raiding: true) == "He got away with 5!"

  game.play(:place(0, at(1, 1), :south))
  expect caption_on(game, drawn) == "THE PLAN: 5 jumps, seen by 2"
  expect caption_on(game, home, is_raiding: true) == "FOILED! He dropped the lot."
}

test "a morning has no caption, unless the monkey's view is on" {
  morning = scene_of(Game(1).market.layout)
  expect caption(morning, Frame {}) == ""
  expect caption(Scene { ..morning, road: some([]) }, Frame {}).starts_with("HIS ROAD")
}
