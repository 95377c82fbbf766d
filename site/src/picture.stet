// Works out what the canvas should show, from the game and the piece in the player's hand.
import ./art/chalk { Diagram, diagram_of }
import ./art/marks { Marks, marks_at }
import ./art/road { Foothold, footholds_in, is_his_road }
import ./art/scene { Scene, scene_of }
import ./art/shoppers { banana_errands, errands_in }
import ./hand
import ./pointer
import ./rules/customers { crowd_for }
import ./rules/game { Game }
import ./rules/grid { Spot }
import ./rules/layout { Piece }
import ./session

pub var shows_road = false

pub fn toggle_road() { @shows_road = not @shows_road }

// His road is drawn in place of the chalk, so it makes way when there's a new scheme to see.
task make_way_for_the_chalk {
  restart on session.turn

  if session.game.phase is :evening(_) { @shows_road = false }
}

// The game as it would be with the piece that's being tried.
live imagined = pointer.preview?.game() else session.game

live act = session.show?.act
live errands = errands_in(session.game.market, crowd_for(session.game.market.layout).total())

pub live current = Scene {
  ..scene_of(@imagined.market.layout),
  errands: @errands,
  marks: highlights(),
  ghost: ghost(),
  faded: hand.lifted,
  diagram: in_chalk(@imagined),
  road: monkeys_view(@imagined),
  rush: if @act is some(:trade(sold)) { banana_errands(session.game.market, sold) } else { [] },
  caper: if @act is some(:raid(caper)) { caper } else { none },
}

// The held piece would be painted in place of what's on its square, so a taken one doesn't show it.
// Nor does any other, if the piece can't leave its own.
fn ghost() -> (Spot, Piece)? {
  tried = try pointer.preview
  if tried.outcome is :taken(_) | :under_chalk | :unchanged {
    none
  } else {
    (tried.spot, tried.piece)
  }
}

fn highlights() -> Marks {
  (some(aim), none) = (pointer.aim, @act) else return Marks {}
  if pointer.preview?.outcome is some(:cuts_off(stall)) { return Marks { aim, cut_off: stall } }
  marks_at(@imagined.market.layout, aim)
}

fn in_chalk(now: Game) -> Diagram? {
  // The chalk is up all evening and at no other time, and shows the raid that he would make.
  claim (result is not none) == (now.phase is :evening(_))
  claim if now.phase is :evening(:dead_end(way)) { result == some(Diagram { route: way }) }
  claim if now.raid() is some(raid) {
    result is some(drawn)
      and drawn.route == raid.route
      and drawn.sightings.map(it => it.stall) == raid.witnesses
  }

  match now.phase {
    :evening(:route(route)) => diagram_of(now.market.layout, route)
    :evening(:dead_end(route)) => Diagram { route }
    else => none
  }
}

fn monkeys_view(now: Game) -> List<Foothold>? {
  claim (result is not none) == (@shows_road and @act is none)
  claim if result is some(footholds) { is_his_road(now.market.layout, now.day.reach, footholds) }

  if @shows_road and @act is none { footholds_in(now.market.layout, now.day.reach) } else { none }
}
