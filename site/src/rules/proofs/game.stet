// The rules of each action, as `Game.play` is proved to keep them. The numbers are the README's,
// and are written out so that a slip in one of the game's constants can't change the rule as well.
part of game

// An action is fair if it's in turn. A tile must also be in the hand, and fit the market. A moved
// piece must end up somehow different, fit the market that it has left, and take no landing from
// his chalk.
pub spec fn is_fair(game: Game, action: Action) -> Bool {
  match action {
    :place(slot, spot, facing) => game.tiles_left > 0
      and game.hand.get(slot) is some(some(piece))
      and fits(game.market.layout, spot, piece.turned_to(facing))
    :move(from, to, facing) => may_move(game, from)
      and game.market.layout.pieces.get(from) is some(piece)
      and (to != from or piece.turned_to(facing) != piece)
      and fits(game.market.layout.minus(from), to, piece.turned_to(facing))
      and (to == from or not lands_on(game.phase, from))
    :open_market => game.phase == :morning
    :let_him_try => game.phase is :evening(_)
  }
}

// Any piece but the banana stand may be moved, once a day, in a turn that has a placement left.
// Under his chalk that leaves just the stalls, which can turn.
pub spec fn may_move(game: Game, from: Spot) -> Bool {
  game.phase is :morning | :evening(_)
    and game.tiles_left > 0
    and not game.has_moved
    and game.market.layout.pieces.get(from) is some(piece)
    and from != banana_stand
    and (piece is :stall(_, _) or not lands_on(game.phase, from))
}

pub spec fn lands_on(phase: Phase, spot: Spot) -> Bool {
  match phase {
    :evening(:route(route)) => route.has(spot)
    :evening(:dead_end(way)) => way.has(spot)
    :morning | :over => false
  }
}

spec fn has_a_fit(layout: Layout, hand: [Piece?]) -> Bool {
  any tile in hand { tile is some(piece) and fits_somewhere(layout, piece) }
}

// Just the chosen tile goes from the hand to the chosen square, and uses up one placement.
pub spec fn is_after_placing(
  before: Game,
  after: Game,
  slot: Int,
  spot: Spot,
  facing: Facing,
) -> Bool {
  before.hand.get(slot) is some(some(piece))
    and identical(after.market.layout, before.market.layout.plus(spot, piece.turned_to(facing)))
    and after.hand == before.hand.with_item_at(slot, none)
    and after.tiles_left == before.tiles_left - 1
    and (after.number, after.day, after.phase) == (before.number, before.day, before.phase)
    and (after.bananas, after.diary) == (before.bananas, before.diary)
    and (after.got_spare, after.has_moved) == (before.got_spare, before.has_moved)
}

// Just the chosen piece goes to the chosen square. That uses up one placement and the day's move,
// and no tile. The phase holds his scheme, so he doesn't plan again.
pub spec fn is_after_moving(
  before: Game,
  after: Game,
  from: Spot,
  to: Spot,
  facing: Facing,
) -> Bool {
  rest = before.market.layout.minus(from)
  before.market.layout.pieces.get(from) is some(piece)
    and identical(after.market.layout, rest.plus(to, piece.turned_to(facing)))
    and after.hand == before.hand
    and after.tiles_left == before.tiles_left - 1
    and after.has_moved
    and (after.number, after.day, after.phase) == (before.number, before.day, before.phase)
    and (after.bananas, after.diary) == (before.bananas, before.diary)
    and after.got_spare == before.got_spare
}

// Each customer buys a banana. Unless that empties the stand, he chalks his scheme, and the player
// has one placement to answer it. A move that's unused is kept for the evening.
pub spec fn is_after_trade(before: Game, after: Game) -> Bool {
  sold = after.bananas.sold - before.bananas.sold
  crowd = crowd_for(before.market.layout)
  sold == min(crowd.variety + crowd.shade + crowd.lanterns, before.bananas.on_display)
    and after.bananas.stolen == before.bananas.stolen
    and after.diary == before.diary + [Entry { day: before.day, sold }]
    and identical(after.market, before.market)
    and (after.number, after.day, after.has_moved) == (before.number, before.day, before.has_moved)
    and if after.bananas.on_display == 0 {
      after.phase == :over and after.hand == before.hand
    } else {
      after.phase is :evening(scheme)
        and is_best(after.market.layout, after.day.reach, scheme)
        and after.tiles_left == 1
        and has_the_evenings_hand(before, after)
    }
}

// The hand stays as it is if any of its tiles fits. If none does, its first empty place gets
// lanterns.
spec fn has_the_evenings_hand(before: Game, after: Game) -> Bool {
  if has_a_fit(before.market.layout, before.hand) {
    not after.got_spare and after.hand == before.hand
  } else {
    after.got_spare
      and before.hand.find(none) is some(gap)
      and after.hand == before.hand.with_item_at(gap, some(:lanterns))
  }
}

// No route is quieter, or as quiet and shorter. He only gives up if there's no route at all, and
// then draws a way that gets as near as he can.
spec fn is_best(layout: Layout, reach: Stride, scheme: Scheme) -> Bool {
  (if scheme is :dead_end(way) { is_nearest(layout, reach, way) }) and every other: List<Spot> {
    if is_route(layout, reach, other) {
      scheme is :route(route) and is_as_good(layout, route, other)
    }
  }
}

// He takes what `raid` said that he would, and the scheme is wiped, so he tries it only once.
pub spec fn is_after_the_night(before: Game, after: Game) -> Bool {
  today = before.diary.size - 1
  after.bananas.stolen == before.bananas.stolen + (before.raid()?.stolen else 0)
    and after.bananas.sold == before.bananas.sold
    and before.diary.last() is some(entry)
    and after.diary == before.diary.with_item_at(today, Entry { ..entry, raid: before.raid() })
    and identical(after.market, before.market)
    and after.number == before.number
    and if before.day == :sunday or after.bananas.on_display == 0 {
      after.phase == :over and after.day == before.day
    } else {
      Int(after.day) == Int(before.day) + 1 and is_dawn(after)
    }
}

// A day begins with its own tiles, of which three may be placed, and with its move unused.
spec fn is_dawn(game: Game) -> Bool {
  game.phase == :morning
    and game.tiles_left == 3
    and not game.has_moved
    and game.hand == deal(game.number, game.day).map(piece => some(piece))
}
