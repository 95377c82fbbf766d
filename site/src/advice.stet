// The line under the picture, which says what's at the pointer or what a piece would do there.
import ./hand
import ./names { capitalized, piece_name }
import ./pointer
import ./rules/bananas { Count }
import ./rules/customers { crowd_for, unbroken_shade }
import ./rules/forecast { Forecast, forecast_for }
import ./rules/game { Game, Hindrance }
import ./rules/grid { Spot }
import ./rules/layout { Layout, Piece, banana_stand }
import ./rules/monkey { can_get_to, has_route, is_route, watchers_of }
import ./rules/preview { Preview }
import ./rules/week { Day }
import ./session { Act }

pub view Advice() {
  live hindrance = why_stuck()

  <p
    id="advice"
    role="status"
    class.refused={
      @hindrance is not none
        or pointer.preview?.outcome is some(:cuts_off(_) | :taken(_) | :under_chalk)
    }
  >
    if pointer.preview is some(tried) {
      {about_preview(session.game, session.forecast, tried)}
      if pointer.is_by_touch and tried.outcome is :fits(_) { " Tap again to place it." }
    } else if hand.lifted is some((from, piece)) {
      {about_lifted(session.game, from, piece)}
    } else if @hindrance is some(reason) {
      {reason}
    } else if pointer.aim is some(aim) {
      {about_square(session.game.market.layout, aim)}
      if hand.grasp is :tapped(spot) and hand.can_lift(spot) { " Tap again to pick it up." }
    } else if hand.held is some(piece) {
      "{capitalized(piece_name(piece))}. {about_piece(piece)}"
    } else {
      "Sell all the bananas you can in a week. But whatever pleases the shoppers below is a "
      "foothold for the monkey above."
    }
  </p>
}

// The forecast is passed in, since it takes a search that's too slow to repeat for every square.
fn about_preview(before: Game, forecast: Forecast?, tried: Preview) -> Text {
  proved require forecast == forecast_for(before)
  proved require if tried.outcome is :fits(after) {
    (after.day, after.phase) == (before.day, before.phase)
  }

  match tried.outcome {
    :cuts_off(stall) => about_refusal(before.market.layout, tried, stall)
    :taken(occupant) => "Not here: there's already a {piece_name(occupant)} at {tried.spot.name()}."
    :under_chalk => "Not here: his chalk lands on the {piece_name(tried.piece)}, so it can only be turned tonight."
    :unchanged => about_lifted(before, tried.spot, tried.piece)
    :fits(after) => {
      change = crowd_for(after.market.layout).total() - crowd_for(before.market.layout).total()
      "{title_of(tried)}: {about_customers(change)}.{about_monkey(before, forecast, after)}"
    }
  }
}

fn title_of(tried: Preview) -> Text {
  name = capitalized(piece_name(tried.piece))
  match (tried.from, tried.piece) {
    (none, _) => "{name} at {tried.spot.name()}"
    (some(from), :stall(_, facing)) if from == tried.spot =>
      "{name} at {from.name()}, turned {facing.name}"
    (some(from), _) => "{name} from {from.name()} to {tried.spot.name()}"
  }
}

fn about_lifted(now: Game, from: Spot, piece: Piece) -> Text {
  choices = match piece {
    :stall(_, _) if now.is_under_chalk(from) => "His chalk lands on it, so just turn it,"
    :stall(_, _) => "Move it, turn it,"
    else => "Move it,"
  }

  "You've picked up the {piece_name(piece)} at {from.name()}. {choices} or put it back at no cost."
}

fn why_stuck() -> Str? {
  :stuck(spot) = hand.grasp else return none
  about_hindrance(session.game.hindrance_at(spot), session.show?.act)
}

// The rules know nothing of shows, so this says where a show comes among their reasons.
table about_hindrance(hindrance: Hindrance?, show: Act?) -> Str? {
  some(:no_piece)      | _               => "There's nothing there to move."
  some(:banana_stand)  | _               => "The banana stand can't be moved."
  _                    | some(:trade(_)) => "Pieces can't be moved while customers are being served."
  _                    | some(:raid(_))  => "Pieces can't be moved during the raid."
  some(:week_over)     | none            => "The week is over, so nothing more can be moved."
  some(:has_moved)     | none            => "You've already moved a piece today."
  some(:no_placements) | none            => "Moving a piece takes a placement, and you've used all three this morning."
  some(:has_answered)  | none            => "Moving a piece takes a placement, and you've used this evening's."
  some(:under_chalk)   | none            => "His chalk lands on that piece, so it can't be moved tonight."
  none                 | none            => none
}

fn about_refusal(current: Layout, tried: Preview, stall: Spot) -> Text {
  if stall != tried.spot and current.pieces.get(stall) is some(piece) {
    "Not here: it would cut shoppers off from the {piece_name(piece)} at {stall.name()}."
  } else {
    "Not here: shoppers couldn't reach the counter. Turn the {piece_name(tried.piece)}, or move it."
  }
}

fn about_customers(change: Int) -> Text {
  if change == 0 { return "no more customers" }
  sign = if change > 0 { "+" } else { "−" }
  "{sign}{change.abs().with_noun("customer", "customers")} a day"
}

const road_warning = " It completes a road to the bananas!"

fn about_monkey(before: Game, forecast: Forecast?, after: Game) -> Text {
  proved require forecast == forecast_for(before)
  proved require (after.day, after.phase) == (before.day, before.phase)

  // The warning comes just when heeding it would leave him with no road the next time that he
  // plans. That's today if it's morning, and otherwise tomorrow, if the week has one.
  spec next_plan = Day.all.get(Int(before.day) + Int(before.phase != :morning))
  claim (result == " It completes a road to the bananas!")
    == (next_plan is some(day)
      and can_get_to(after.market.layout, day.reach, banana_stand)
      and not can_get_to(before.market.layout, day.reach, banana_stand))

  // With a route in chalk, the line gives the difference between his hauls.
  claim if (before.raid(), after.raid()) is (some(unanswered), some(answered)) {
    result == about_haul(unanswered.stolen, answered.stolen)
  }

  if before.phase == :morning {
    (some(now), some(then)) = (forecast, forecast_for(after)) else panic("a morning has a forecast")
    return about_tonight(before, now, after, then)
  }

  if completes_a_road(before, after.market.layout) { return road_warning }
  (some(unanswered), some(answered)) = (before.raid(), after.raid()) else return ""
  about_haul(unanswered.stolen, answered.stolen)
}

// What an evening's placement does to the raid that's in chalk. A move can take a watcher or a
// light off his route, and so leave him more.
fn about_haul(unanswered: Count, answered: Count) -> Text {
  claim result
    == if answered > unanswered {
      " He'd steal {answered - unanswered} more tonight."
    } else if answered < unanswered {
      " It saves {(unanswered - answered).with_noun("banana", "bananas")} tonight."
    } else if answered > 0 {
      " It won't trouble him tonight."
    } else {
      ""
    }

  saved = unanswered - answered
  if saved < 0 { return " He'd steal {-saved} more tonight." }
  if saved > 0 {
    return " It saves {saved.with_noun("banana", "bananas")} tonight."
  }

  if unanswered > 0 { " It won't trouble him tonight." } else { "" }
}

// What a morning's placement does to his road, or else to the forecast.
fn about_tonight(before: Game, now: Forecast, after: Game, then: Forecast) -> Text {
  proved require forecast_for(before) == some(now) and forecast_for(after) == some(then)
  spec had_a_road = can_get_to(before.market.layout, before.day.reach, banana_stand)
  spec has_a_road = can_get_to(after.market.layout, after.day.reach, banana_stand)
  claim result
    == if has_a_road and not had_a_road {
      " It completes a road to the bananas!"
    } else if had_a_road and not has_a_road {
      " It breaks his road to the bananas!"
    } else if then.loss() < now.loss() {
      " He'd steal {now.loss() - then.loss()} less tonight."
    } else if then.loss() > now.loss() {
      " He'd steal {then.loss() - now.loss()} more tonight."
    } else {
      ""
    }

  change = then.loss() - now.loss()
  match (has_road_today(before, now), has_road_today(after, then)) {
    (false, true) => road_warning
    (true, false) => " It breaks his road to the bananas!"
    _ if change < 0 => " He'd steal {-change} less tonight."
    _ if change > 0 => " He'd steal {change} more tonight."
    else => ""
  }
}

// The forecast has searched already, unless the stand would sell out.
fn has_road_today(morning: Game, forecast: Forecast) -> Bool {
  proved require forecast_for(morning) == some(forecast)
  claim result == can_get_to(morning.market.layout, morning.day.reach, banana_stand)

  match forecast {
    :sold_out => has_route(morning.market.layout, morning.day.reach)
    :no_road => false
    :raid(_, _) => true
  }
}

// He keeps to the chalk, so a road that's built in the evening is no use to him until tomorrow.
fn completes_a_road(before: Game, wanted: Layout) -> Bool {
  day = before.day.next() else return false
  if before.phase is :evening(:route(route)) {
    // His reach never shrinks, so he'll still have this route, and there's no need to search.
    prove is_route(before.market.layout, day.reach, route)
    return false
  }

  not has_route(before.market.layout, day.reach) and has_route(wanted, day.reach)
}

fn about_square(current: Layout, spot: Spot) -> Text {
  piece = current.pieces.get(spot) else return "{spot.name()}: {about_ground(current, spot)}."
  facing = if piece is :stall(_, side) { ", facing {side.name}" } else { "" }
  watchers = watchers_of(current, spot).size
  who = if watchers == 0 { "Nobody" } else { watchers.with_noun("stallholder", "stallholders") }
  "{spot.name()}: {piece_name(piece)}{facing}. {who} would see a monkey up there."
}

fn about_ground(current: Layout, spot: Spot) -> Str {
  if unbroken_shade(current).has(spot) { return "unbroken shade" }
  if current.is_shaded(spot) { "shade, but not joined to the banana counter" } else { "full sun" }
}

pub table about_piece(piece: Piece) -> Str {
  :stall(_, _) => "A new kind of fruit draws customers, and its seller keeps watch ahead."
  :cloth       => "It shades its own square. Join it to the shade at the banana counter."
  :tree        => "It shades the four squares beside it, and hides a monkey unless it's lit."
  :lanterns    => "It lights the squares around it. Lit stalls sell, and a lit monkey shows."
}
