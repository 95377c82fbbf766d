// A week at the market, as the actions that the player takes and what comes of them.
import json { Json }

import ./bananas { Bananas, Count }
import ./customers { crowd_for }
import ./grid { Facing, Spot, Stride }
import ./layout { Layout, Piece, banana_stand }
import ./market { Market, fits, fits_somewhere, overhead_pieces_have_room }
import ./monkey { dead_end, is_as_good, is_nearest, is_route, is_way, plan, witnesses }
import ./week { Day, MarketNumber, deal, opening }

part proofs/game

pub const tiles_a_morning = 3
const tiles_in_answer = 1
pub const dropped_a_witness = 5

// A move takes a standing piece to another square, or turns a stall where it stands.
pub type Action =
  | place(slot: Int, spot: Spot, facing: Facing)
  | move(from: Spot, to: Spot, facing: Facing)
  | open_market
  | let_him_try

// The saves in players' browsers have an older name for a move.
pub Action is Json { move as "shift" }

pub type Mistake = out_of_turn | no_such_tile | no_change

// Why nothing can be picked up from a square.
pub type Hindrance =
  | no_piece
  | banana_stand
  | week_over
  | has_moved
  | no_placements
  | has_answered
  | under_chalk

// What he has drawn in chalk. If he found no route to the bananas, it's as far as he got.
pub type Scheme = route(List<Spot>) | dead_end(List<Spot>)
pub type Phase = morning | evening(Scheme) | over

pub data Raid { route: List<Spot>, witnesses: List<Spot>, grabbed: Count, stolen: Count }
pub data Entry { day: Day, sold: Count, raid: Raid? = none }

pub type Game {
  pub readonly number: MarketNumber,
  pub readonly day: Day,
  pub readonly phase: Phase,
  pub readonly market: Market,
  pub readonly bananas: Bananas,

  // A tile that has been played leaves its slot empty.
  pub readonly hand: List<Piece?>,
  pub readonly tiles_left: Int,
  pub readonly diary: List<Entry>,

  // Whether this evening began with a spare, because no tile in the hand would fit.
  pub readonly got_spare: Bool = false,

  // Whether a piece has been moved today.
  pub readonly has_moved: Bool = false,
}
  // Whatever is in chalk is still something that he can jump, whatever answers it.
  claim if @phase is :evening(:dead_end(way)) {
    is_way(@market.layout, @day.reach, way) and way.last() != banana_stand
  }
  claim if @phase is :evening(:route(route)) { is_route(@market.layout, @day.reach, route) }
  claim match @phase {
    :morning => 0 <= @tiles_left <= 3
    :evening(_) => 0 <= @tiles_left <= 1 and @diary.last() is some(today) and today.raid is none
    :over => @tiles_left == 0
  }
  // However the morning is spent, there's a tile in the hand to answer with.
  claim @hand.count(tile => tile is not none) >= @tiles_left + Int(@phase == :morning)
  // Until the evening's placement is used, there's a tile in the hand that really can be placed.
  claim if @phase is :evening(_) and @tiles_left > 0 { has_a_fit(@market.layout, @hand) }
  // Four tiles a day never fill the market, and the second tile is a cloth until it's placed. So if
  // no tile fits, there's a square for a spare, and a place for it in the hand.
  claim @market.layout.pieces.size + @tiles_left + Int(@phase == :morning)
    <= 9 + 4 * (Int(@day) + 1)
  claim if @phase == :morning { @hand.get(1) is some(none) | some(some(:cloth)) }
  claim if @got_spare {
    @phase is :evening(_) and (@tiles_left == 0 or @hand.has(some(:lanterns)))
  }
  // The diary has a line for each day's trade, and accounts for every banana that has gone.
  claim @diary.size == Int(@day) + Int(@phase != :morning)
  claim every i, entry in @diary { Int(entry.day) == i }
  claim @diary.sum(entry => entry.sold) == @bananas.sold
  claim @diary.sum(entry => entry.raid?.stolen else 0) == @bananas.stolen

pub fn Game.new(number: MarketNumber) -> Game {
  claim result.number == number and result.day == :monday and is_dawn(result)
  claim result.bananas.on_display == 300 and result.diary.is_empty()

  Game {
    number,
    day: :monday,
    phase: :morning,
    market: opening(number),
    bananas: Bananas(),
    hand: deal(number, :monday).map(piece => some(piece)),
    tiles_left: tiles_a_morning,
    diary: [],
  }
}

pub fn Game.play(edit self, action: Action) {
  spec before = old self

  claim never panics
  claim terminates

  // Every fair action is accepted, and any other changes nothing.
  claim succeeds == is_fair(before, action)
  claim if fails { identical(self, before) }
  claim if succeeds {
    match action {
      :place(slot, spot, facing) => is_after_placing(before, self, slot, spot, facing)
      :move(from, to, facing) => is_after_moving(before, self, from, to, facing)
      :open_market => is_after_trade(before, self)
      :let_him_try => is_after_the_night(before, self)
    }
  }

  // His reach stays as it was stated in the morning, until the raid is over.
  claim @day == old @day or action == :let_him_try

  // Nothing is stolen until the player lets him try a route that's in chalk, and then no more than
  // his armful. Nothing is sold but when the market opens, and no banana ever comes back.
  claim @bananas.stolen == old @bananas.stolen
    or (action == :let_him_try and (old @phase) is :evening(:route(_)))
  claim 0 <= @bananas.stolen - old @bananas.stolen <= (old @day).armful
  claim @bananas.sold == old @bananas.sold or action == :open_market
  claim @bananas.sold >= old @bananas.sold

  // What has been built stays as it is, but for the one piece that a move names, and that isn't
  // lost or doubled.
  claim every spot, piece in before.market.layout.pieces {
    @market.layout.pieces.get(spot) == piece
      or (action is :move(from, to, facing)
        and spot == from
        and @market.layout.pieces.get(to) == piece.turned_to(facing))
  }

  claim action is :place(_, _, _) or @market.layout.pieces.size == before.market.layout.pieces.size

  // After a move, there's no other until the next day.
  claim if succeeds and action is :move(_, _, _) { not before.has_moved and @has_moved }
  claim if before.has_moved and @day == before.day { @has_moved }

  // An evening takes one placement, whether a tile or a move, and neither makes him plan again.
  claim if succeeds and before.phase is :evening(_) and action != :let_him_try {
    before.tiles_left == 1 and @tiles_left == 0 and @phase == before.phase
  }

  // A week that's over stays over.
  claim if before.phase == :over { fails }

  match (action, copy @phase) {
    (:place(slot, spot, facing), _) if @tiles_left > 0 => @place(slot, spot, facing)
    (:move(from, to, facing), _) => @move(from, to, facing)
    (:open_market, :morning) => @open_market()
    (:let_him_try, :evening(_)) => @let_him_try()
    else => fail Mistake.out_of_turn
  }
}

fn Game.place(edit self, slot: Int, spot: Spot, facing: Facing) {
  proved require @tiles_left > 0

  some(some(piece)) = @hand.get(slot) else fail Mistake.no_such_tile
  @market.place(spot, piece.turned_to(facing))
  @hand[slot] = none
  @tiles_left -= 1
}

// It's none if the piece on this square may be moved now.
pub fn Game.hindrance_at(self, spot: Spot) -> Hindrance? {
  claim (result is none) == may_move(self, spot)

  // The reason that's given is a true one.
  claim match result {
    some(:no_piece) => not @market.layout.pieces.has(spot)
    some(:banana_stand) => spot == banana_stand
    some(:week_over) => @phase == :over
    some(:has_moved) => @has_moved
    some(:no_placements) => @phase == :morning and @tiles_left == 0
    some(:has_answered) => @phase is :evening(_) and @tiles_left == 0 and not @has_moved
    some(:under_chalk) => lands_on(@phase, spot)
    none => true
  }

  piece = @market.layout.pieces.get(spot) else return :no_piece
  if spot == banana_stand { return :banana_stand }
  if @phase == :over { return :week_over }
  if @has_moved { return :has_moved }
  if @tiles_left == 0 {
    return if @phase == :morning { :no_placements } else { :has_answered }
  }

  // A stall can be turned without leaving its square.
  if @is_under_chalk(spot) and piece is not :stall(_, _) { :under_chalk } else { none }
}

// He doesn't plan again, so whatever his chalk lands on has to stay there for him.
pub fn Game.is_under_chalk(self, spot: Spot) -> Bool {
  claim result == lands_on(@phase, spot)

  @phase is :evening(:route(way) | :dead_end(way)) and way.has(spot)
}

fn Game.move(edit self, from: Spot, to: Spot, facing: Facing) {
  if @hindrance_at(from) is some(hindrance) { fail hindrance }
  piece = @market.layout.pieces[from]
  if to == from and piece.turned_to(facing) == piece { fail Mistake.no_change }

  // With its old square empty, the piece is judged as any tile would be.
  var market = @market.without(from)
  market.place(to, piece.turned_to(facing))
  if to != from and @is_under_chalk(from) { fail Hindrance.under_chalk }
  @market = market
  @has_moved = true
  @tiles_left -= 1
}

fn Game.open_market(edit self) {
  proved require @phase == :morning

  proof overhead_pieces_have_room(@market)
  sold = @bananas.sell(crowd_for(@market.layout).total())
  @diary.push(Entry { day: @day, sold })
  if @bananas.on_display > 0 {
    @phase = :evening(scheme_for(@market.layout, @day.reach))
    @tiles_left = tiles_in_answer
    @got_spare = not @hand.any(tile => tile is some(piece) and @market.has_room_for(piece))
    if @got_spare {
      gap = @hand.find(none) else panic("a full hand has a cloth, which always fits")
      @hand[gap] = some(:lanterns)
    }
  } else {
    @phase = :over
    @tiles_left = 0
  }
}

fn scheme_for(layout: Layout, reach: Stride) -> Scheme {
  if plan(layout, reach) is some(route) {
    :route(route)
  } else {
    :dead_end(dead_end(layout, reach))
  }
}

// What would happen if he tried his scheme now. It's none if he hasn't got one.
pub fn Game.raid(self) -> Raid? {
  claim (result is not none) == (@phase is :evening(:route(_)))

  // He keeps to the chalk, and is seen by whoever is there now, the evening's answer included.
  claim if result is some(raid) {
    @phase == :evening(:route(raid.route))
      and raid.witnesses == witnesses(@market.layout, raid.route)
      and raid.grabbed == min(Int(@day.armful), @bananas.on_display)
      and raid.stolen == max(raid.grabbed - 5 * raid.witnesses.size, 0)
  }

  :evening(:route(route)) = @phase else return none
  seen_by = witnesses(@market.layout, route)
  grabbed = min(Int(@day.armful), @bananas.on_display)
  stolen = max(grabbed - dropped_a_witness * seen_by.size, 0)
  Raid { route, witnesses: seen_by, grabbed, stolen }
}

fn Game.let_him_try(edit self) {
  proved require @phase is :evening(_)
  claim is_after_the_night(old self, self)

  if @raid() is some(raid) {
    _ = @bananas.steal(raid.stolen)
    @diary[@diary.size - 1].raid = raid
  }

  @got_spare = false
  if @bananas.on_display > 0 and @day.next() is some(tomorrow) {
    @phase = :morning
    @day = tomorrow
    @hand = deal(@number, tomorrow).map(piece => some(piece))
    @tiles_left = tiles_a_morning
    @has_moved = false
  } else {
    @phase = :over
    @tiles_left = 0
  }
}
