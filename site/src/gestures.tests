// What must hold for a player who has only a finger, or only a mouse, whatever they do.
import json
import test_tabs { BrowserTab, css }

import ./player {
  advice, click_square, held_tile, hover_over, open_game, open_on_a_phone, resume, tap_square,
}
import ./rules/history { History }

with test_tabs

type Pointer = finger | mouse

fn press(tab: BrowserTab, pointer: Pointer, target: Str) {
  if pointer == :finger { tab.tap(target) } else { tab.click(target) }
}

// A finger takes two taps to do what a click does.
fn choose_square(tab: BrowserTab, pointer: Pointer, square: Str) {
  if pointer == :mouse { return click_square(tab, square) }
  for _ in 0..2 { tap_square(tab, square) }
}

fn tile_in(slot: Int) -> Text { css(".tile:nth-child({slot + 1})") }

// With anything held, choosing a free square would place it there.
fn expect_nothing_held_or_spent(tab: BrowserTab, pointer: Pointer, week: History) {
  choose_square(tab, pointer, "I1")
  expect held_tile(tab) == "" and advice(tab) == "I1: full sun."
  expect tab.stored(:local, "week") == json.encode(week)
}

test "one pointer alone can put down any tile or piece that it picks up, with nothing spent" {
  set_time_limit(5m)
  pointer = each(Pointer.finger, :mouse)
  tab = if pointer == :finger { open_on_a_phone() } else { open_game() }
  tab.set_frame_rate(1)

  // In market 2's evening, the melon stall is under his chalk.
  week = each(History {}, History { number: 2, moves: [:open_market] })
  resume(tab, week)
  now = week.game()
  for slot in 0..now.hand.size {
    for is_refused_first in [false, true] {
      press(tab, pointer, tile_in(slot))
      if is_refused_first { choose_square(tab, pointer, "E4") }
      expect held_tile(tab) != ""
      press(tab, pointer, tile_in(slot))
      expect_nothing_held_or_spent(tab, pointer, week)
    }
  }

  for spot, piece in now.market.layout.pieces {
    if now.hindrance_at(spot) is not none { continue }
    choose_square(tab, pointer, spot.name())
    expect advice(tab).starts_with("You've picked up")
    choose_square(tab, pointer, "E4")
    if piece is :stall(_, _) {
      for _ in 0..4 { press(tab, pointer, "Turn") }
    }

    choose_square(tab, pointer, spot.name())
    expect_nothing_held_or_spent(tab, pointer, week)
  }
}

// B6 and C2 are free, and C5 has a tree. With so few, gestures often meet on one square.
type Square = b6 | c2 | c5
type Slot = Int where 0 <= it < 4
type Way = tap | click | number_key | enter_key

type Gesture = tap_once(Square) | tap_twice(Square) | hover(Square) | tap_tile(Slot) | turn | undo

type Gestures = List<Gesture> where it.size <= 5

const lanterns = "Tile 5: lantern string"

fn Square.label(self) -> Text { @name.upper_ascii() }

fn make(tab: BrowserTab, gesture: Gesture) {
  match gesture {
    :tap_once(square) => tap_square(tab, square.label())
    :tap_twice(square) => choose_square(tab, :finger, square.label())
    :hover(square) => hover_over(tab, square.label())
    :tap_tile(slot) => tab.tap(tile_in(slot))
    :turn => tab.press("r")
    :undo => tab.press("u")
  }
}

test "whatever came before, a finger places a tile only where it has tried it since picking it up" (
  gestures: Gestures,
  square: Square,
) {
  set_time_limit(5m)
  tab = open_on_a_phone()
  tab.set_frame_rate(1)
  for gesture in gestures { make(tab, gesture) }

  // The gestures leave the lanterns alone, and are too few to use up the morning.
  before = tab.stored(:local, "week")
  for way in Way.all {
    match way {
      :tap => tab.tap(lanterns)
      :click => tab.click(lanterns)
      :number_key => tab.press("5")
      :enter_key => tab.press_in(lanterns, "enter")
    }

    if way == :tap { expect advice(tab).starts_with("Lantern string. It lights") }
    tap_square(tab, square.label())
    expect held_tile(tab) == "Lantern string" and tab.stored(:local, "week") == before
    tab.tap(lanterns)
    tap_square(tab, square.label())
  }
}
