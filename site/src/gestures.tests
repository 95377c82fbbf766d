// What must hold for a player who has only a finger, or only a mouse, whatever they do.
import json
import test_tabs { BrowserTab, css }

import ./player {
  advice, click_square, held_tile, hover_over, open_game, open_on_a_phone, resume, tap_square,
}
import ./rules/history { History }

with test_tabs

type Pointer = finger | mouse

fn press(tab: BrowserTab, pointer: Pointer, target: Str) {
  if pointer == :finger { tab.tap(target) } else { tab.click(target) }
}

// A finger takes two taps to do what a click does.
fn choose_square(tab: BrowserTab, pointer: Pointer, square: Str) {
  if pointer == :mouse { return click_square(tab, square) }
  for _ in 0..2 { tap_square(tab, square) }
}

fn tile_in(slot: Int) -> Text { css(".tile:nth-child({slot + 1})") }

// With anything held, choosing a free square would place it there.
fn expect_nothing_held_or_spent(tab: BrowserTab, pointer: Pointer, week: History) {
  choose_square(tab, pointer, "I1")
  expect held_tile(tab) == "" and advice(tab) == "I1: full sun."
  expect tab.stored(:local, "week") == json.encode(week)
}

test "one pointer alone can put down any tile or piece that it picks up, with nothing spent" {
  set_time_limit(5m)
  pointer = each(Pointer.finger, :mouse)
  tab = if pointer == :finger { open_on_a_phone() } else { open_game() }
  tab.set_frame_rate(1)

  // In market 2's evening, the melon stall is under his chalk.
  week = each(History {}, History { number: 2, actions: [:open_market] })
  resume(tab, week)
  now = week.game()
  for slot in 0..now.hand.size {
    for is_refused_first in [false, true] {
      press(tab, pointer, tile_in(slot))
      if is_refused_first { choose_square(tab, pointer, "E4") }
      expect held_tile(tab) != ""
      press(tab, pointer, tile_in(slot))
      expect_nothing_held_or_spent(tab, pointer, week)
    }
  }

  for spot, piece in now.market.layout.pieces {
    if now.hindrance_at(spot) is not none { continue }
    choose_square(tab, pointer, spot.name())
    expect advice(tab).starts_with("You've picked up")
    choose_square(tab, pointer, "E4")
    if piece is :stall(_, _) {
      for _ in 0..4 { press(tab, pointer, "Turn") }
    }

    choose_square(tab, pointer, spot.name())
    expect_nothing_held_or_spent(tab, pointer, week)
  }
}

type Gesture = tap(square: Text) | hover(square: Text) | tap_tile(slot: Int) | key(Text)

fn make(tab: BrowserTab, gesture: Gesture) {
  match gesture {
    :tap(square) => tap_square(tab, square)
    :hover(square) => hover_over(tab, square)
    :tap_tile(slot) => tab.tap(tile_in(slot))
    :key(key) => tab.press(key)
  }
}

// Each leaves the aim on B6: to look, to try a tile, to put it down, to place it, to take it back,
// or to try a piece.
const ways_to_aim: List<List<Gesture>> = [
  [:hover("B6")],
  [:tap("B6")],
  [:tap_tile(0), :tap("B6"), :key("r")],
  [:tap_tile(4), :tap("B6"), :key("escape")],
  [:tap_tile(2), :tap("B6"), :tap("B6")],
  [:tap_tile(2), :tap("B6"), :tap("B6"), :key("u")],
  [:tap("C5"), :tap("C5"), :tap("B6")],
]

type Way = tap | click | number_key | enter_key

test "whatever came before, a finger places a tile only where it has tried it since picking it up" {
  set_time_limit(5m)
  way = each(Way.tap, :click, :number_key, :enter_key)
  lanterns = "Tile 5: lantern string"
  tab = open_on_a_phone()
  tab.set_frame_rate(1)
  for gestures in ways_to_aim {
    resume(tab, History {})
    for gesture in gestures { make(tab, gesture) }
    before = tab.stored(:local, "week")
    match way {
      :tap => tab.tap(lanterns)
      :click => tab.click(lanterns)
      :number_key => tab.press("5")
      :enter_key => tab.press_in(lanterns, "enter")
    }

    // The keys keep the aim, but a pointer that's on the hand is over no square.
    if way is :tap | :click { expect advice(tab).starts_with("Lantern string. It lights") }
    tap_square(tab, "B6")
    expect held_tile(tab) == "Lantern string" and tab.stored(:local, "week") == before

    is_taken = advice(tab).starts_with("Not here")
    tap_square(tab, "B6")
    expect (tab.stored(:local, "week") == before) == is_taken
  }
}
