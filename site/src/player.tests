// Steps that the page tests share. They play market 1, which rules/game.tests has a map of.
import json
import test_tabs { BrowserTab, TestColor, css, open_blank_tab, wait }

import ./rules/game { Action }
import ./rules/history { History }

pub fn open_game() -> BrowserTab {
  tab = open_blank_tab()
  tab.resize(1280, 800)
  tab.set_frame_rate(5)
  tab.visit("/")
  tab
}

pub fn open_on_a_phone() -> BrowserTab {
  tab = open_blank_tab()
  tab.add_touch_screen()
  tab.resize(360, 740)
  tab.set_frame_rate(5)
  tab.visit("/")
  tab
}

pub fn resume(tab: BrowserTab, week: History) {
  tab.store(:local, "week", json.encode(week))
  tab.reload()
}

// The actions of so many days on which nothing is placed.
pub fn idle_days(days: Size) -> List<Action> {
  List.filled_by(2 * days, i => if i % 2 == 0 { Action.open_market } else { :let_him_try })
}

// The canvas pixel that's `right` and `down` from the center of a square such as "C4".
pub fn pixel_of(tab: BrowserTab, square: Str, right: F64 = 0.0, down: F64 = 0.0) -> (F64, F64) {
  scale = tab.bounding_box(css("#market")).width / 960.0
  (column, row) = (F64(square[0] - 'A'), F64(square[1] - '1'))
  ((128.0 + 88.0 * column + right) * scale, (189.0 + 78.0 * row + down) * scale)
}

pub fn hover_over(tab: BrowserTab, square: Str) {
  (x, y) = pixel_of(tab, square)
  tab.point_at(css("#market"), x, y)
}

pub fn click_square(tab: BrowserTab, square: Str) {
  hover_over(tab, square)
  tab.pointer_down()
  tab.pointer_up()
}

pub fn tap_square(tab: BrowserTab, square: Str) {
  (x, y) = pixel_of(tab, square)
  tab.finger_down(css("#market"), x, y)
  tab.finger_up()
}

pub fn place(tab: BrowserTab, tile: Str, square: Str) {
  tab.click(tile)
  click_square(tab, square)
}

// The color in the latest frame.
pub fn color_of(tab: BrowserTab, square: Str, right: F64 = 0.0, down: F64 = 0.0) -> TestColor {
  (x, y) = pixel_of(tab, square, right: right, down: down)
  tab.color_at(css("#market"), x, y)
}

pub fn has_tree(tab: BrowserTab, square: Str) -> Bool {
  wait(200ms)
  leaves = color_of(tab, square, down: -8.0)
  leaves.g > leaves.r + 40
}

pub fn tiles(tab: BrowserTab) -> List<Text> { tab.texts(css("button.tile")) }

// The tile in the hand that's held, or nothing.
pub fn held_tile(tab: BrowserTab) -> Text { text_of(tab, ".tile[aria-pressed=true]") }

pub fn text_of(tab: BrowserTab, selector: Str) -> Text { tab.texts(css(selector)).join(", ") }
pub fn advice(tab: BrowserTab) -> Text { text_of(tab, "#advice") }
pub fn forecast(tab: BrowserTab) -> Text { text_of(tab, "#forecast") }
pub fn tally(tab: BrowserTab) -> Text { text_of(tab, ".tally li") }

// Ends the turn, and skips the show that follows.
pub fn end_turn(tab: BrowserTab, button: Str) {
  tab.click(button)
  tab.click("Skip")
}

pub fn sit_out_the_week(tab: BrowserTab) {
  tab.set_frame_rate(1)
  for _ in 0..7 {
    end_turn(tab, "Open the market")
    end_turn(tab, "Let him try")
  }
}

pub fn enter_on(tab: BrowserTab, square: Str) {
  hover_over(tab, square)
  tab.press_in(css("#market"), "enter")
}

// This moves the pointer to a free corner, which the line only describes if nothing is held.
pub fn is_holding(tab: BrowserTab) -> Bool {
  hover_over(tab, "I1")
  advice(tab) != "I1: full sun."
}

// The dusk hides a piece's colors, so in the evening this goes by the line.
pub fn stands_at(tab: BrowserTab, square: Str, piece: Str) -> Bool {
  hover_over(tab, square)
  advice(tab).starts_with("{square}: {piece}")
}

pub fn drag_between(tab: BrowserTab, from: Str, to: Str) {
  hover_over(tab, from)
  tab.pointer_down()
  hover_over(tab, to)
  tab.pointer_up()
}

pub fn tile_at(slot: Int) -> Text { css(".tile:nth-child({slot + 1})") }

// His reach and armful as the slate gives them, and its count of squares within reach.
pub fn reach(tab: BrowserTab) -> (Text, Int) {
  (tab.texts(css("#habits b")).join(", "), tab.count(css(".reach .within")))
}
