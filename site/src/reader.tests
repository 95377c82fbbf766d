// Reads pale writing off the canvas's pixels. Fonts differ from one machine to the next, so a digit
// is known by its rough shape, and a word only by its length.
import test_tabs { BrowserTab, TestColor, css }

import ./player { pixel_of }

// Columns of colors, a unit of the stage apart, around a point that's `right` and `down` from the
// center of a square.
pub fn patch_at(
  tab: BrowserTab,
  square: Str,
  width: Size,
  height: Size,
  right: F64 = 0.0,
  down: F64 = 0.0,
) -> List<List<TestColor>> {
  (x, y) = pixel_of(tab, square, right: right - F64(width) / 2.0, down: down - F64(height) / 2.0)
  unit = tab.bounding_box(css("#market")).width / 960.0
  List.filled_by(
    width,
    column => List.filled_by(
      height,
      row => tab.color_at(css("#market"), x + F64(column) * unit, y + F64(row) * unit),
    ),
  )
}

// Columns of dots, which are true where there's writing.
type Ink = List<List<Bool>>

fn ink_in(patch: [List<TestColor>]) -> Ink {
  patch.map(column => column.map(color => color.r > 190))
}

// The marks that have at least `gap` blank columns between them.
fn marks_in(ink: Ink, gap: Int) -> List<Ink> {
  var spans = List<(Int, Int)>()
  for x, column in ink {
    if not column.has(true) { continue }
    if spans.last() is some((start, end)) and x - end < gap {
      spans[spans.size - 1] = (start, x + 1)
    } else {
      spans.push((x, x + 1))
    }
  }

  spans.map(((start, end)) => ink[start..end].list())
}

const digits = """
  .###. .##.. .###. .###. ..##. ##### .###. ##### .###. .###.
  ##.## ###.. #..## #..## ..##. ##... ##... ...## ##.## ##.##
  ##.## ..#.. ...## ...## .#.#. ####. ####. ...#. ##.## ##.##
  ##.## ..#.. ..##. ..##. ##.#. #..## ##.## ..##. .###. #####
  ##.## ..#.. .##.. ...## ##### ...## ##.## ..#.. ##.## ..###
  ##.## ..#.. ##... #..## ##### #..## ##.## .##.. ##.## ...##
  .###. ##### ##### ####. ...#. ####. .###. .#... .###. .###.
  """

const holes = [1, 0, 0, 0, 1, 0, 1, 0, 2, 1]

// By Euler's formula. Going along the rows, each dot that begins a new stroke takes one off, and
// each gap at which two strokes meet adds one. Dots that touch at a corner are joined.
fn holes_in(mark: Ink) -> Int {
  var count = 1
  for x, column in mark {
    for y, dot in column {
      if not dot or has_dot(mark, x, y - 1) { continue }
      is_joined_west = has_dot(mark, x - 1, y) or has_dot(mark, x - 1, y - 1)
      count += Int(is_joined_west) + Int(has_dot(mark, x + 1, y - 1)) - 1
    }
  }

  count
}

fn has_dot(mark: Ink, x: Int, y: Int) -> Bool { mark.get(x)?.get(y) == true }

fn digit_in(mark: Ink) -> Int {
  top = mark.filter_map(column => column.find(true)).min() else panic("a mark has ink")
  bottom = mark.filter_map(column => column.find_last_where(dot => dot)).max() else top
  rows = digits.lines()
  var misses = [0; 10]
  for x, column in mark {
    for y in top..=bottom {
      across = (10 * x + 5) / (2 * mark.size)
      down = (14 * (y - top) + 7) / (2 * (bottom - top + 1))
      for digit in 0..10 {
        misses[digit] += Int(column[y] != (rows[down][6 * digit + across] == '#'))
      }
    }
  }

  found = holes_in(mark)
  List.filled_by(10, digit => digit).min_by(digit => ((holes[digit] - found).abs(), misses[digit]))
    else panic("some digit is nearest")
}

pub fn number_in(patch: [List<TestColor>]) -> Text {
  marks_in(ink_in(patch), 1).map(mark => "{digit_in(mark)}").join("")
}

// The number in the ring on a perch.
pub fn number_on(tab: BrowserTab, square: Str) -> Text {
  number_in(patch_at(tab, square, 13, 17, down: -30.0))
}

// Expects the street to have these words, each about as long as it should be, and just these
// numbers.
pub fn expect_caption(tab: BrowserTab, caption: Str) {
  // This stops short of the letters' tails, which reach under the spaces.
  seen = marks_in(ink_in(patch_at(tab, "E7", 420, 18, down: 83.0)), 6)
  words = caption.words().list()
  expect seen.size == words.size
  for i, word in words {
    expect 9 * word.size <= seen[i].size <= 20 * word.size
    if word[0].is_digit() {
      marks = marks_in(seen[i], 1)
      expect marks.size == word.size
      for j, byte in word.bytes {
        if byte.is_digit() { expect digit_in(marks[j]) == byte - '0' }
      }
    }
  }
}
