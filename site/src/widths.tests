// From 320 pixels wide up, every screen shows whole, with no sideways scrolling.
import test_tabs { BrowserTab, css }

import ./player { idle_days, open_game, open_on_a_phone, resume, sit_out_the_week, text_of }
import ./rules/busy_week { busy_saturday }
import ./rules/history { History }

with test_tabs

// Common screens, and each side of the widths where the styles change.
const widths = [320, 344, 360, 368, 369, 375, 390, 412, 480, 640, 832, 833, 1024, 1120, 1121, 1920]

// Whatever holds something wider than itself cuts it off, spills it or has to be scrolled.
const boxes = "html, main, main > header, .stage, aside, .panel, .tile, button, dialog, dialog *:has(table), th, td"

fn expect_to_fit(tab: BrowserTab, screen: Str) {
  too_narrow = widths.filter(width => {
    tab.resize(width, 900)
    tab.overflows_horizontally(css(boxes))
      or tab.bounding_boxes(css(".panel, dialog"))
        .any(box => box.x < 0.0 or box.x + box.width > F64(width))
  })

  expect (screen, too_narrow) == (screen, [])
}

test "every screen fits every width, with a mouse or a touch screen" {
  set_time_limit(5m)
  tab = if each(false, true) { open_on_a_phone() } else { open_game() }
  tab.set_frame_rate(1)

  // Wednesday has the longest name, and this market the longest number.
  resume(tab, History { number: 9999, actions: idle_days(2) })
  expect_to_fit(tab, "a morning")
  tab.click("Open the market")
  expect_to_fit(tab, "a show")
  tab.click("Skip")
  expect_to_fit(tab, "an evening")
  tab.click("Market 9999")
  expect_to_fit(tab, "choosing a market")
  tab.click("Cancel")
  tab.click("How to play")
  tab.click("Keys")
  expect_to_fit(tab, "How to play")

  resume(tab, History { number: 3, actions: [:open_market] })
  expect_to_fit(tab, "a quiet night")
  resume(tab, busy_saturday())
  tab.click("Tile 5: tree")
  for key in ["up", "up", "up", "up", "up", "up", "left"] { tab.press(key) }
  expect tab.count(css(".figure b")) > 0
  expect_to_fit(tab, "a busy market's preview")
  for number in [1, 3] {
    resume(tab, History { number, actions: idle_days(7) })
    expect_to_fit(tab, "market {number}'s results")
  }
}

test "a narrow phone plays a week with no sideways scrolling, and shows all of the results" {
  set_time_limit(120s)
  tab = open_on_a_phone()
  tab.resize(each(320, 360), 740)
  sit_out_the_week(tab)
  expect text_of(tab, "th") == "Day, Sold, Seen by, Stolen"
  expect text_of(tab, "td:nth-child(4)") == "5, 10, 10, 15, 15, 25, 25"
  expect not tab.overflows_horizontally(css(boxes))

  resume(tab, History { number: 3, actions: idle_days(7) })
  expect tab.texts(css("tbody tr"))[0] == "Monday 5 no raid 0"
  expect not tab.overflows_horizontally(css(boxes))
}
