// Checks that Save's answer can be read where the baker is, with no scrolling.
import test_tabs { BrowserTab, css, open_blank_tab }

import ./baker { crossing, forecast, on_board }

with test_tabs

const no_name = "Not saved. Give it a name first."
const no_room = "Not saved. There's room for twelve designs, so one has to be deleted first."

// A touch screen has taller controls, which leave less room.
fn open_touch_board(width: Int, height: Int) -> BrowserTab {
  tab = open_blank_tab()
  tab.add_touch_screen()
  tab.resize(width, height)
  tab.visit("/")
  tab.tap("Design your own")
  tab
}

// Stores this many designs, as another tab would.
fn store_designs(tab: BrowserTab, count: Int) {
  passes = List.filled(25, `"over"`).join(",")
  designs = List.filled_by(count, i => {
    `"` + "{i}" + `":{"name":"` + "Pie {i}" + `","lattice":{"width":5,"passes":[` + passes + "]}}"
  })

  tab.store(:local, "over-and-under-pie-designs", `{"designs":{` + designs.join(",") + "}}")
}

// Whether all of it is on the screen and uncovered, going by what's at its top and its bottom.
fn is_uncovered(tab: BrowserTab, selector: Str) -> Bool {
  (box, screen) = (tab.bounding_box(css(selector)), tab.bounding_box(css(".kitchen")))
  [box.y + 1.0, box.y + box.height - 1.0].all(y => {
    if not 0.0 <= y < screen.height { return false }
    tab.point_at(css(".kitchen"), box.x + box.width / 2.0, y)
    tab.count(css("{selector}:hover")) == 1
  })
}

fn expect_answer(tab: BrowserTab, answer: Str) {
  expect tab.texts(css("#saving")) == [answer] and is_uncovered(tab, "#saving")
}

fn expect_board_in_sight(tab: BrowserTab) {
  for selector in [".board", ".forecast", "[role=switch]"] { expect is_uncovered(tab, selector) }
}

test "on a small phone, Save's answer is in sight beneath a long message, and so is the board" {
  set_time_limit(120s)
  (stored, refusal) = each((0, no_name), (12, no_room))
  tab = open_touch_board(360, 640)
  store_designs(tab, stored)
  tab.tap("Mirror")
  tab.type("Size", "6 × 6")
  tab.tap(crossing("B1"))
  tab.tap("Make it hold")
  expect on_board(tab).starts_with(".ooooo ") and forecast(tab).size == 3
  expect is_uncovered(tab, "form button")
  tab.tap("Save")
  expect_answer(tab, refusal)
  expect_board_in_sight(tab)

  tab.scroll_by(css(".sheet"), 0.0, -1000.0)
  tab.type("Name", "Ladder")
  tab.tap("Save")
  expect_answer(tab, if stored == 0 { "Saved." } else { no_room })
  expect_board_in_sight(tab)
}
