// Checks that Save's answer can be read where the baker is, with no scrolling.
import test_tabs { BrowserTab, css }

import ./baker {
  crossing, draw, forecast, long_name, no_name, no_room, not_stored, on_board, open_touch_board,
  store_designs, taken_name,
}
import ./charts { all_over }

with test_tabs

// Stores this many designs, from "Pie 0" up.
fn store_pies(tab: BrowserTab, count: Size) {
  store_designs(tab, List.filled_by(count, i => "Pie {i}"), all_over(5))
}

// Pointing fails if something else is in the way, and mustn't have to scroll.
fn expect_uncovered(tab: BrowserTab, selector: Str) {
  box = tab.bounding_box(css(selector))
  for y in [1.0, box.height - 1.0] {
    tab.point_at(css(selector), box.width / 2.0, y)
    expect tab.bounding_box(css(selector)) == box
  }
}

fn expect_answer(tab: BrowserTab, answer: Str) {
  expect tab.texts(css("#saving")) == [answer]
  expect_uncovered(tab, "#saving")
}

fn expect_board_in_sight(tab: BrowserTab) {
  for selector in [".board", ".forecast", "[role=switch]"] { expect_uncovered(tab, selector) }
}

test "on a small phone, Save's answer is in sight beneath a long message, and so is the board" {
  set_time_limit(120s)
  (stored, refusal) = each((0, no_name), (12, no_room))
  tab = open_touch_board(360, 640)
  store_pies(tab, stored)
  tab.tap("Mirror")
  tab.type("Size", "6 × 6")
  tab.tap(crossing("B1"))
  tab.tap("Make it hold")
  expect on_board(tab).starts_with(".ooooo ") and forecast(tab).size == 3
  expect_uncovered(tab, "form button")
  tab.tap("Save")
  expect_answer(tab, refusal)
  expect_board_in_sight(tab)

  tab.scroll_by(css(".sheet"), 0.0, -1000.0)
  tab.type("Name", "Ladder")
  tab.tap("Save")
  expect_answer(tab, if stored == 0 { "Saved." } else { no_room })
  expect_board_in_sight(tab)
}

// Presses Save by Enter, which scrolls nothing, with the sheet at its top and then at its end.
fn expect_answer_from_either_end(tab: BrowserTab, name: Str, answer: Str) {
  tab.type("Name", name)
  for distance in [-1000.0, 1000.0] {
    tab.scroll_by(css(".sheet"), 0.0, distance)
    tab.press("enter")
    expect_answer(tab, answer)
  }
}

test "each of Save's answers is in sight, on any screen, however the sheet was scrolled" {
  set_time_limit(5m)
  (width, height) = each((360, 640), (360, 560), (640, 360), (320, 380))
  tab = open_touch_board(width, height)
  draw(tab, all_over(11))

  // These leave the longest messages above, for a loose lattice and for one that holds.
  for control in ["Mirror", "Make it hold"] {
    tab.press_in(control, "space")
    store_pies(tab, 12)
    expect_answer_from_either_end(tab, "Ladder", no_room)
    store_pies(tab, 1)
    tab.set_storage_full(true)
    expect_answer_from_either_end(tab, "Ladder", not_stored)
    tab.set_storage_full(false)
    for (name, answer) in [
      ("", no_name),
      ("Pie 0", taken_name),
      ("x".repeat(25), long_name),
      ("Ladder", "Saved."),
    ] {
      expect_answer_from_either_end(tab, name, answer)
    }
  }
}

test "the longest answer beneath the longest message leaves Mirror in sight on a small phone" {
  set_time_limit(120s)
  tab = open_touch_board(360, 640)
  store_pies(tab, 12)
  draw(tab, all_over(11))
  for control in ["Mirror", "Make it hold"] {
    tab.press_in(control, "space")
    tab.press_in("Save", "enter")
    expect_answer(tab, no_room)
    expect_board_in_sight(tab)
  }
}
