// Presses Undo again and again, without looking to see where the presses go.
import test_tabs { BrowserTab, css }

import ./baker { crossing, keep, on_board, open_board, reopen }
import ./charts { heart }
import ./player { open_menu }

with test_tabs

const checker = "o.o.o.o .o.o.o. o.o.o.o .o.o.o. o.o.o.o .o.o.o. o.o.o.o"

// The crossings, and whether Mirror is on.
fn shown(tab: BrowserTab) -> (Text, Bool) { (on_board(tab), tab.is_checked("Mirror")) }

test "the focus stays on Undo when it takes back a size, and spare presses change nothing" {
  key = each("enter", "space")
  tab = open_board()
  expect tab.is_focused(crossing("A1"))
  for step in ["tab", "tab", "tab", "space", "shift+tab", "shift+tab", "up", "tab"] {
    tab.press(step)
  }

  expect tab.value("Size") == "6" and tab.is_focused("Undo")
  tab.press(key)
  expect shown(tab) == (checker, true) and tab.is_focused("Undo")
  for _ in 0..3 {
    tab.press(key)
    expect shown(tab) == (checker, false)
  }
}

test "two Undos by keyboard take back two sizes, and leave nothing unsaved" {
  tab = open_menu()
  keep(tab, "Heart", heart)
  reopen(tab, "Heart")
  for step in ["tab", "tab", "down", "down"] { tab.press(step) }
  expect tab.value("Size") == "9"
  for step in ["tab", "enter", "enter"] { tab.press(step) }
  expect on_board(tab) == heart
  tab.click("Menu")
  expect tab.is_visible("Start weaving")

  // The next board still opens with the focus on A1.
  reopen(tab, "Heart")
  expect tab.is_focused(crossing("A1"))
}
