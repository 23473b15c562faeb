// Presses Undo again and again, without looking to see where the presses go.
import test_tabs { BrowserTab, css }

import ./baker { crossing, draw, keep, on_board, open_board, open_touch_board, reopen }
import ./charts { all_over, checker, heart }
import ./player { open_menu }

with test_tabs

// The crossings, and whether Mirror is on.
fn shown(tab: BrowserTab) -> (Text, Bool) { (on_board(tab), tab.is_checked("Mirror")) }

test "the focus stays on Undo when it takes back a size, and spare presses change nothing" {
  key = each("enter", "space")
  tab = open_board()
  expect tab.is_focused(crossing("A1"))
  for step in ["tab", "tab", "tab", "space", "shift+tab", "shift+tab", "up", "tab"] {
    tab.press(step)
  }

  expect tab.value("Size") == "6" and tab.is_focused("Undo")
  tab.press(key)
  expect shown(tab) == (checker, true) and tab.is_focused("Undo")
  for _ in 0..3 {
    tab.press(key)
    expect shown(tab) == (checker, false)
  }
}

test "two Undos by keyboard take back two sizes, and leave nothing unsaved" {
  tab = open_menu()
  keep(tab, "Heart", heart)
  reopen(tab, "Heart")
  for step in ["tab", "tab", "down", "down"] { tab.press(step) }
  expect tab.value("Size") == "9"
  for step in ["tab", "enter", "enter"] { tab.press(step) }
  expect on_board(tab) == heart
  tab.click("Menu")
  expect tab.is_visible("Start weaving")

  // The next board still opens with the focus on A1.
  reopen(tab, "Heart")
  expect tab.is_focused(crossing("A1"))
}

type Change = turn | resize | switch_mirror | make_it_hold

// Makes a change, and adds to `earlier` what each Undo should then bring back.
fn make(tab: BrowserTab, change: Change, edit earlier: List<(Text, Bool)>) {
  if change == :make_it_hold {
    // Strip 1 is put over every upright, so that there's something to mend.
    while on_board(tab).cut(' ').0.find('.') is some(column) {
      earlier.push(shown(tab))
      tab.click(css("#crossing-{column}"))
    }
  }

  earlier.push(shown(tab))
  match change {
    :turn => tab.click(crossing("C3"))
    :resize => tab.type("Size", if tab.value("Size") == "5" { "6 × 6" } else { "5 × 5" })
    :switch_mirror => tab.click("Mirror")
    :make_it_hold => tab.click("Make it hold")
  }
}

test "whatever was changed, each press of Undo takes back one change, and then does nothing" {
  set_time_limit(5m)
  tab = open_board()
  var earlier = List<(Text, Bool)>()
  for _ in 0..2 {
    make(tab, each(Change.turn, :resize, :switch_mirror, :make_it_hold), edit earlier)
  }

  // The first press is by mouse, and the rest are by keyboard.
  key = each("enter", "space")
  tab.click("Undo")
  for before in reverse earlier {
    expect shown(tab) == before
    expect tab.is_focused("Undo") or tab.is_disabled("Undo")
    tab.press(key)
  }

  tab.press(key)
  expect shown(tab) == (checker, false)
}

// Undo moves up when the forecast gets shorter, and a finger that taps again doesn't follow it.
test "nothing that changes the board or leaves it comes under a finger that has tapped Undo" {
  set_time_limit(5m)
  (width, height) = each((360, 640), (320, 568), (640, 360), (568, 320))
  tab = open_touch_board(width, height)
  draw(tab, each("oooooo .o.o.o o.o.o. .o.o.o o.o.o. .o.o.o", all_over(7)))
  tab.tap("Mirror")
  tab.tap("Make it hold")
  tab.scroll_by(css(".sheet"), 0.0, -1000.0)
  for _ in 0..3 {
    place = tab.bounding_box("Undo")
    tab.tap("Undo")
    others = tab.bounding_boxes(css("select, label, .tools .primary, form button, .actions button"))
    expect not others.any(box => box.overlaps(place))
    expect not tab.overflows_horizontally(css(".sheet"))
  }
}
