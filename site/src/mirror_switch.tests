// Works the board with Mirror on.
import test_tabs { BrowserTab }

import ./baker {
  crossing, discard_question, forecast, keep, on_board, open_board, reopen, ringed, save_as,
}
import ./charts { checker, loose_heart }
import ./player { award, weave_and_bake }

with test_tabs

const six = "o.oo.o .o..o. o.oo.o .o..o. o.oo.o .o..o."
const mirror_is_off = "Mirror is now off, since keeping both sides alike would take more turns."

fn open_mirrored() -> BrowserTab {
  tab = open_board()
  tab.click("Mirror")
  tab
}

fn turn(tab: BrowserTab, labels: Str) {
  for label in labels.words() { tab.click(crossing(label)) }
}

fn strip(tab: BrowserTab, number: Int) -> Text { on_board(tab).split(' ').list()[number - 1] }

test "twins are turned as one change, and switching is a change of its own" {
  tab = open_mirrored()
  expect on_board(tab) == checker
  turn(tab, "F3")
  expect strip(tab, 3) == "ooo.ooo"
  turn(tab, "D3")
  expect strip(tab, 3) == "ooooooo" and forecast(tab) == ["Strip 3 would drop."]
  tab.click("Undo")
  expect strip(tab, 3) == "ooo.ooo"
  tab.click("Undo")
  expect on_board(tab) == checker and tab.is_checked("Mirror")
  tab.click("Undo")
  expect on_board(tab) == checker and not tab.is_checked("Mirror") and tab.is_disabled("Undo")
}

test "Mirror by itself isn't an unsaved change, but the crossings that it turns are" {
  tab = open_mirrored()
  tab.click("Menu")
  expect not tab.is_visible(discard_question)
  keep(tab, "Heart", loose_heart)
  reopen(tab, "Heart")
  tab.click("Mirror")
  expect tab.is_visible("Saved.")
  tab.click("Menu")
  expect not tab.is_visible(discard_question)
  keep(tab, "Lopsided", "o.o.o .o.o. o.o.o .o.o. o.o..")
  reopen(tab, "Lopsided")
  tab.click("Mirror")
  tab.click("Menu")
  expect tab.is_visible(discard_question)
}

test "a heart takes sixteen taps, and Make it hold keeps it mirrored in three turns" {
  tab = open_mirrored()
  turn(tab, "A1 C1 C2 D2 B3 D3 A4 C4 A5 B5 D5 B6 C6 A7 C7 D7")
  expect on_board(tab) == loose_heart
  expect forecast(tab) == ["Strips 1, 3, 4, 5, A and G would drop."]
  tab.click("Make it hold")
  expect on_board(tab) == "...o... .oo.oo. ooo.ooo ooo.ooo .ooooo. ..ooo.. ...o..."
  expect forecast(tab) == ["It holds together", "Turned D1, D3 and D4."]
  expect ringed(tab, ["D1", "D3", "D4"]) and tab.is_checked("Mirror")
  tab.click("Undo")
  expect on_board(tab) == loose_heart and tab.is_checked("Mirror")
}

test "Make it hold names and rings both twins, until Mirror is switched" {
  tab = open_mirrored()
  turn(tab, "A2 A4 A6")
  tab.click("Make it hold")
  expect forecast(tab) == ["It holds together", "Turned A1 and G1."] and ringed(tab, ["A1", "G1"])
  tab.click("Mirror")
  expect forecast(tab) == ["It holds together"] and ringed(tab, [])
}

test "if twins would take more turns, Make it hold switches Mirror off, as one change" {
  tab = open_mirrored()
  tab.type("Size", "6 × 6")
  turn(tab, "B1")
  loose = on_board(tab)
  tab.click("Make it hold")
  expect strip(tab, 1) == ".ooooo" and not tab.is_checked("Mirror")
  expect forecast(tab) == ["It holds together", "Turned A1.", mirror_is_off]
  tab.click("Undo")
  expect on_board(tab) == loose and tab.is_checked("Mirror")
  expect forecast(tab) == ["Strip 1 would drop."]
}

test "what Make it hold reports outlasts a save, but not a turn, and Undo doesn't bring it back" {
  tab = open_mirrored()
  tab.type("Size", "6 × 6")
  turn(tab, "B1")
  tab.click("Make it hold")
  expect save_as(tab, "Ladder") == "Saved."
  expect forecast(tab) == ["It holds together", "Turned A1.", mirror_is_off] and ringed(tab, ["A1"])
  turn(tab, "F6")
  expect forecast(tab) == ["It holds together"] and ringed(tab, []) and not tab.is_visible("Saved.")
  tab.click("Undo")
  expect forecast(tab) == ["It holds together"] and ringed(tab, []) and tab.is_visible("Saved.")
  expect not tab.is_checked("Mirror")
}

test "another size starts a mirrored checker, and switching off turns nothing" {
  tab = open_mirrored()
  tab.type("Size", "6 × 6")
  expect on_board(tab) == six and tab.is_checked("Mirror")
  for key in ["right", "right", "right", "down", "space"] { tab.press(key) }
  expect strip(tab, 2) == ".oooo."
  turned = on_board(tab)
  tab.click("Mirror")
  expect on_board(tab) == turned
  turn(tab, "A1")
  expect strip(tab, 1) == "..oo.o"
  tab.click("Undo")
  tab.click("Undo")
  expect on_board(tab) == turned and tab.is_checked("Mirror")
}

test "Tab reaches the switch, and Space works it" {
  tab = open_board()
  for key in ["tab", "tab", "tab", "space"] { tab.press(key) }  // Sound and Size come first.
  expect tab.is_checked("Mirror") and tab.is_focused("Mirror") and on_board(tab) == checker
  tab.press("space")
  expect not tab.is_checked("Mirror")
}

test "a verdict opens with Mirror off, though it was on when the board was left" {
  set_time_limit(120s)
  tab = open_mirrored()
  tab.click("Menu")
  tab.click("Apple Diagonal")
  tab.click("Start weaving")
  weave_and_bake(tab, "o..oo..o oo..oo.. .oo..oo. ..oo..oo o..oo..o", [660, 605, 550, 495, 440])
  expect award(tab) == "3 of 3 stars"
  tab.click("Open on the board")
  expect not tab.is_checked("Mirror")
  tab.click("Mirror")
  expect on_board(tab) == "oo....oo .oo..oo. ..oooo.. o..oo..o oo....oo .oo..oo. ..oooo.. o..oo..o"
}
