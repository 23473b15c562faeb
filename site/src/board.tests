import test_tabs { css, wait }

import ./baker { crossing, discard_question, draw, forecast, on_board, open_board, ringed }
import ./charts { checker, heart, loose_heart, two_mats }
import ./player { bake_cherry, chosen, open_loom_for, open_menu, peach_beats, weave_and_bake }

with test_tabs

test "the board opens as a checker of seven strips each way, lettered and numbered" {
  tab = open_board()
  expect on_board(tab) == checker and forecast(tab) == ["It holds together"]
  expect tab.texts(css(".tag")).join("") == "ABCDEFG1234567" and tab.is_disabled("Undo")
}

test "a click turns one crossing over, and another turns it back" {
  tab = open_board()
  tab.click("C2, under")
  expect on_board(tab) == "o.o.o.o .ooo.o. o.o.o.o .o.o.o. o.o.o.o .o.o.o. o.o.o.o"
  tab.click("C2, over")
  expect on_board(tab) == checker
}

test "so does a tap" {
  tab = open_board()
  tab.tap(crossing("C2"))
  expect tab.name_of(crossing("C2")) == "C2, over"
}

test "the arrows move without leaving the board, and Space or Enter turns a crossing" {
  tab = open_board()
  for key in ["left", "up", "right", "right", "down", "space", "end", "right", "enter"] {
    tab.press(key)
  }

  expect on_board(tab) == "o.o.o.o .ooo.oo o.o.o.o .o.o.o. o.o.o.o .o.o.o. o.o.o.o"
  expect tab.name_of(css(".crossing[tabindex='0']")) == "G2, over"
}

test "another size starts a fresh checker, and Undo takes back each change as far as the opening" {
  tab = open_board()
  tab.click(crossing("G7"))
  turned = on_board(tab)
  tab.type("Size", "6 × 6")
  expect on_board(tab) == "o.o.o. .o.o.o o.o.o. .o.o.o o.o.o. .o.o.o"
  tab.click("Undo")
  expect on_board(tab) == turned and tab.value("Size") == "7"
  tab.click("Undo")
  expect on_board(tab) == checker and tab.is_disabled("Undo")
  expect tab.texts(css("option")) == List.filled_by(7, i => "{i + 5} × {i + 5}")
}

test "the focus stays on Size while its arrow keys work it, and discarding keeps the chosen pie" {
  tab = open_menu()
  tab.click("Apple Diagonal")
  tab.click("Design your own")
  for key in ["tab", "tab"] { tab.press(key) }  // Sound comes first.
  for size in [8, 9] {
    tab.press("down")
    expect tab.count(css(".crossing")) == size * size and tab.is_focused("Size")
  }

  tab.click("Menu")
  expect tab.is_visible(discard_question)
  tab.click("Discard")
  expect chosen(tab) == "Apple Diagonal"
}

test "a size that's picked from the list puts the focus on A1, and no other change does" {
  tab = open_board()
  tab.type("Size", "6 × 6")
  expect tab.is_focused(crossing("A1"))
  for control in ["Undo", crossing("C3"), "Undo", "Mirror"] {
    tab.click(control)
    expect not tab.is_focused(crossing("A1"))
  }

  tab.click("Undo")
  tab.type("Size", "9 × 9")
  expect tab.is_focused(crossing("A1"))
}

test "the strips that would drop are named and marked" {
  tab = open_board()
  draw(tab, loose_heart)
  expect forecast(tab) == ["Strips 1, 3, 4, 5, A and G would drop."]
  expect tab.texts(css(".tag.loose")) == ["A", "G", "1", "3", "4", "5"]
  expect tab.count(css(".loose-row")) == 28 and tab.count(css(".loose-upright")) == 14
  expect tab.count(css(".loose-row[data-crossing=B3], .loose-upright[data-crossing=G2]")) == 2
}

test "a group that would lift free is named, though each of its strips is woven" {
  tab = open_board()
  draw(tab, "o.oooo .ooooo ..o.o. ...o.o ..o.o. ...o.o")
  expect forecast(tab) == ["Strips 1, 2, A and B would drop."]
}

test "a solid diamond would lose every strip, and Make it hold turns its middle" {
  tab = open_board()
  expect not tab.is_visible("Make it hold")
  draw(tab, "...o... ..ooo.. .ooooo. ooooooo .ooooo. ..ooo.. ...o...")
  expect forecast(tab) == ["Strips 1, 2, 3, 4, 5, 6, 7, A, B, C, D, E, F and G would drop."]
  tab.click("Make it hold")
  expect on_board(tab) == "...o... ..ooo.. .ooooo. ooo.ooo .ooooo. ..ooo.. ...o..."
  expect forecast(tab) == ["It holds together", "Turned D4."] and ringed(tab, ["D4"])
  expect not tab.is_visible("Make it hold") and tab.count(css(".loose")) == 0
}

test "Make it hold is one change, and its rings last until the next" {
  tab = open_board()
  draw(tab, loose_heart)
  tab.click("Make it hold")
  wait(60s)
  expect on_board(tab) == heart
  expect forecast(tab)[1] == "Turned A1, A3 and A4." and ringed(tab, ["A1", "A3", "A4"])
  tab.click("Undo")
  expect on_board(tab) == loose_heart and ringed(tab, []) and forecast(tab).size == 1
  tab.click("Make it hold")
  tab.click(crossing("G7"))
  expect ringed(tab, []) and forecast(tab) == ["It holds together"]
}

test "a verdict opens its lattice on the board, with the strip that dropped" {
  tab = bake_cherry("o.o.o. .o.o.o oooooo .o.o.o")
  tab.click("Open on the board")
  expect on_board(tab) == "o.o.o. .o.o.o o.o.o. .o.o.o oooooo .o.o.o"
  expect forecast(tab) == ["Strip 5 would drop."] and tab.is_disabled("Undo")
  tab.click("Make it hold")
  expect forecast(tab) == ["It holds together", "Turned A5."]
  tab.type("Size", "9 × 9")
  expect tab.count(css(".crossing")) == 81 and ringed(tab, [])
  tab.click("Undo")
  expect on_board(tab) == "o.o.o. .o.o.o o.o.o. .o.o.o .ooooo .o.o.o"
}

test "the board names the very strips that a freestyle lattice lost" {
  set_time_limit(120s)
  tab = open_loom_for("Peach Freestyle")
  weave_and_bake(tab, two_mats, peach_beats)
  expect tab.has_text(css(".outcome"), "Strips 1, 2, A and B weren't woven into the rest")
  tab.click("Open on the board")
  expect forecast(tab) == ["Strips 1, 2, A and B would drop."]
}
