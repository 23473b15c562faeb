import test_tabs { css, wait }

import ./charts { two_mats }
import ./player {
  chosen, drawn_row, open_loom_for, open_menu, peach_beats, tally, weave, weave_and_bake,
}

with test_tabs

test "choosing a pie shows it baked" {
  tab = open_menu()
  expect tab.count(css(".strip")) == 12
  tab.click("Blueberry Diamond")
  expect tab.count(css(".strip")) == 18 and drawn_row(tab, 5, 9) == "..oo.oo.."
  expect chosen(tab) == "Blueberry Diamond"
}

test "a swatch is light where a row goes over" {
  tab = open_menu()
  light = tab.attribute(css(".recipe.fruit-apple .over"), "d") else ""
  expect light.starts_with("M-1 1h12v8h-12zM9 1h12v8h-12zM39 1h12v8h-12z")
}

test "the chosen pattern's start is laid, with a word on how it goes on" {
  tab = open_loom_for("Apple Diagonal")
  expect [1, 2, 3].map(row => drawn_row(tab, row, 8)) == ["oo..oo..", ".oo..oo.", "..oo..oo"]
  expect tab.has_text(css(".lesson"), "Over two, under two") and tally(tab) == ["4 of 8", "0 of 0"]
}

test "on every patterned pie, the running tally counts a mistake at the first crossing" {
  set_time_limit(120s)
  (title, chart, beat, expected) = each(
    ("Cherry Checker", "..o.o.", 760, "5 of 6"),
    ("Apple Diagonal", "...oo..o", 660, "7 of 8"),
    ("Blueberry Diamond", "...ooo..o", 700, "8 of 9"),
    ("Pumpkin Checker", "..o.o.o.o", 480, "8 of 9"),
    ("Rhubarb Diagonal", "...oo..oo..", 450, "10 of 11"),
    ("Blackberry Diamond", ".o..ooo..oo", 540, "10 of 11"),
  )

  tab = open_loom_for(title)
  weave(tab, chart, [beat])
  expect tally(tab)[1] == expected
}

test "a freestyle pie has no start and no marks, but it still has to hold" {
  set_time_limit(120s)
  tab = open_loom_for("Peach Freestyle")
  expect tally(tab) == ["1 of 7"]
  weave_and_bake(tab, two_mats, peach_beats)
  expect tab.is_visible("Strips 1, 2, A and B weren't woven into the rest, so they dropped away.")
  expect tally(tab) == ["10 of 14"] and tab.count(css(".award, .mistake")) == 0
  expect tab.count(css(".dropped .strip")) == 4
}

test "going back to the menu abandons the weaving, even with the button down" {
  tab = open_menu()
  tab.click("Start weaving")
  tab.key_down("space")
  wait(3s)
  tab.click("Menu")
  tab.key_up("space")
  wait(60s)
  tab.click("Start weaving")
  expect tally(tab) == ["3 of 6", "0 of 0"] and tab.texts(css(".aim")) == ["under"]
}
