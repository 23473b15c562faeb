import test_tabs { css, wait }

import ./player { cherry_beats, drawn_row, open_loom, open_menu, tally, weave }

with test_tabs

const button = "Hold to pass over"

test "the start of the pattern is laid, and nothing moves until the button is pressed" {
  tab = open_loom()
  wait(20s)
  expect tab.is_visible("Press the button to begin")
  expect drawn_row(tab, 1, 6) == "o.o.o." and drawn_row(tab, 2, 6) == ".o.o.o"
  expect tally(tab) == ["3 of 6", "0 of 0"]
}

test "holding Space passes over, and letting go passes under" {
  tab = open_loom()
  weave(tab, "o.oo.. .o.o.o", cherry_beats)
  expect drawn_row(tab, 3, 6) == "o.oo.." and drawn_row(tab, 4, 6) == ".o.o.o"
  expect tally(tab) == ["5 of 6", "10 of 12"]
}

test "the running tally finds a slip as soon as that saves a mark" {
  (start, expected) =
    each((".", "12 of 13"), (".o", "12 of 14"), (".o.", "13 of 15"), (".o.o", "14 of 16"))

  tab = open_loom()
  weave(tab, "o.o.o. .o.o.o {start}", cherry_beats)
  expect tally(tab) == ["5 of 6", expected]
}

test "a very short press decides the crossing whose moment it covers" {
  tab = open_loom()
  tab.press("space")

  // The first two crossings are at 1960 ms and 2720 ms.
  wait(1950ms)
  tab.key_down("space")
  wait(20ms)
  tab.key_up("space")
  wait(760ms)
  tab.key_down("space")
  wait(200ms)
  expect drawn_row(tab, 3, 2) == "o."
}

test "a release just before a crossing counts, and one just after it is too late" {
  tab = open_loom()
  tab.press("space")
  tab.key_down("space")
  wait(1975ms)
  tab.key_up("space")
  wait(300ms)
  tab.key_down("space")
  wait(420ms)
  tab.key_up("space")
  wait(200ms)
  expect drawn_row(tab, 3, 2) == "o."
}

test "a browser that stalls doesn't use up crossings" {
  tab = open_loom()
  tab.set_frame_rate(1)
  tab.press("space")
  wait(10s)
  expect tally(tab) == ["3 of 6", "0 of 0"]
}

test "the mouse holds the button, even if it slides off before it's let go" {
  tab = open_loom()
  tab.hover(button)
  tab.pointer_down()
  tab.hover(css("h1"))
  wait(2300ms)
  tab.pointer_up()
  wait(800ms)
  expect drawn_row(tab, 3, 2) == "o."
}

test "Enter holds the button too, since it has the focus" {
  tab = open_loom()
  tab.key_down("enter")
  expect tab.texts(css("#hold strong")) == ["Over"]
  tab.key_up("enter")
  expect tab.texts(css("#hold strong")) == ["Under"]
}

test "the button is held until the last finger or key lets go" {
  tab = open_loom()
  tab.finger_down(css(".table"), 50.0, 50.0, finger: 1)
  tab.finger_down(button, 50.0, 50.0, finger: 2)
  tab.key_down("space")
  tab.finger_up(finger: 1)
  tab.key_up("space")
  expect tab.texts(css(".aim")) == ["over"]
  tab.cancel_touch()
  expect tab.texts(css(".aim")) == ["under"]
}

test "a pause stops the strip, and the press that ends it decides nothing" {
  tab = open_loom()
  tab.press("space")
  wait(1900ms)
  tab.press("escape")
  wait(30s)
  expect tab.is_visible("Paused. Press the button to go on") and tally(tab)[1] == "0 of 0"
  tab.key_down("space")
  wait(500ms)
  expect tab.is_visible("Get ready…")
  tab.key_up("space")
  wait(900ms)
  expect tally(tab)[1] == "1 of 1" and drawn_row(tab, 3, 1) == "."
}

test "leaving the tab pauses, and lets go of the button" {
  tab = open_loom()
  tab.key_down("space")
  tab.hide()
  wait(30s)
  tab.show()
  wait(5s)
  expect tab.is_visible("Paused. Press the button to go on") and tally(tab)[1] == "0 of 0"
  expect tab.texts(css(".aim")) == ["under"]
}

test "starting over clears the player's rows, and waits again" {
  tab = open_loom()
  weave(tab, "......", cherry_beats)
  tab.click("Start over")
  wait(10s)
  expect tally(tab) == ["3 of 6", "0 of 0"] and tab.count(css(".strip")) == 9
}

test "the largest pie keeps time at the full frame rate" {
  set_time_limit(120s)
  tab = open_menu()
  tab.set_frame_rate(60)
  tab.click("Rhubarb Diagonal")
  tab.click("Start weaving")
  tab.press("space")

  // Seven rows take 7 × 1200 ms to creep up, and 11 × (450 + 420 + … + 270) ms to cross.
  wait(36_200ms)
  expect tally(tab)[0] == "11 of 11" and tally(tab)[1].ends_with(" of 77")
}

test "nothing that a person does at random breaks the page" {
  set_time_limit(120s)
  tab = open_menu()
  tab.run_random_steps(60)
}
