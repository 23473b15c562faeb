import test_tabs { css, open_tab, wait }

import ./charts { flawless_cherry }
import ./player {
  award, bake_cherry, blackberry_beats, cherry_beats, drawn_row, open_loom, open_loom_for, shelved,
  tally, weave, weave_and_bake,
}

with test_tabs

test "a flawless checker is lifted, baked and given three stars" {
  tab = open_loom()
  weave(tab, flawless_cherry, cherry_beats)
  expect tab.is_visible("Lifting the lattice…")
  wait(5s)
  expect tab.is_visible("Into the oven…")
  wait(2s)
  expect tab.is_visible("Blue ribbon!") and award(tab) == "3 of 3 stars"
  expect tally(tab) == ["24 of 24", "12 of 12"] and tab.count(css(".rosette")) == 1
  expect tab.count(css(".dropped, .mistake")) == 0 and not tab.is_visible("Mark what went wrong")
}

test "a checker that's shifted sideways scores just as well" {
  tab = bake_cherry(".o.o.o o.o.o. .o.o.o o.o.o.")
  expect award(tab) == "3 of 3 stars" and tally(tab) == ["24 of 24", "12 of 12"]
  expect tab.is_visible(
    "Your pattern sits 1 strip to the right of its start, and it's judged from there."
  )
}

test "mistakes are baked in, and are ringed until the marks are turned off" {
  tab = bake_cherry("o.o.o. .o.ooo o.o.o. ...o.o")
  expect award(tab) == "2 of 3 stars" and tally(tab) == ["22 of 24", "12 of 12"]
  expect drawn_row(tab, 4, 6) == ".o.ooo" and drawn_row(tab, 6, 6) == "...o.o"
  expect tab.count(css(".mistake")) == 2 and tab.count(css(".slip, .rosette")) == 0
  expect tab.attribute(css(".mistake[data-crossing=E4]"), "transform") == "translate(150 50)"
  expect tab.attribute(css(".mistake[data-crossing=B6]"), "transform") == "translate(-150 250)"
  tab.click("Mark what went wrong")
  expect tab.count(css(".mistake")) == 0
}

test "a slip is baked in, and costs two marks" {
  tab = bake_cherry("o.o.o. .o.o.o .o.o.o o.o.o.")
  expect award(tab) == "2 of 3 stars" and tally(tab) == ["22 of 24", "12 of 12"]
  expect drawn_row(tab, 4, 6) == ".o.o.o" and drawn_row(tab, 5, 6) == ".o.o.o"
  expect tab.count(css(".mistake, .rosette")) == 0
  expect tab.texts(css(".remark"))[1..]
    == ["Your pattern slipped sideways at strip 5, which costs two marks."]
  expect tab.is_visible(
    "A lattice that holds wins a star for three marks in four, two for nine in ten, and three for all."
  )
}

test "a slip that's the only fault is marked with a line, until the marks are turned off" {
  tab = bake_cherry("o.o.o. .o.o.o .o.o.o o.o.o.")
  expect tab.count(css(".slip")) == 1
  tab.click("Mark what went wrong")
  expect tab.count(css(".slip")) == 0
  tab.click("Mark what went wrong")
  expect tab.count(css(".slip")) == 1
}

test "beside a slip, just the crossings that cost a mark are ringed" {
  tab = bake_cherry("o...o. .o.o.o .o.o.o o.o.o.")
  expect award(tab) == "1 of 3 stars" and tally(tab) == ["21 of 24", "12 of 12"]
  expect tab.count(css(".slip")) == 1 and tab.count(css(".mistake")) == 1
  expect tab.attribute(css(".mistake"), "data-crossing") == "C3"
}

test "a strip that isn't woven in drops, and the rest bakes" {
  tab = bake_cherry("o.o.o. .o.o.o oooooo .o.o.o")
  expect tab.is_visible("Strip 5 wasn't woven into the rest, so it dropped away.")
  expect award(tab) == "0 of 3 stars" and tally(tab) == ["21 of 24", "11 of 12"]
  expect tab.count(css(".dropped .strip")) == 1 and tab.count(css(".dropped [data-strip='5']")) == 1
  expect tab.texts(css(".faults .label")) == ["5"]
  expect tab.attribute(css(".gap"), "transform") == "translate(0 150)"
}

test "Space that's still held from the last crossing doesn't skip the verdict" {
  tab = open_loom()
  tab.key_down("space")
  wait(40s)
  tab.key_repeat("space")
  tab.key_up("space")
  expect tab.is_visible("Strips 3, 4, 5 and 6 weren't woven into the rest, so they dropped away.")
}

test "nor does Enter that's still held" {
  tab = open_loom()
  tab.key_down("enter")
  wait(40s)
  tab.key_repeat("enter")
  tab.key_up("enter")
  expect tab.is_visible("Strips 3, 4, 5 and 6 weren't woven into the rest, so they dropped away.")
}

test "baking again starts afresh" {
  tab = bake_cherry("...... ...... ...... ......")
  tab.click("Bake it again")
  wait(20s)
  expect tally(tab) == ["3 of 6", "0 of 0"] and tab.count(css(".dropped, .mistake, .rim")) == 0
}

test "a pie's best stars outlast a worse bake and a reload" {
  set_time_limit(120s)
  tab = bake_cherry("o.o.o. .o.ooo o.o.o. .o.o.o")
  tab.click("Bake it again")
  weave_and_bake(tab, "..o.oo oo.o.. o.o.o. .o.o.o", cherry_beats)
  expect award(tab) == "1 of 3 stars" and tab.count(css(".award .won")) == 1
  tab.reload()
  expect shelved(tab, "Cherry Checker") == "2 of 3 stars"
    and shelved(tab, "Apple Diagonal") == "0 of 3 stars"
}

test "a wide pie that's shifted is marked from its first crossing to its last, and shelved" {
  set_time_limit(120s)
  tab = open_loom_for("Blueberry Diamond")

  // This is the diamond two strips to the left, but for A6 and I9.
  weave_and_bake(tab, "oooo..oo. ..o..oo.. o...oo..o oo.oo..o.", [700, 640, 580, 520])
  expect award(tab) == "2 of 3 stars" and tally(tab) == ["34 of 36", "18 of 18"]
  expect tab.has_text(css(".outcome"), "Your pattern sits 2 strips to the left of its start")
  expect tab.count(css(".mistake")) == 2
  expect tab.attribute(css(".mistake[data-crossing=A6]"), "transform") == "translate(-400 100)"
  expect tab.attribute(css(".mistake[data-crossing=I9]"), "transform") == "translate(400 400)"
  tab.click("Menu")
  expect shelved(tab, "Blueberry Diamond") == "2 of 3 stars"
    and shelved(tab, "Cherry Checker") == "0 of 3 stars"
}

test "a diamond that's two strips off center has its rings judged out to the far edge" {
  set_time_limit(120s)
  tab = open_loom_for("Blackberry Diamond")
  weave_and_bake(
    tab,
    "..oo..ooo.. .oo..oo.oo. ..oo..ooo.. o..oo..o..o oo..oo...oo .oo..oo.oo. ..oo..ooo..",
    blackberry_beats,
  )
  expect tally(tab) == ["77 of 77", "22 of 22"] and award(tab) == "3 of 3 stars"
  expect tab.has_text(css(".outcome"), "Your pattern sits 2 strips to the right of its start")
}

test "a diamond that's shifted and then slips is told of both, and its stars are shelved" {
  set_time_limit(120s)
  tab = open_loom_for("Blackberry Diamond")
  weave_and_bake(
    tab,
    "..ooo..oo.. .oo.oo..oo. ..ooo..oo.. oo..o..oo.. .oo...oo..o ..oo.oo..oo o..ooo..oo.",
    blackberry_beats,
  )
  expect tally(tab) == ["75 of 77", "22 of 22"] and award(tab) == "2 of 3 stars"
  expect tab.texts(css(".remark"))[1..] == [
    "Your pattern sits 2 strips to the left of its start, and it's judged from there.",
    "Your pattern slipped sideways at strip 8, which costs two marks.",
  ]
  tab.click("Menu")
  expect shelved(tab, "Blackberry Diamond") == "2 of 3 stars"
}

test "a star leads on to the next pie" {
  tab = bake_cherry(flawless_cherry)
  tab.click("Next: Apple Diagonal")
  expect tab.texts(css("h2")) == ["Apple Diagonal"] and tally(tab) == ["4 of 8", "0 of 0"]
}

test "a pie is still served if the browser can't save its stars" {
  tab = open_loom()
  tab.set_storage_full(true)
  weave_and_bake(tab, flawless_cherry, cherry_beats)
  expect award(tab) == "3 of 3 stars"
}

test "practice is slower and dots the overs, and its stars aren't kept" {
  set_time_limit(120s)
  tab = open_loom()
  expect tab.count(css(".dot")) == 0
  tab.click("Menu")
  tab.click("Practice: slower, with dots to follow")
  tab.click("Start weaving")
  expect tab.count(css(".dot")) == 3
  for crossing in ["A3", "C3", "E3"] {
    expect tab.count(css(".dot[data-crossing={crossing}]")) == 1
  }

  weave_and_bake(tab, flawless_cherry, [1140, 1035, 930, 825])
  expect award(tab) == "3 of 3 stars"
  expect tab.is_visible("This was practice, so its stars aren't kept.")
  tab.click("Try it at full speed")
  expect tab.count(css(".dot")) == 0
  tab.click("Menu")
  expect shelved(tab, "Cherry Checker") == "0 of 3 stars"
}

test "a pie that's under way in one tab doesn't undo the stars that another tab wins meanwhile" {
  set_time_limit(120s)
  slow = open_loom()
  weave(slow, "..o.oo oo.o.. o.o.o.", cherry_beats)
  slow.press("escape")

  quick = open_tab("/")
  quick.set_frame_rate(10)
  quick.click("Start weaving")
  weave(quick, flawless_cherry, cherry_beats)

  // The count-in takes a second, and the last strip's first crossing is 1440 ms after that.
  slow.press("space")
  wait(2700ms)
  slow.key_down("space")
  wait(550ms)
  slow.key_up("space")
  wait(12s)
  expect award(slow) == "1 of 3 stars"
  slow.click("Menu")
  expect shelved(slow, "Cherry Checker") == "3 of 3 stars"
}
