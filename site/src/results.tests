import test_tabs { css, open_tab, wait }

import ./baker { discard_question }
import ./charts { checker, flawless_cherry }
import ./player {
  are_marked, award, bake_cherry, big_button, blackberry_beats, cherry_beats, cherry_practice_beats,
  chosen, drawn_row, open_loom, open_loom_for, open_menu, peach_beats, practice_switch, shelved,
  stars_not_kept, tally, weave, weave_and_bake,
}

with test_tabs

test "a flawless checker is lifted, baked and given three stars" {
  tab = open_loom()
  weave(tab, flawless_cherry, cherry_beats)
  expect tab.is_visible("Lifting the lattice…")
  wait(5s)
  expect tab.is_visible("Into the oven…")
  wait(2s)
  expect tab.is_visible("Blue ribbon!") and award(tab) == "3 of 3 stars"
  expect tally(tab) == ["24 of 24", "12 of 12"] and tab.count(css(".rosette")) == 1
  expect tab.count(css(".dropped, .mistake")) == 0 and not tab.is_visible("Mark what went wrong")
}

test "each step to the verdict comes on time, and a second later if a strip drops" {
  (fifth, delay) = each(("o.o.o.", 0ms), ("oooooo", 1s))
  tab = open_loom()
  weave(tab, "o.o.o. .o.o.o {fifth} .o.o.", cherry_beats)

  // The weaving stopped 380 ms into the last beat of 550. Letting go at its end makes the last
  // crossing just then, without waiting for a frame.
  tab.key_down("space")
  wait(170ms)
  tab.key_up("space")

  var elapsed = 0ms
  for (words, end) in [
    ("Lifting the lattice…", 1800ms),
    ("Over to the pie…", 2900ms),
    ("Trimming and crimping…", 4s),
    ("Into the oven…", 6600ms),
  ] {
    expect tab.texts(css(".progress")) == [words]
    wait(end + delay - elapsed - 1ms)
    expect tab.texts(css(".progress")) == [words]
    wait(1ms)
    elapsed = end + delay
  }

  expect tab.count(css(".progress")) == 0 and tab.count(css(".outcome h3")) == 1
}

test "a checker that's shifted sideways scores just as well" {
  tab = bake_cherry(".o.o.o o.o.o. .o.o.o o.o.o.")
  expect award(tab) == "3 of 3 stars" and tally(tab) == ["24 of 24", "12 of 12"]
  expect tab.is_visible(
    "Your pattern sits 1 strip to the right of its start, and it's judged from there."
  )
}

test "mistakes are baked in, and are ringed until the marks are turned off" {
  tab = bake_cherry("o.o.o. .o.ooo o.o.o. ...o.o")
  expect award(tab) == "2 of 3 stars" and tally(tab) == ["22 of 24", "12 of 12"]
  expect drawn_row(tab, 4, 6) == ".o.ooo" and drawn_row(tab, 6, 6) == "...o.o"
  expect tab.count(css(".mistake")) == 2 and tab.count(css(".slip, .rosette")) == 0
  expect tab.attribute(css(".mistake[data-crossing=E4]"), "transform") == "translate(150 50)"
  expect tab.attribute(css(".mistake[data-crossing=B6]"), "transform") == "translate(-150 250)"
  tab.click("Mark what went wrong")
  expect tab.count(css(".mistake")) == 0
}

test "the marks stay off for the next bake, until they're turned on again" {
  set_time_limit(120s)
  chart = "o.o.o. .o.ooo o.o.o. .o.o.o"
  tab = bake_cherry(chart)
  tab.click("Mark what went wrong")
  tab.click("Bake it again")
  weave_and_bake(tab, chart, cherry_beats)
  expect not tab.is_checked("Mark what went wrong") and are_marked(tab, "mistake", [])
  tab.click("Mark what went wrong")
  expect are_marked(tab, "mistake", ["E4"])
}

test "a slip is baked in, and costs two marks" {
  tab = bake_cherry("o.o.o. .o.o.o .o.o.o o.o.o.")
  expect award(tab) == "2 of 3 stars" and tally(tab) == ["22 of 24", "12 of 12"]
  expect drawn_row(tab, 4, 6) == ".o.o.o" and drawn_row(tab, 5, 6) == ".o.o.o"
  expect tab.count(css(".mistake, .rosette")) == 0
  expect tab.texts(css(".remark"))[1..]
    == ["Your pattern slipped sideways at strip 5, which costs two marks."]
  expect tab.is_visible(
    "A lattice that holds wins a star for three marks in four, two for nine in ten, and three for all."
  )
}

test "a slip that's the only fault is marked with a line, until the marks are turned off" {
  tab = bake_cherry("o.o.o. .o.o.o .o.o.o o.o.o.")
  expect tab.count(css(".slip")) == 1
  tab.click("Mark what went wrong")
  expect tab.count(css(".slip")) == 0
  tab.click("Mark what went wrong")
  expect tab.count(css(".slip")) == 1
}

test "beside a slip, just the crossings that cost a mark are ringed" {
  tab = bake_cherry("o...o. .o.o.o .o.o.o o.o.o.")
  expect award(tab) == "1 of 3 stars" and tally(tab) == ["21 of 24", "12 of 12"]
  expect tab.count(css(".slip")) == 1 and tab.count(css(".mistake")) == 1
  expect tab.attribute(css(".mistake"), "data-crossing") == "C3"
}

test "a strip that isn't woven in drops, and the rest bakes" {
  tab = bake_cherry("o.o.o. .o.o.o oooooo .o.o.o")
  expect tab.is_visible("Strip 5 wasn't woven into the rest, so it dropped away.")
  expect award(tab) == "0 of 3 stars" and tally(tab) == ["21 of 24", "11 of 12"]
  expect tab.count(css(".dropped .strip")) == 1 and tab.count(css(".dropped [data-strip='5']")) == 1
  expect tab.texts(css(".faults .label")) == ["5"]
  expect tab.attribute(css(".gap"), "transform") == "translate(0 150)"
}

test "Space that's still held from the last crossing doesn't skip the verdict" {
  tab = open_loom()
  tab.key_down("space")
  wait(40s)
  tab.key_repeat("space")
  tab.key_up("space")
  expect tab.is_visible("Strips 3, 4, 5 and 6 weren't woven into the rest, so they dropped away.")
}

test "nor does Enter that's still held" {
  tab = open_loom()
  tab.key_down("enter")
  wait(40s)
  tab.key_repeat("enter")
  tab.key_up("enter")
  expect tab.is_visible("Strips 3, 4, 5 and 6 weren't woven into the rest, so they dropped away.")
}

test "baking again starts afresh" {
  tab = bake_cherry("...... ...... ...... ......")
  tab.click("Bake it again")
  wait(20s)
  expect tally(tab) == ["3 of 6", "0 of 0"] and tab.count(css(".dropped, .mistake, .rim")) == 0
}

test "a pie's best stars outlast a worse bake and a reload" {
  set_time_limit(120s)
  tab = bake_cherry("o.o.o. .o.ooo o.o.o. .o.o.o")
  tab.click("Bake it again")
  weave_and_bake(tab, "..o.oo oo.o.. o.o.o. .o.o.o", cherry_beats)
  expect award(tab) == "1 of 3 stars" and tab.count(css(".award .won")) == 1
  tab.reload()
  expect shelved(tab, "Cherry Checker") == "2 of 3 stars"
    and shelved(tab, "Apple Diagonal") == "0 of 3 stars"
}

test "a wide pie that's shifted is marked from its first crossing to its last, and shelved" {
  set_time_limit(120s)
  tab = open_loom_for("Blueberry Diamond")

  // This is the diamond two strips to the left, but for A6 and I9.
  weave_and_bake(tab, "oooo..oo. ..o..oo.. o...oo..o oo.oo..o.", [700, 640, 580, 520])
  expect award(tab) == "2 of 3 stars" and tally(tab) == ["34 of 36", "18 of 18"]
  expect tab.has_text(css(".outcome"), "Your pattern sits 2 strips to the left of its start")
  expect tab.count(css(".mistake")) == 2
  expect tab.attribute(css(".mistake[data-crossing=A6]"), "transform") == "translate(-400 100)"
  expect tab.attribute(css(".mistake[data-crossing=I9]"), "transform") == "translate(400 400)"
  tab.click("Menu")
  expect shelved(tab, "Blueberry Diamond") == "2 of 3 stars"
    and shelved(tab, "Cherry Checker") == "0 of 3 stars"
}

test "a diamond that's two strips off center has its rings judged out to the far edge" {
  set_time_limit(120s)
  tab = open_loom_for("Blackberry Diamond")
  weave_and_bake(
    tab,
    "..oo..ooo.. .oo..oo.oo. ..oo..ooo.. o..oo..o..o oo..oo...oo .oo..oo.oo. ..oo..ooo..",
    blackberry_beats,
  )
  expect tally(tab) == ["77 of 77", "22 of 22"] and award(tab) == "3 of 3 stars"
  expect tab.has_text(css(".outcome"), "Your pattern sits 2 strips to the right of its start")
}

test "a diamond that's shifted and then slips is told of both, and its stars are shelved" {
  set_time_limit(120s)
  tab = open_loom_for("Blackberry Diamond")
  weave_and_bake(
    tab,
    "..ooo..oo.. .oo.oo..oo. ..ooo..oo.. oo..o..oo.. .oo...oo..o ..oo.oo..oo o..ooo..oo.",
    blackberry_beats,
  )
  expect tally(tab) == ["75 of 77", "22 of 22"] and award(tab) == "2 of 3 stars"
  expect tab.texts(css(".remark"))[1..] == [
    "Your pattern sits 2 strips to the left of its start, and it's judged from there.",
    "Your pattern slipped sideways at strip 8, which costs two marks.",
  ]
  tab.click("Menu")
  expect shelved(tab, "Blackberry Diamond") == "2 of 3 stars"
}

test "a star leads on to the next pie" {
  tab = bake_cherry(flawless_cherry)
  expect tab.count(css(".actions button", text: "Bake it again")) == 1
  tab.click("Next: Apple Diagonal")
  expect tab.texts(css("h2")) == ["Apple Diagonal"] and tally(tab) == ["4 of 8", "0 of 0"]
}

test "Blackberry leads on to the freestyle pie, which has no stars and leads no further" {
  set_time_limit(120s)
  tab = open_loom_for("Blackberry Diamond")
  weave_and_bake(
    tab,
    "oo..ooo..oo o..oo.oo..o oo..ooo..oo .oo..o..oo. ..oo...oo.. o..oo.oo..o oo..ooo..oo",
    blackberry_beats,
  )
  tab.click("Next: Peach Freestyle")
  weave_and_bake(tab, checker, peach_beats)
  expect tab.is_visible("All your own work") and tally(tab) == ["14 of 14"]
  expect tab.count(css(".award")) == 0 and big_button(tab) == ["Bake it again"]

  // This lattice is the same as a new board's, so Menu doesn't ask about it.
  tab.click("Open on the board")
  tab.click("Menu")
  expect not tab.is_visible(discard_question) and chosen(tab) == "Peach Freestyle"
  tab.click(practice_switch)
  tab.click("Start weaving")
  expect are_marked(tab, "dot", ["A1", "G1"])
}

test "a classic's stars that the browser can't save get its notice, and last until a reload" {
  tab = open_loom()
  tab.set_storage_full(true)
  weave_and_bake(tab, flawless_cherry, cherry_beats)
  expect award(tab) == "3 of 3 stars" and not tab.has_text(css(".outcome"), stars_not_kept)
  expect tab.is_visible("Your changes couldn't be saved on this device.")
  tab.click("Menu")
  expect shelved(tab, "Cherry Checker") == "3 of 3 stars"
  tab.reload()
  expect shelved(tab, "Cherry Checker") == "0 of 3 stars"
}

test "practice is slower and dots the overs, and its stars aren't kept" {
  set_time_limit(120s)
  tab = open_loom()
  expect tab.count(css(".dot")) == 0
  tab.click("Menu")
  tab.click(practice_switch)
  tab.click("Start weaving")
  expect are_marked(tab, "dot", ["A3", "C3", "E3"])
  weave_and_bake(tab, flawless_cherry, cherry_practice_beats)
  expect award(tab) == "3 of 3 stars"
  expect tab.is_visible("This was practice, so its stars aren't kept.")
  tab.click("Try it at full speed")
  expect tab.count(css(".dot")) == 0
  tab.click("Menu")
  expect shelved(tab, "Cherry Checker") == "0 of 3 stars"
}

test "practice leads on to full speed once it wins a star, and Bake it again stays in practice" {
  set_time_limit(120s)
  tab = open_menu()
  tab.click(practice_switch)
  tab.click("Start weaving")
  weave_and_bake(tab, "o.o.o. o.o.o. o.o.o. o.o.o.", cherry_practice_beats)
  expect tally(tab)[0] == "16 of 24" and award(tab) == "0 of 3 stars"
  expect big_button(tab) == ["Bake it again"]
  expect tab.count(css("button", text: "Bake it again")) == 1
  tab.click("Bake it again")
  expect are_marked(tab, "dot", ["A3", "C3", "E3"])

  weave_and_bake(tab, flawless_cherry, cherry_practice_beats)
  expect big_button(tab) == ["Try it at full speed"] and not tab.has_text(css(".sheet"), "Next")
  tab.click("Bake it again")
  expect are_marked(tab, "dot", ["A3", "C3", "E3"])
}

test "a pie that's under way in one tab doesn't undo the stars that another tab wins meanwhile" {
  set_time_limit(120s)
  slow = open_loom()
  weave(slow, "..o.oo oo.o.. o.o.o.", cherry_beats)
  slow.press("escape")

  quick = open_tab("/")
  quick.set_frame_rate(10)
  quick.click("Start weaving")
  weave(quick, flawless_cherry, cherry_beats)

  // The count-in takes a second, and the last strip's first crossing is 1440 ms after that.
  slow.press("space")
  wait(2700ms)
  slow.key_down("space")
  wait(550ms)
  slow.key_up("space")
  wait(12s)
  expect award(slow) == "1 of 3 stars"
  slow.click("Menu")
  expect shelved(slow, "Cherry Checker") == "3 of 3 stars"
}
