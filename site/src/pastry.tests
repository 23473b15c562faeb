// These ask a real browser which strip is uppermost at each crossing, by pointing at it.
import test_tabs { BrowserTab, css, wait }

import ./charts { two_mats }
import ./player {
  bake_cherry, cherry_beats, open_loom, open_loom_for, open_menu, peach_beats, weave,
  weave_and_bake,
}

with test_tabs

// Where a strip runs, in the stage's units. A lattice's outer corners are 358 from its center.
fn center_line(width: Int, position: Int) -> F64 {
  middle = F64(width - 1) / 2.0
  (F64(position) - middle) * 358.0 / 2.0.sqrt() / (middle + 0.37)
}

// This is "o" if a row is uppermost there, "." if an upright is, and "-" if there's no pastry.
fn seen_at(tab: BrowserTab, width: Int, row: Int, column: Int) -> Str {
  tab.point_at(css(".table svg"), center_line(width, column), center_line(width, row))
  if tab.count(css(".pastry :hover > .butter")) > 0 { return "o" }
  if tab.count(css(".pastry :hover > .spice")) > 0 { "." } else { "-" }
}

// A chart of the first rows, as they're seen.
fn seen(tab: BrowserTab, width: Int, rows: Int) -> Text {
  marks = List.filled_by(rows * width, at => seen_at(tab, width, at / width, at % width))
  marks.chunks(width).map(row => row.join("")).join(" ")
}

test "the strip that's seen on top at the loom is the one that the button chose" {
  set_time_limit(120s)
  tab = open_loom()
  weave(tab, "oo..o.", cherry_beats)
  tab.press("escape")
  wait(1s)
  expect seen(tab, 6, 3) == "o.o.o. .o.o.o oo..o."
}

test "the strip that's seen on top of the baked pie is the one that the button chose" {
  set_time_limit(120s)
  tab = bake_cherry("oo..o. .o.ooo o.o... ...o.o")
  tab.click("Mark what went wrong")
  expect seen(tab, 6, 6) == "o.o.o. .o.o.o oo..o. .o.ooo o.o... ...o.o"
}

test "the menu's pie is seen with its pattern on top" {
  set_time_limit(120s)
  tab = open_menu()
  tab.click("Peach Freestyle")
  expect seen(tab, 7, 3) == "o.....o .oo.oo. ooo.ooo"
}

test "the strips that are said to have dropped are gone from the pie, even with reduced motion" {
  set_time_limit(120s)
  tab = open_loom()
  tab.set_reduced_motion(each(false, true))
  tab.key_down("space")
  wait(40s)
  tab.key_up("space")
  tab.click("Mark what went wrong")
  expect tab.is_visible("Strips 3, 4, 5 and 6 weren't woven into the rest, so they dropped away.")
  expect seen(tab, 6, 6) == "o.o.o. .o.o.o ...... ...... ...... ......"
}

test "a dropped upright leaves nothing behind, even where it lay on top" {
  set_time_limit(120s)
  tab = open_loom_for("Peach Freestyle")
  weave_and_bake(tab, two_mats, peach_beats)
  tab.click("Mark what went wrong")
  expect seen(tab, 7, 4) == "--..... --..... ooo.o.o oo.o.o."
}
