// These measure the drawing in a real browser.
import test_tabs { BrowserTab, css, wait }

import ./player { bake_cherry, open_loom }

with test_tabs

fn center(tab: BrowserTab, selector: Str) -> (F64, F64) {
  box = tab.bounding_box(css(selector))
  (box.x + box.width / 2.0, box.y + box.height / 2.0)
}

// Where an upright and a row meet on the screen.
fn crossing(tab: BrowserTab, upright: Str, row: Int) -> (F64, F64) {
  (center(tab, "[data-strip={upright}]").0, center(tab, "[data-strip='{row}']").1)
}

fn is_near(a: (F64, F64), b: (F64, F64)) -> Bool {
  (a.0 - b.0).abs() < 2.0 and (a.1 - b.1).abs() < 2.0
}

test "an upright is drawn over a row just where the two meet" {
  tab = open_loom()
  expect is_near(center(tab, ".bridge[data-crossing=D1]"), crossing(tab, "D", 1))
  expect is_near(center(tab, ".bridge[data-crossing=A2]"), crossing(tab, "A", 2))
  expect crossing(tab, "A", 1).0 < crossing(tab, "B", 2).0
  expect crossing(tab, "A", 1).1 < crossing(tab, "B", 2).1
}

test "the row's tip and its bead are in the ring as a crossing is decided" {
  tab = open_loom()
  tab.press("space")

  // The second crossing is at 2720 ms. Letting go of the button brings the drawing up to date.
  tab.key_down("space")
  wait(2715ms)
  tab.key_up("space")
  tab.press("escape")
  wait(1s)
  row = tab.bounding_box(css("[data-strip='3']"))
  expect is_near((row.x + row.width, row.y + row.height / 2.0), crossing(tab, "B", 3))
  expect is_near(center(tab, ".aim circle"), crossing(tab, "B", 3))
  expect is_near(center(tab, ".bead"), crossing(tab, "B", 3))
}

test "the crossing that's coming is drawn as the button would make it" {
  tab = open_loom()
  expect tab.count(css(".bridge[data-crossing=A3]")) == 1
  tab.key_down("space")
  expect tab.count(css(".bridge[data-crossing=A3]")) == 0
}

test "a slip's line crosses the whole pie, between the first strip that slipped and the one above" {
  set_time_limit(120s)
  tab = bake_cherry("o.o.o. .o.o.o .o.o.o o.o.o.")
  (x, y) = center(tab, ".seam")
  between = (crossing(tab, "A", 4).1 + crossing(tab, "A", 5).1) / 2.0
  expect is_near(center(tab, ".slip"), (x, between))

  // Its ends are on the rim, just past the seam.
  (across, down) = (tab.bounding_box(css(".slip")).width / 2.0, between - y)
  seam_radius = tab.bounding_box(css(".seam")).width / 2.0
  expect 0.0 < (across * across + down * down).sqrt() - seam_radius < 10.0
}
