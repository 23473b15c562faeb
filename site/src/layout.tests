import test_tabs { BrowserTab, css, wait }

import ./baker { crossing, draw, open_board, save_as }
import ./charts { all_over }
import ./player { open_loom, open_menu, practice_switch }

with test_tabs

fn is_in_sight(tab: BrowserTab, target: Str, height: Int) -> Bool {
  box = tab.bounding_box(target)
  box.y >= 0.0 and box.y + box.height <= F64(height)
}

test "the table and the button are both in sight on small screens" {
  set_time_limit(120s)
  tab = open_menu()
  for (width, height) in [(360, 640), (390, 800), (844, 390), (1024, 640)] {
    tab.resize(width, height)
    tab.click("Blackberry Diamond")
    expect is_in_sight(tab, "Start weaving", height)
      and not tab.overflows_horizontally(css(".sheet"))
    tab.click("Start weaving")
    for target in [css(".table"), "Hold to pass over", "Pause"] {
      expect is_in_sight(tab, target, height)
    }

    expect not tab.overflows_horizontally(css("html"))
      and not tab.overflows_horizontally(css(".sheet"))
    tab.click("Menu")
  }
}

test "a small phone shows the whole board and whether it holds, with targets of 24 pixels" {
  set_time_limit(120s)
  tab = open_board()
  draw(tab, all_over(11))
  for (width, height) in [(360, 640), (390, 800), (844, 390), (640, 360)] {
    tab.resize(width, height)
    for distance in [1000.0, -1000.0] {
      tab.scroll_by(css(".sheet"), 0.0, distance)
      expect is_in_sight(tab, css(".board"), height) and is_in_sight(tab, css(".forecast"), height)
    }

    boxes = tab.bounding_boxes(css(".crossing"))
    expect boxes.size == 121 and boxes.all(box => box.width >= 24.0 and box.height >= 24.0)
    expect boxes.all(box => box.x >= 0.0 and box.x + box.width <= F64(width))
    expect not tab.overflows_horizontally(css("html, .sheet"))
  }
}

test "a small phone shows Mirror with the largest board, whose crossings are over 27 pixels across" {
  set_time_limit(120s)
  tab = open_board()
  draw(tab, all_over(11))
  tab.resize(360, 640)

  // These leave the longest forecasts above the switch.
  for control in ["Mirror", "Make it hold"] {
    tab.click(control)
    for distance in [1000.0, -1000.0] {
      tab.scroll_by(css(".sheet"), 0.0, distance)
      expect is_in_sight(tab, css(".board"), 640) and is_in_sight(tab, "Mirror", 640)
      for cover in [".forecast", ".more-below"] {
        expect not tab.bounding_box("Mirror").overlaps(tab.bounding_box(css(cover)))
      }
    }

    expect tab.bounding_boxes(css(".crossing")).all(box => min(box.width, box.height) >= 27.4)
  }
}

test "the fold runs down the middle of the crossings while Mirror is on, and a click goes through" {
  set_time_limit(120s)
  tab = open_board()
  expect tab.count(css(".fold")) == 0
  tab.click("Mirror")
  for (size, corner) in [(6, "F6"), (7, "G7")] {
    tab.type("Size", "{size} × {size}")
    (first, last) = (tab.bounding_box(crossing("A1")), tab.bounding_box(crossing(corner)))
    fold = tab.bounding_box(css(".fold"))
    expect (fold.x + fold.width / 2.0 - (first.x + last.x + last.width) / 2.0).abs() < 0.5
    expect (fold.y - first.y).abs() < 0.5 and (fold.height - F64(size) * first.height).abs() < 0.5
  }

  middle = tab.bounding_box(crossing("D1")).width / 2.0
  tab.point_at(crossing("D1"), middle, middle)
  tab.pointer_down()
  tab.pointer_up()
  expect tab.name_of(crossing("D1")) == "D1, over"
  tab.click("Mirror")
  expect tab.count(css(".fold")) == 0
}

// The note is always drawn, so this points at the sheet's lower edge to see if it's uncovered.
fn says_more_below(tab: BrowserTab, sheet: Str = ".sheet") -> Bool {
  box = tab.bounding_box(css(sheet))
  tab.point_at(css(sheet), box.width / 2.0, box.height - 10.0)
  tab.texts(css(".more-below:hover")) == ["More below"]
}

// The note shows while the sheet's last button is out of sight, and a click on it goes there.
fn expect_more_below(tab: BrowserTab, last: Str, height: Int) {
  expect not is_in_sight(tab, last, height) and says_more_below(tab)
  tab.click(css(".more-below"))
  expect is_in_sight(tab, last, height) and not says_more_below(tab)
}

test "on a small phone, the menu and the verdict say that there's more below their big buttons" {
  set_time_limit(120s)
  tab = open_menu()
  tab.resize(360, 640)
  expect_more_below(tab, "Make it for real", 640)
  tab.click("Start weaving")
  tab.press("space")
  wait(40s)
  expect is_in_sight(tab, "Bake it again", 640)
  expect not tab.bounding_box("Bake it again").overlaps(tab.bounding_box(css(".more-below")))
  expect_more_below(tab, "Menu", 640)

  // The next sheet opens at its top.
  tab.click("Menu")
  expect says_more_below(tab) and tab.bounding_box(css("h1")).y > tab.bounding_box(css(".sheet")).y
}

test "so do the loom's sheet and the board's, but only in a window that's too short for them" {
  set_time_limit(120s)
  tab = if each(true, false) { open_loom() } else { open_board() }
  expect not says_more_below(tab)
  tab.resize(320, 380)
  expect_more_below(tab, "Menu", 380)
}

test "so does a kitchen card that's too long for a small phone" {
  set_time_limit(120s)
  tab = open_menu()
  tab.click("Blackberry Diamond")
  tab.click("Make it for real")
  tab.resize(360, 640)
  expect not is_in_sight(tab, "Print", 640) and says_more_below(tab, "dialog")
  tab.click(css("dialog .more-below"))
  expect is_in_sight(tab, "Print", 640) and not says_more_below(tab, "dialog")
}

test "the loom's longest lesson leaves its buttons uncovered on a small phone" {
  set_time_limit(120s)
  tab = open_menu()
  tab.resize(360, 640)
  tab.click("Blackberry Diamond")
  tab.click(practice_switch)
  tab.click("Start weaving")
  expect not tab.bounding_box("Pause").overlaps(tab.bounding_box(css(".more-below")))
  expect is_in_sight(tab, "Pause", 640) and not says_more_below(tab)
}

test "the largest design, with the widest name, fits a small phone at the loom and on the menu" {
  set_time_limit(120s)
  tab = open_board()
  tab.resize(360, 640)
  tab.type("Size", "11 × 11")
  expect save_as(tab, "W".repeat(24)) == "Saved."
  tab.click("Menu")
  expect not tab.overflows_horizontally(css(".sheet"))
  tab.click("Start weaving")
  for target in [css(".table"), css(".lesson .swatch"), "Hold to pass over", "Pause"] {
    expect is_in_sight(tab, target, 640)
  }

  expect not says_more_below(tab) and not tab.overflows_horizontally(css(".sheet"))
}
