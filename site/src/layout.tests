import test_tabs { BrowserTab, css }

import ./baker { draw, open_board }
import ./player { open_menu }

with test_tabs

fn is_in_sight(tab: BrowserTab, target: Str, height: Int) -> Bool {
  box = tab.bounding_box(target)
  box.y >= 0.0 and box.y + box.height <= F64(height)
}

test "the table and the button are both in sight on small screens" {
  set_time_limit(120s)
  tab = open_menu()
  for (width, height) in [(360, 640), (390, 800), (844, 390), (1024, 640)] {
    tab.resize(width, height)
    tab.click("Blackberry Diamond")
    expect is_in_sight(tab, "Start weaving", height)
      and not tab.overflows_horizontally(css(".sheet"))
    tab.click("Start weaving")
    for target in [css(".table"), "Hold to pass over", "Pause"] {
      expect is_in_sight(tab, target, height)
    }

    expect not tab.overflows_horizontally(css("html"))
      and not tab.overflows_horizontally(css(".sheet"))
    tab.click("Menu")
  }
}

test "a small phone shows the whole board and whether it holds, with targets of 24 pixels" {
  set_time_limit(120s)
  tab = open_board()
  draw(tab, List.filled(11, "ooooooooooo").join(" "))
  for (width, height) in [(360, 640), (390, 800), (844, 390), (640, 360)] {
    tab.resize(width, height)
    for distance in [1000.0, -1000.0] {
      tab.scroll_by(css(".sheet"), 0.0, distance)
      expect is_in_sight(tab, css(".board"), height) and is_in_sight(tab, css(".forecast"), height)
    }

    boxes = tab.bounding_boxes(css(".crossing"))
    expect boxes.size == 121 and boxes.all(box => box.width >= 24.0 and box.height >= 24.0)
    expect boxes.all(box => box.x >= 0.0 and box.x + box.width <= F64(width))
    expect not tab.overflows_horizontally(css("html, .sheet"))
  }
}
