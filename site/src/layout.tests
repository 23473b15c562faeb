import test_tabs { BrowserTab, css }

import ./player { open_menu }

with test_tabs

fn is_in_sight(tab: BrowserTab, target: Str, height: Int) -> Bool {
  box = tab.bounding_box(target)
  box.y >= 0.0 and box.y + box.height <= F64(height)
}

test "the table and the button are both in sight on small screens" {
  set_time_limit(120s)
  tab = open_menu()
  for (width, height) in [(360, 640), (390, 800), (844, 390), (1024, 640)] {
    tab.resize(width, height)
    tab.click("Blackberry Diamond")
    expect is_in_sight(tab, "Start weaving", height)
      and not tab.overflows_horizontally(css(".sheet"))
    tab.click("Start weaving")
    for target in [css(".table"), "Hold to pass over", "Pause"] {
      expect is_in_sight(tab, target, height)
    }

    expect not tab.overflows_horizontally(css("html"))
      and not tab.overflows_horizontally(css(".sheet"))
    tab.click("Menu")
  }
}
