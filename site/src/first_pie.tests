// Follows the example in README.md, step by step.
import test_tabs { css }

import ./player { award, cherry_practice_beats, chosen, open_menu, practice_switch, weave_and_bake }

with test_tabs

test "a first pie, woven as README.md shows, gets the verdict that it shows" {
  set_time_limit(120s)
  tab = open_menu()
  expect chosen(tab) == "Cherry Checker"
  tab.click(practice_switch)
  tab.click("Start weaving")
  weave_and_bake(tab, "o.o.o. .o.o.o o.o.o. .o.o.o", cherry_practice_beats)
  expect award(tab) == "3 of 3 stars"
  expect tab.texts(css(".outcome h3, .outcome dt, .outcome dd, .outcome p")) == [
    "Blue ribbon!",
    "In pattern",
    "24 of 24",
    "Strips on the pie",
    "12 of 12",
    "The lattice held together: no strip or group of strips could lift free.",
    "This was practice, so its stars aren't kept.",
  ]
}
