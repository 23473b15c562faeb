import test_tabs { css, open_tab }

import ./player { cherry_beats, weave_and_bake }

with test_tabs

test "the sound stays off once it's turned off" {
  tab = open_tab("/")
  expect tab.attribute("Sound", "aria-pressed") == "true"
  tab.click("Sound")
  tab.reload()
  expect tab.attribute("Sound", "aria-pressed") == "false"
}

test "a whole pie can be made with the sound on, in a real browser" {
  set_time_limit(120s)
  tab = open_tab("/")
  tab.set_frame_rate(10)
  tab.click("Start weaving")
  weave_and_bake(tab, "o.o.o. .o.o.o o.o.o. oooooo", cherry_beats)
  expect tab.texts(css(".tally dd")) == ["21 of 24", "11 of 12"]
}
