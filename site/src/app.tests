import test_tabs { css, open_tab }

test "an upright is drawn on top wherever a row goes under it" with test_tabs {
  tab = open_tab("/")
  expect tab.count(css(".strip")) == 18
  expect tab.count(css("[data-crossing=E5]")) == 1 and tab.count(css("[data-crossing=D5]")) == 0
}
