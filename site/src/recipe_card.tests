import test_tabs { css, open_tab, wait }

import ./player { open_loom, weave }

with test_tabs

test "the menu gives the steps for the chosen pattern" {
  tab = open_tab("/")
  tab.click("Apple Diagonal")
  tab.click("Make it for real")
  expect tab.has_text(css("dialog"), "cut 16 strips of chilled pastry, each about 14 mm wide")
  expect tab.has_text(css("dialog"), "call them A to H")
  expect tab.texts(css("dialog li"))[..3]
    == ["Fold back C, D, G and H", "Fold back A, D, E and H", "Fold back A, B, E and F"]
  expect tab.count(css("dialog li")) == 8
  tab.click("Close")
  expect tab.count(css("dialog")) == 0
}

test "after a bake, the steps are for the lattice as it was woven" {
  tab = open_loom()
  weave(tab, "o.o.o. .ooooo o.o.o. .o.o.o", [760, 690, 620, 550])
  wait(9s)
  tab.click("Make it for real")
  expect tab.texts(css("dialog li"))[2..4] == ["Fold back B, D and F", "Fold back A"]
}

test "no steps are offered for a lattice that came apart" {
  tab = open_loom()
  tab.press("space")
  wait(40s)
  expect tab.is_visible("It came apart") and not tab.is_visible("Make it for real")
}
