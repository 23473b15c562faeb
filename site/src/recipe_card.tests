import test_tabs { BrowserTab, css, open_tab, wait }

import ./baker { draw, keep, open_board }
import ./charts { heart, loose_heart }
import ./player { bake_cherry, open_loom, open_menu }

with test_tabs

test "the menu gives the steps for the chosen pattern" {
  tab = open_tab("/")
  tab.click("Apple Diagonal")
  tab.click("Make it for real")
  expect tab.has_text(css("dialog"), "cut 16 strips of chilled pastry, each about 14 mm wide")
  expect tab.has_text(css("dialog"), "call them A to H")
  expect tab.texts(css("dialog li"))[..3]
    == ["Fold back C, D, G and H", "Fold back A, D, E and H", "Fold back A, B, E and F"]
  expect tab.count(css("dialog li")) == 8
  tab.click("Close")
  expect tab.count(css("dialog")) == 0
}

test "after a bake, the steps are for the lattice as it was woven" {
  tab = bake_cherry("o.o.o. .ooooo o.o.o. .o.o.o")
  tab.click("Make it for real")
  expect tab.texts(css("dialog li"))[2..4] == ["Fold back B, D and F", "Fold back A"]
}

test "no steps are offered for a lattice that came apart" {
  tab = open_loom()
  tab.press("space")
  wait(40s)
  expect tab.is_visible("It came apart") and not tab.is_visible("Make it for real")
}

fn expect_card_of_heart(tab: BrowserTab, title: Str) {
  tab.click("Make it for real")
  expect tab.texts(css("dialog h2")) == ["{title}, in real pastry"]
  expect tab.texts(css("dialog li"))[..3]
    == ["Fold back B, C, D, E, F and G", "Fold back A, D and G", "Fold back A"]
  tab.click("Close")
}

test "a design's card has its name and its steps, from the board and from the menu" {
  tab = open_board()
  draw(tab, heart)
  expect_card_of_heart(tab, "Your design")
  tab.type("Name", "Heart")
  expect_card_of_heart(tab, "Heart")
  tab.click("Save")
  tab.click("Menu")
  expect_card_of_heart(tab, "Heart")
}

test "a loose design can be saved, but not woven or printed, and the page says why" {
  tab = open_menu()
  keep(tab, "Heart", loose_heart)
  expect tab.is_disabled("Make it for real") and not tab.is_visible("Start weaving")
  expect tab.is_visible("Too loose to weave or print")
  expect tab.is_visible(
    "Strips 1, 3, 4, 5, A and G would drop. It can't be woven or printed until it holds."
  )
  tab.click("Mend it on the board")
  expect tab.is_disabled("Make it for real")
  expect tab.is_visible("It can be saved, but not woven or printed until it holds.")
  tab.click("Make it hold")
  expect_card_of_heart(tab, "Heart")
  tab.click("Save")
  tab.click("Menu")
  expect tab.is_visible("Start weaving") and not tab.is_visible("Too loose to weave or print")
}

test "a classic's card and a design's ask for darker uprights, on the screen and in print" {
  set_time_limit(120s)
  advice = "For the pattern to show as pictured, make the uprights from a darker pastry, such as one with cocoa."
  tab = open_menu()
  keep(tab, "Heart", heart)
  tab.click(each("Cherry Checker", "Heart"))
  tab.click("Make it for real")
  expect tab.is_visible(advice) and tab.is_visible("Print")
  tab.set_printing(true)
  expect tab.is_visible(advice) and not tab.is_visible("Print")
}
