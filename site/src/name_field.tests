// Names designs on the board. The rules for names are tested in naming.tests.
import test_tabs { css, open_blank_tab }

import ./baker { listed, no_name, on_board, open_board, reopen, save_as, store_designs, taken_name }
import ./charts { heart }
import ./player { tally }

with test_tabs

test "a name that only spacing or invisible characters set apart is taken, or is no name" {
  tab = open_board()
  for name in [
    "Cherry  Checker",
    "Cherry\u{a0}Checker",
    "Cherry\u{200b} Checker",
    "Cherry \u{200b} Checker",
  ] {
    expect save_as(tab, name) == taken_name
  }

  for name in ["\u{200b}", "\u{200b} \u{200b}"] { expect save_as(tab, name) == no_name }
}

test "a name is saved with single spaces, and with its emoji whole" {
  cook = "👩\u{200d}🍳 Pie"
  tab = open_board()
  expect save_as(tab, "Gran's   Heart") == "Saved."
  tab.click("Menu")
  reopen(tab, "Gran's Heart")
  expect tab.value("Name") == "Gran's Heart"
  tab.click("Menu")
  tab.click("Design your own")
  expect save_as(tab, "gran's heart") == taken_name and save_as(tab, cook) == "Saved."
  tab.click("Menu")
  expect listed(tab) == ["Gran's Heart", cook]
}

test "a name that can't be seen is no title for a kitchen card, and nothing to lose" {
  tab = open_board()
  tab.type("Name", "\u{200b}")
  tab.click("Make it for real")
  expect tab.is_visible("Your design, in real pastry")
  tab.click("Close")
  tab.click("Menu")
  expect tab.is_visible("Start weaving")
}

test "a design that's stored under such a name still works, and the rule applies when it's saved" {
  (name, refusal) = each(("Cherry  Checker", taken_name), ("\u{200b}", no_name))

  (design, stars) = (css(".recipe:last-child"), css(".recipe:last-child .stars"))
  tab = open_blank_tab()
  store_designs(tab, [name], heart, stars: 3)
  tab.visit("/")
  tab.click("Sound")
  expect tab.name_of(stars) == "3 of 3 stars"
  tab.click(design)
  tab.click("Start weaving")
  expect tally(tab) == ["3 of 7", "0 of 0"]
  tab.click("Menu")

  // Opening it changes nothing, so Menu has nothing to ask.
  reopen(tab, design)
  expect on_board(tab) == heart and tab.value("Name") == name
  tab.click("Menu")
  reopen(tab, design)
  tab.click("Save")
  expect tab.texts(css("#saving")) == [refusal]
  expect save_as(tab, "Heart") == "Saved."
  tab.reload()
  expect listed(tab) == ["Heart"] and tab.name_of(stars) == "3 of 3 stars"
}
