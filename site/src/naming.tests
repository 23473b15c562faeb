// Names designs on the board.
import test_tabs { BrowserTab, css, open_blank_tab }

import ./baker { listed, on_board, open_board, reopen, save_as }
import ./charts { heart, passes_of }
import ./player { tally }

with test_tabs

const taken = "Not saved. Another pie already has that name."

test "a name that only spacing or invisible characters set apart is taken, or is no name" {
  tab = open_board()
  for name in [
    "Cherry  Checker",
    "Cherry\u{a0}Checker",
    "Cherry\u{200b} Checker",
    "Cherry \u{200b} Checker",
  ] {
    expect save_as(tab, name) == taken
  }

  for name in ["\u{200b}", "\u{200b} \u{200b}"] {
    expect save_as(tab, name) == "Not saved. Give it a name first."
  }
}

test "a name is saved with single spaces, and with its emoji whole" {
  cook = "👩\u{200d}🍳 Pie"
  tab = open_board()
  expect save_as(tab, "Gran's   Heart") == "Saved."
  tab.click("Menu")
  reopen(tab, "Gran's Heart")
  expect tab.value("Name") == "Gran's Heart"
  tab.click("Menu")
  tab.click("Design your own")
  expect save_as(tab, "gran's heart") == taken and save_as(tab, cook) == "Saved."
  tab.click("Menu")
  expect listed(tab) == ["Gran's Heart", cook]
}

test "a name that can't be seen is no title for a kitchen card, and nothing to lose" {
  tab = open_board()
  tab.type("Name", "\u{200b}")
  tab.click("Make it for real")
  expect tab.is_visible("Your design, in real pastry")
  tab.click("Close")
  tab.click("Menu")
  expect tab.is_visible("Start weaving")
}

// Opens the menu with Heart and its three stars, stored under a name that's no longer allowed.
fn open_with_stored(name: Str) -> BrowserTab {
  passes = passes_of(heart).map(pass => "\"{pass.name}\"").join(",")
  design = `{"name":"` + name + `","lattice":{"width":7,"passes":[` + passes + `]},"stars":3}`
  tab = open_blank_tab()
  tab.store(:local, "over-and-under-pie-designs", `{"designs":{"old":` + design + "}}")
  tab.visit("/")
  tab.click("Sound")
  tab
}

test "a design that's stored under such a name still works, and the rule applies when it's saved" {
  (name, refusal) =
    each(("Cherry  Checker", taken), ("\u{200b}", "Not saved. Give it a name first."))

  (design, stars) = (css(".recipe:last-child"), css(".recipe:last-child .stars"))
  tab = open_with_stored(name)
  expect tab.name_of(stars) == "3 of 3 stars"
  tab.click(design)
  tab.click("Start weaving")
  expect tally(tab) == ["3 of 7", "0 of 0"]
  tab.click("Menu")

  // Opening it changes nothing, so Menu has nothing to ask.
  reopen(tab, design)
  expect on_board(tab) == heart and tab.value("Name") == name
  tab.click("Menu")
  reopen(tab, design)
  tab.click("Save")
  expect tab.texts(css("#saving")) == [refusal]
  expect save_as(tab, "Heart") == "Saved."
  tab.reload()
  expect listed(tab) == ["Heart"] and tab.name_of(stars) == "3 of 3 stars"
}
