// Works the board as a person would, by what it shows.
import json { Json }
import test_tabs { BrowserTab, css, open_blank_tab }

import ./charts { lattice_of, passes_of }
import ./player { are_marked, open_menu }

// What the page says when it won't save, and before it discards a drawing.
pub const no_name = "Not saved. Give it a name first."
pub const long_name = "Not saved. A name can have 24 characters at most."
pub const taken_name = "Not saved. Another pie already has that name."
pub const no_room = "Not saved. There's room for twelve designs, so one has to be deleted first."

pub const not_stored =
  "Not saved. The browser wouldn't store it. Its storage may be full, or turned off."

pub const discard_question = "Discard your unsaved changes?"

pub fn open_board() -> BrowserTab {
  tab = open_menu()
  tab.click("Design your own")
  tab
}

// A touch screen has taller controls, which leave less room.
pub fn open_touch_board(width: Int, height: Int) -> BrowserTab {
  tab = open_blank_tab()
  tab.add_touch_screen()
  tab.resize(width, height)
  tab.visit("/")
  tab.tap("Design your own")
  tab
}

pub fn crossing(label: Str) -> Text { css(".crossing[data-crossing={label}]") }

// Reads the board back as a chart.
pub fn on_board(tab: BrowserTab) -> Text {
  width = tab.count(css("[role=rowheader]"))
  marks = List.filled_by(width * width, at => {
    if tab.count(css("#crossing-{at}.over")) == 1 { "o" } else { "." }
  })

  marks.chunks(width).map(row => row.join("")).join(" ")
}

// Chooses the chart's size, and turns each crossing that's the wrong way up.
pub fn draw(tab: BrowserTab, chart: Str) {
  goal = lattice_of(chart)
  tab.type("Size", "{goal.width} × {goal.width}")
  for at, pass in lattice_of(on_board(tab)).passes {
    if pass != goal.passes[at] { tab.click(crossing(goal.crossing_label(at))) }
  }
}

pub fn ringed(tab: BrowserTab, labels: [Str]) -> Bool { are_marked(tab, "ringed", labels) }

pub fn forecast(tab: BrowserTab) -> List<Text> { tab.texts(css(".forecast p")) }

// Returns what the page says about it.
pub fn save_as(tab: BrowserTab, name: Str) -> Text {
  tab.type("Name", name)
  tab.click("Save")
  tab.texts(css("#saving")).join("")
}

// Designs and saves a lattice, starting and ending at the menu.
pub fn keep(tab: BrowserTab, name: Str, chart: Str) {
  tab.click("Design your own")
  draw(tab, chart)
  expect save_as(tab, name) == "Saved."
  tab.click("Menu")
}

pub fn reopen(tab: BrowserTab, name: Str) {
  tab.click(name)
  tab.click("Change or rename")
}

// The menu's names, after the seven classics.
pub fn listed(tab: BrowserTab) -> List<Text> {
  names = tab.texts(css(".recipe strong"))
  expect names[6] == "Peach Freestyle"
  names[7..].map(name => name)
}

// What browsers have stored already. These aren't notebook.stet's types, so a change to those can't
// change this too. A design whose stars are none is written without them.
data StoredLattice is Json { width: Int, passes: List<Text> }
data StoredDesign is Json { name: Text, lattice: StoredLattice, stars: Int? }
data StoredNotebook is Json { designs: Map<Text, StoredDesign> }

// Stores the chart under each of these names and drops any other design, as another tab might.
pub fn store_designs(tab: BrowserTab, names: [Text], chart: Str, stars: Int? = none) {
  passes: List<Text> = passes_of(chart).map(pass => if pass == :over { "over" } else { "under" })
  lattice = StoredLattice { width: lattice_of(chart).width, passes }
  var designs = Map<Text, StoredDesign>()
  for i, name in names { designs["{i}"] = StoredDesign { name, lattice, stars } }
  tab.store(:local, "over-and-under-pie-designs", json.encode(StoredNotebook { designs }))
}
