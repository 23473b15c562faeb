// Works the board as a person would, by what it shows.
import test_tabs { BrowserTab, css }

import ./charts { lattice_of }
import ./player { open_menu }

pub fn open_board() -> BrowserTab {
  tab = open_menu()
  tab.click("Design your own")
  tab
}

pub fn crossing(label: Str) -> Text { css(".crossing[data-crossing={label}]") }

// Reads the board back as a chart.
pub fn on_board(tab: BrowserTab) -> Text {
  width = tab.count(css("[role=rowheader]"))
  marks = List.filled_by(width * width, at => {
    if tab.count(css("#crossing-{at}.over")) == 1 { "o" } else { "." }
  })

  marks.chunks(width).map(row => row.join("")).join(" ")
}

// Chooses the chart's size, and turns each crossing that's the wrong way up.
pub fn draw(tab: BrowserTab, chart: Str) {
  goal = lattice_of(chart)
  tab.type("Size", "{goal.width} × {goal.width}")
  for at, pass in lattice_of(on_board(tab)).passes {
    if pass != goal.passes[at] { tab.click(crossing(goal.crossing_label(at))) }
  }
}

pub fn forecast(tab: BrowserTab) -> List<Text> { tab.texts(css(".forecast p")) }
