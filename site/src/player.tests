// Plays the page as a person would, by what it shows.
import test_tabs { BrowserTab, css, open_tab, wait }

import ./charts { passes_of }

// Sound needs a real browser, which is slow, so most tests turn it off.
pub fn open_menu() -> BrowserTab {
  tab = open_tab("/")
  tab.set_frame_rate(10)
  tab.click("Sound")
  tab
}

// Opens the page at the loom, with the first strip waiting.
pub fn open_loom() -> BrowserTab {
  tab = open_menu()
  tab.click("Start weaving")
  tab
}

// Weaves rows with the space bar, which is set half a beat before each crossing.
pub fn weave(tab: BrowserTab, chart: Str, beats: [Int]) {
  tab.press("space")
  var is_down = false
  for row, marks in chart.split(' ').list() {
    half_beat = Duration.from_ms(beats[row]) / 2
    wait(if row == 0 { 1200ms + half_beat } else { 1200ms })
    for pass in passes_of(marks) {
      if pass == :over and not is_down { tab.key_down("space") }
      if pass == :under and is_down { tab.key_up("space") }
      is_down = pass == :over
      wait(half_beat * 2)
    }
  }

  if is_down { tab.key_up("space") }
}

// Reads a row's first crossings back from the drawing.
pub fn drawn_row(tab: BrowserTab, row: Int, count: Int) -> Text {
  marks = "ABCDEFGHIJK"[..count].bytes.map(letter => {
    if tab.count(css(".bridge[data-crossing={Char(letter)}{row}]")) > 0 { "." } else { "o" }
  })

  marks.join("")
}

pub fn tally(tab: BrowserTab) -> List<Text> { tab.texts(css(".tally dd")) }
