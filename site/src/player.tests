// Plays the page as a person would, by what it shows.
import test_tabs { BrowserTab, css, open_tab, wait }

import ./charts { passes_of }

// The milliseconds between crossings, for each of the player's strips. They're written out here, so
// that a slip in recipe.stet can't change the tests too.
pub const cherry_beats = [760, 690, 620, 550]
pub const cherry_practice_beats = [1140, 1035, 930, 825]
pub const blackberry_beats = [540, 504, 468, 432, 396, 360, 324]
pub const peach_beats = [820, 780, 740, 700, 660, 620, 580]

// The verdict comes 7.6 s after the last crossing at most, and its marks then take a second to
// appear.
const time_to_serve = 9s

pub const practice_switch = "Practice: slower, with dots to follow"
pub const stars_not_kept = "These stars weren't kept."

// Sound needs a real browser, which is slow, so most tests turn it off.
pub fn open_menu() -> BrowserTab {
  tab = open_tab("/")
  tab.set_frame_rate(10)
  tab.click("Sound")
  tab
}

// Opens the page at the loom, with the first strip waiting.
pub fn open_loom() -> BrowserTab {
  tab = open_menu()
  tab.click("Start weaving")
  tab
}

pub fn open_loom_for(title: Str) -> BrowserTab {
  tab = open_menu()
  tab.click(title)
  tab.click("Start weaving")
  tab
}

// Weaves rows with the space bar, which is set partway through each beat, by half of the first one.
pub fn weave(tab: BrowserTab, chart: Str, beats: [Int]) {
  tab.press("space")
  var is_down = false
  for row, marks in chart.split(' ').list() {
    half_beat = Duration.from_ms(beats[row]) / 2
    wait(if row == 0 { 1200ms + half_beat } else { 1200ms })
    for pass in passes_of(marks) {
      if pass == :over and not is_down { tab.key_down("space") }
      if pass == :under and is_down { tab.key_up("space") }
      is_down = pass == :over
      wait(half_beat * 2)
    }
  }

  if is_down { tab.key_up("space") }
}

// Weaves all of the player's rows, and waits for the verdict.
pub fn weave_and_bake(tab: BrowserTab, chart: Str, beats: [Int]) {
  weave(tab, chart, beats)
  wait(time_to_serve)
}

// Opens the page, and takes the first pie as far as its verdict.
pub fn bake_cherry(chart: Str) -> BrowserTab {
  tab = open_loom()
  weave_and_bake(tab, chart, cherry_beats)
  tab
}

// Reads a row's first crossings back from the drawing.
pub fn drawn_row(tab: BrowserTab, row: Int, count: Int) -> Text {
  marks = "ABCDEFGHIJK"[..count].bytes.map(letter => {
    if tab.count(css(".bridge[data-crossing={Char(letter)}{row}]")) > 0 { "." } else { "o" }
  })

  marks.join("")
}

pub fn tally(tab: BrowserTab) -> List<Text> { tab.texts(css(".tally dd")) }

// Whether these crossings have a mark of this class, such as "dot", and no others do.
pub fn are_marked(tab: BrowserTab, class: Str, labels: [Str]) -> Bool {
  tab.count(css(".{class}")) == labels.size
    and labels.all(label => tab.count(css(".{class}[data-crossing={label}]")) == 1)
}

// The verdict's stars, such as "2 of 3 stars".
pub fn award(tab: BrowserTab) -> Text { tab.name_of(css(".award")) }

// The stars that the menu gives a pie.
pub fn shelved(tab: BrowserTab, title: Str) -> Text {
  tab.name_of(css(".recipe[aria-label='{title}'] .stars"))
}

// The pie that's chosen on the menu.
pub fn chosen(tab: BrowserTab) -> Text { tab.name_of(css(".recipe[aria-pressed=true]")) }

pub fn big_button(tab: BrowserTab) -> List<Text> { tab.texts(css("button.large")) }
