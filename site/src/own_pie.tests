// Weaves a baker's own design, from the menu to its stars.
import test_tabs { BrowserTab, css, open_tab }

import ./baker { crossing, keep, listed, on_board, reopen, save_as }
import ./charts { heart, mirrored_heart }
import ./player {
  award, big_button, drawn_row, open_menu, practice_switch, shelved, stars_not_kept, tally,
  weave_and_bake,
}

with test_tabs

const beats = [760, 720, 680, 640, 600]
const flawless = ".oooooo .oooooo .ooooo. ..ooo.. ...o..."

fn start_heart() -> BrowserTab {
  tab = open_menu()
  keep(tab, "Heart", heart)
  tab.click("Start weaving")
  tab
}

test "a design's first two strips are laid, and all of it is shown beside the table" {
  tab = open_menu()
  keep(tab, "Heart", heart)
  picture = tab.attribute(css("[aria-label=Heart] .over"), "d")
  tab.click("Start weaving")
  expect [1, 2].map(row => drawn_row(tab, row, 7)) == ["o......", ".oo.oo."]
  expect tally(tab) == ["3 of 7", "0 of 0"] and tab.texts(css("h2")) == ["Heart"]
  expect picture is not none and tab.attribute(css(".lesson .over"), "d") == picture
}

test "a design that's shifted round its edge wins three stars, and there's no Next" {
  set_time_limit(120s)
  tab = start_heart()
  weave_and_bake(tab, "oo.oooo oo.oooo o..oooo ....ooo .....o.", beats)
  expect tally(tab) == ["35 of 35", "14 of 14"] and award(tab) == "3 of 3 stars"
  expect tab.has_text(css(".outcome"), "Your pattern sits 2 strips to the right")
  expect big_button(tab) == ["Bake it again"]
  expect tab.count(css("button", text: "Bake it again")) == 1
  expect tab.count(css(".dish.fruit-peach")) == 1
    and not tab.has_text(css(".outcome"), stars_not_kept)
}

test "a design that slips loses two marks" {
  set_time_limit(120s)
  tab = start_heart()
  weave_and_bake(tab, ".oooooo .oooooo ..ooooo ...ooo. ....o..", beats)
  expect tally(tab) == ["33 of 35", "14 of 14"] and award(tab) == "2 of 3 stars"
  expect tab.has_text(css(".outcome"), "slipped sideways at strip 5")
}

test "a design that's shifted so that it comes apart wins nothing" {
  set_time_limit(120s)
  tab = start_heart()
  weave_and_bake(tab, "oooooo. oooooo. ooooo.. .ooo... ..o....", beats)
  expect tally(tab) == ["35 of 35", "11 of 14"] and award(tab) == "0 of 3 stars"
  expect tab.texts(css(".remark")) == [
    "Strips 3, 4 and G weren't woven into the rest, so they dropped away.",
    "Your pattern sits 1 strip to the left of its start, and it's judged from there.",
  ]
}

test "practice dots a design's overs, and its stars aren't kept" {
  set_time_limit(120s)
  tab = open_menu()
  keep(tab, "Heart", heart)
  tab.click(practice_switch)
  tab.click("Start weaving")
  expect tab.count(css(".dot")) == 6 and tab.count(css(".dot[data-crossing=A3]")) == 0
  weave_and_bake(tab, flawless, [1140, 1080, 1020, 960, 900])
  expect award(tab) == "3 of 3 stars" and tab.is_visible("Try it at full speed")
  tab.click("Menu")
  expect shelved(tab, "Heart") == "0 of 3 stars"
}

test "a design's best stars outlast a worse bake and a reload" {
  set_time_limit(120s)
  tab = open_menu()
  keep(tab, "Little", "oo.oo .o.o. o.o.o .o.o. oo.oo")
  tab.click("Start weaving")
  weave_and_bake(tab, "o.o.o .o.o. oo.o.", beats)
  expect tally(tab)[0] == "14 of 15" and award(tab) == "2 of 3 stars"
  tab.click("Bake it again")
  weave_and_bake(tab, "o.o.o ..o.o ooo.o", beats)
  expect tally(tab)[0] == "13 of 15" and award(tab) == "1 of 3 stars"
  expect tab.has_text(css(".outcome"), "slipped sideways at strip 4")
  expect not tab.has_text(css(".outcome"), stars_not_kept)
  tab.reload()
  expect shelved(tab, "Little") == "2 of 3 stars"
}

test "stars outlast a new name and a turn that's turned back, but not other crossings" {
  set_time_limit(120s)
  tab = start_heart()
  tab.store(:local, "over-and-under-pie", `{"best":{"cherry":2}}`)
  weave_and_bake(tab, flawless, beats)
  tab.click("Menu")
  reopen(tab, "Heart")
  expect save_as(tab, "Valentine") == "Saved."
  tab.reload()
  expect shelved(tab, "Valentine") == "3 of 3 stars"
  for (turns, expected) in [(2, "3 of 3 stars"), (1, "0 of 3 stars"), (1, "0 of 3 stars")] {
    reopen(tab, "Valentine")
    for _ in 0..turns { tab.click(crossing("G7")) }
    tab.click("Save")
    tab.click("Menu")
    expect shelved(tab, "Valentine") == expected
  }

  expect tab.stored(:local, "over-and-under-pie") == `{"best":{"cherry":2}}`
  expect shelved(tab, "Cherry Checker") == "2 of 3 stars"
}

test "stars outlast a mirroring that's undone, but not one that's saved" {
  set_time_limit(120s)
  tab = start_heart()
  weave_and_bake(tab, flawless, beats)
  tab.click("Menu")
  reopen(tab, "Heart")
  tab.click("Mirror")
  expect on_board(tab) == mirrored_heart and tab.is_visible("It holds together")
  tab.click("Undo")
  expect on_board(tab) == heart and not tab.is_checked("Mirror")
  tab.click("Save")
  tab.click("Menu")
  expect shelved(tab, "Heart") == "3 of 3 stars"

  reopen(tab, "Heart")
  tab.click("Mirror")
  tab.click("Save")
  tab.click("Menu")
  expect shelved(tab, "Heart") == "0 of 3 stars"
  tab.click("Make it for real")
  expect tab.texts(css("dialog li"))[..3]
    == ["Fold back B, C, D, E and F", "Fold back A, D and G", "Fold back A and G"]
  tab.click("Close")
  reopen(tab, "Heart")
  expect on_board(tab) == mirrored_heart and not tab.is_checked("Mirror")
}

test "a new design has no stars, though it has a deleted one's name and crossings" {
  set_time_limit(120s)
  tab = start_heart()
  weave_and_bake(tab, flawless, beats)
  tab.click("Menu")
  expect shelved(tab, "Heart") == "3 of 3 stars"
  tab.click("Delete")
  tab.click("Delete it")
  keep(tab, "Heart", heart)
  expect shelved(tab, "Heart") == "0 of 3 stars"
}

test "a design's verdict opens as a new design, and leaves the first with its stars" {
  set_time_limit(120s)
  tab = start_heart()
  weave_and_bake(tab, flawless, beats)
  tab.click("Open on the board")
  expect on_board(tab) == heart and tab.value("Name") == "" and save_as(tab, "Twin") == "Saved."
  tab.click("Menu")
  expect listed(tab) == ["Heart", "Twin"]
  expect shelved(tab, "Heart") == "3 of 3 stars" and shelved(tab, "Twin") == "0 of 3 stars"
}

type Meddling = rename | change | replace

test "a design that another tab meddles with meanwhile gets stars only if it's still the same" {
  set_time_limit(120s)
  meddling = each(Meddling.all)
  tab = start_heart()
  other = open_tab("/")
  if meddling == :replace {
    other.click("Heart")
    other.click("Delete")
    other.click("Delete it")
    keep(other, "Love", heart)
  } else {
    reopen(other, "Heart")
    if meddling == :change { other.click(crossing("G7")) }
    expect save_as(other, "Love") == "Saved."
  }

  weave_and_bake(tab, flawless, beats)
  expect award(tab) == "3 of 3 stars"
  expect tab.has_text(css(".outcome"), stars_not_kept) == (meddling != :rename)
  tab.click("Menu")
  expect listed(tab) == ["Love"]
  expect shelved(tab, "Love") == if meddling == :rename { "3 of 3 stars" } else { "0 of 3 stars" }
}

test "a design's pie is still served if its stars can't be stored, and the verdict says so" {
  set_time_limit(120s)
  tab = start_heart()
  tab.set_storage_full(true)
  weave_and_bake(tab, flawless, beats)
  expect award(tab) == "3 of 3 stars" and tab.has_text(css(".outcome"), stars_not_kept)
}
