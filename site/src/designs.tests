import test_tabs { css, open_blank_tab, open_tab }

import ./baker {
  crossing, discard_question, draw, keep, listed, long_name, no_name, no_room, not_stored, on_board,
  open_board, reopen, save_as, taken_name,
}
import ./charts { flawless_cherry, heart, loose_heart }
import ./player { bake_cherry, chosen, drawn_row, open_menu, shelved }

with test_tabs

const small = "o.o.o .o.o. o.o.o .o.o. o.o.."

test "designs are listed after the classics, oldest first, with picture, size and stars" {
  tab = open_menu()
  keep(tab, "Zigzag", small)
  keep(tab, " A loose heart ", loose_heart)
  expect chosen(tab) == "A loose heart"
  tab.reload()
  expect listed(tab) == ["Zigzag", "A loose heart"]
  expect tab.texts(css("[aria-label=Zigzag] small")) == ["5 × 5"]
  expect shelved(tab, "Zigzag") == "0 of 3 stars"
  light = tab.attribute(css("[aria-label='A loose heart'] .over"), "d") else ""
  expect light.starts_with("M9 11h12v8h-12zM19 11h12v8h-12zM39 11h12v8h-12z")
  tab.click("Zigzag")
  expect tab.count(css(".dish.fruit-peach")) == 1 and drawn_row(tab, 5, 5) == "o.o.."
}

test "a design can be reopened, changed and renamed, and keeps its place" {
  tab = open_menu()
  keep(tab, "Heart", loose_heart)
  keep(tab, "Small", small)
  reopen(tab, "Heart")
  expect on_board(tab) == loose_heart and tab.value("Name") == "Heart" and tab.is_disabled("Undo")
  tab.click("Make it hold")
  expect not tab.is_visible("Saved.")
  expect save_as(tab, "Be mine") == "Saved."
  tab.reload()
  expect listed(tab) == ["Be mine", "Small"]
  reopen(tab, "Be mine")
  expect on_board(tab) == heart
}

test "saving twice keeps one design, and Undo still goes back past a save" {
  tab = open_board()
  tab.click(crossing("A1"))
  expect save_as(tab, "One") == "Saved."
  tab.click("Undo")
  expect tab.name_of(crossing("A1")) == "A1, over" and save_as(tab, "Two") == "Saved."
  tab.click("Menu")
  expect listed(tab) == ["Two"]
}

test "a name that's refused is told why, and the board is left alone" {
  tab = open_menu()
  keep(tab, "Heart", heart)
  tab.click("Design your own")
  draw(tab, small)
  expect save_as(tab, " heart ") == taken_name
  expect save_as(tab, "Cherry Checker") == taken_name
  expect save_as(tab, "   ") == no_name
  expect save_as(tab, "x".repeat(25)) == long_name
  expect on_board(tab) == small and tab.value("Name") == "x".repeat(25)
  expect listed(open_tab("/")) == ["Heart"]
  expect save_as(tab, "x".repeat(24)) == "Saved."
}

test "a thirteenth design stays on the board, and any of the twelve can still be changed" {
  set_time_limit(120s)
  tab = open_menu()
  for i in 1..=12 { keep(tab, "Pie {i}", small) }
  reopen(tab, "Pie 4")
  tab.click(crossing("C3"))
  expect save_as(tab, "Pie 4") == "Saved."
  tab.click("Menu")
  tab.click("Design your own")
  draw(tab, heart)
  expect save_as(tab, "Heart") == no_room
  expect on_board(tab) == heart and listed(open_tab("/")).size == 12
}

test "a save that fails says so, and can be tried again" {
  tab = open_board()
  draw(tab, heart)
  tab.set_storage_full(true)
  expect save_as(tab, "Heart") == not_stored and on_board(tab) == heart
  tab.set_storage_full(false)
  expect save_as(tab, "Heart") == "Saved."
  tab.reload()
  expect listed(tab) == ["Heart"]
}

test "a save that fails leaves the stored design as it was" {
  tab = open_menu()
  keep(tab, "Heart", heart)
  reopen(tab, "Heart")
  tab.set_storage_full(true)
  expect save_as(tab, "Valentine") == not_stored
  tab.click("Menu")
  tab.click("Discard")
  expect listed(tab) == ["Heart"]
}

test "a save that failed doesn't stop later ones, once another tab has saved" {
  tab = open_board()
  tab.set_storage_full(true)
  expect save_as(tab, "Mine") == not_stored
  tab.set_storage_full(false)
  keep(open_tab("/"), "Theirs", small)
  expect save_as(tab, "Mine") == "Saved."
  expect listed(open_tab("/")) == ["Theirs", "Mine"]
}

test "two tabs that design at once keep both designs, under different names" {
  (one, other) = (open_board(), open_tab("/"))
  other.click("Design your own")
  draw(one, heart)
  draw(other, small)
  expect save_as(one, "Heart") == "Saved."
  expect save_as(other, "HEART") == taken_name
  expect save_as(other, "Small") == "Saved."
  one.click("Menu")
  expect listed(one) == ["Heart", "Small"]
}

test "Menu asks before it discards a changed crossing, size or name" {
  tab = open_menu()
  keep(tab, "Heart", heart)
  reopen(tab, "Heart")
  match each(0..3) {
    0 => tab.click(crossing("G7"))
    1 => tab.type("Size", "9 × 9")
    else => tab.type("Name", "Valentine")
  }

  changed = (on_board(tab), tab.value("Name"))
  tab.click("Menu")
  expect tab.is_visible(discard_question)
  tab.click("Keep designing")
  expect (on_board(tab), tab.value("Name")) == changed
  tab.click("Menu")
  tab.click("Discard")
  reopen(tab, "Heart")
  expect on_board(tab) == heart
}

test "Menu doesn't ask if there's nothing to lose" {
  tab = open_board()
  tab.click(crossing("G7"))
  tab.click("Menu")
  tab.press("escape")
  tab.click("Undo")
  tab.click("Menu")
  expect not tab.is_visible(discard_question) and listed(tab).is_empty()
}

test "a woven lattice is unsaved until it's saved on the board" {
  tab = bake_cherry(flawless_cherry)
  tab.click("Open on the board")
  tab.click("Menu")
  expect tab.is_visible(discard_question)
  tab.click("Discard")
  expect listed(tab).is_empty()
}

test "a design is deleted only after a yes, and the others stay" {
  tab = open_menu()
  expect not tab.is_visible("Delete")
  keep(tab, "Small", small)
  keep(tab, "Heart", heart)
  tab.click("Delete")
  expect tab.is_visible("Delete Heart?")
  tab.click("Keep it")
  expect listed(tab) == ["Small", "Heart"]
  tab.click("Delete")
  tab.click("Delete it")
  expect chosen(tab) == "Cherry Checker"
  tab.reload()
  expect listed(tab) == ["Small"]
}

test "a deletion that can't be stored says so, and the design stays" {
  tab = open_menu()
  keep(tab, "Heart", heart)
  tab.set_storage_full(true)
  tab.click("Delete")
  tab.click("Delete it")
  expect tab.is_visible("Not deleted. The browser wouldn't store the change.")
  expect listed(tab) == ["Heart"]
}

test "a design that another tab deletes is unsaved on the board, and can be saved again" {
  tab = open_menu()
  keep(tab, "Heart", heart)
  reopen(tab, "Heart")
  other = open_tab("/")
  other.click("Heart")
  other.click("Delete")
  other.click("Delete it")
  keep(other, "Small", small)
  tab.click("Menu")
  tab.click("Keep designing")
  expect save_as(tab, "Heart") == "Saved." and listed(other) == ["Small", "Heart"]
}

test "a yes to deleting a design that another tab has just deleted takes no other" {
  tab = open_menu()
  keep(tab, "Small", small)
  keep(tab, "Heart", heart)
  tab.click("Delete")
  other = open_tab("/")
  other.click("Heart")
  other.click("Delete")
  other.click("Delete it")
  tab.click("Delete it")
  expect listed(tab) == ["Small"]
}

test "stored designs that are damaged are set aside by the next save, and the old stars still open" {
  damaged = `{"designs":{"a":{"name":"Torn","lattice":{"width":7,"passes":["over"]},"stars":3}}}`
  tab = open_blank_tab()
  tab.store(:local, "over-and-under-pie", `{"best":{"cherry":3,"blackberry":1}}`)
  tab.store(:local, "over-and-under-pie-designs", damaged)
  tab.visit("/")
  expect listed(tab).is_empty()
  keep(tab, "Heart", heart)
  expect tab.stored(:local, "over-and-under-pie-designs.unread") == damaged
  expect shelved(tab, "Cherry Checker") == "3 of 3 stars"
  expect shelved(tab, "Blackberry Diamond") == "1 of 3 stars"
}

test "a name can have spaces typed into it, and Enter saves it" {
  tab = open_board()
  tab.type("Name", "My own pie")
  tab.press("enter")
  tab.click("Menu")
  expect listed(tab) == ["My own pie"]
}

test "nothing that a person does at random breaks the board, or a menu that has designs" {
  set_time_limit(120s)
  tab = open_menu()
  keep(tab, "Small", small)
  keep(tab, "Heart", loose_heart)
  if each(true, false) { reopen(tab, "Heart") }
  tab.run_random_steps(60)
}
