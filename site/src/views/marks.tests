// Marking the readings that match the notes, through the whole page.
import test_tabs { BrowserTab, css, open_blank_tab, open_tab, role, wait }
import ../steps {
  act_on_leg, detail, download, dropped_zero_legs, entries, gap, headline, import_legs, mark_leg,
  mark_suspect, marks, open_example, square_with, toggle_mark,
}

with test_tabs

test "each reading is marked and unmarked from its leg's menu, as one step each" {
  set_time_limit(120s)
  tab = open_tab("/")
  typed = entries(tab, 10)
  column = each("Length", "Bearing", "Slope")
  toggle_mark(tab, column, 3)
  expect marks(tab, 10) == ["{column}, leg 3"] and entries(tab, 10) == typed
  tab.click("Actions for leg 3")
  expect tab.texts(css("[role=menu] [aria-checked=true]")) == ["{column} matches the notes"]
  tab.press("escape")
  toggle_mark(tab, column, 3)
  expect marks(tab, 10) == []
  tab.click("Undo")
  expect marks(tab, 10) == ["{column}, leg 3"]
  tab.click("Undo")
  expect marks(tab, 10) == [] and tab.is_disabled("Undo")
}

test "a reading is marked and unmarked by the keyboard alone" {
  tab = open_tab("/")
  tab.press_in("Slope, leg 2", "tab")
  for key in ["enter", "b", "enter"] { tab.press(key) }
  expect marks(tab, 10) == ["Bearing, leg 2"]

  // A space that comes straight after a letter is part of the menu's search.
  wait(2s)
  for key in ["space", "down", "space", "escape"] { tab.press(key) }
  expect marks(tab, 10) == ["Slope, leg 2"] and tab.is_focused("Actions for leg 2")
}

test "a reading is marked and unmarked by touch, on a phone" {
  set_time_limit(120s)
  tab = open_blank_tab()
  tab.add_touch_screen()
  tab.visit("/")
  tab.resize(360, 800)
  tab.tap("Actions for leg 2")
  menu = tab.bounding_box(role(:menu))
  expect menu.x >= 0.0 and menu.x + menu.width <= 360.0
  for column in ["Length", "Slope", "Length"] {
    tab.tap(role(:menuitemcheckbox, "{column} matches the notes"))
  }

  expect marks(tab, 10) == ["Slope, leg 2"] and not tab.overflows_horizontally(css(".entry input"))
}

test "a leg's menu passes over its blank readings" {
  tab = open_tab("/")
  tab.type("Bearing, leg 1", " ")
  mark_leg(tab, 1)
  expect marks(tab, 10) == ["Length, leg 1", "Slope, leg 1"]
  tab.click("Actions for leg 1")
  expect tab.is_disabled(role(:menuitemcheckbox, "Bearing matches the notes"))
  expect tab.is_disabled(role(:menuitem, "Mark all three as matching the notes"))
}

test "a mark stays with its reading until that's typed over" {
  tab = open_tab("/")
  import_legs(tab, dropped_zero_legs)
  for leg in [1, 2] { toggle_mark(tab, "Length", leg) }
  act_on_leg(tab, 1, "Insert a leg below")
  expect marks(tab, 5) == ["Length, leg 1", "Length, leg 3"]
  act_on_leg(tab, 2, "Remove this leg")
  tab.type("Length, leg 1", "2.09")
  expect marks(tab, 4) == ["Length, leg 2"]
  expect headline(tab) == "The loop closes" and gap(tab) == "0.09 m"
  tab.click("Undo")
  expect tab.value("Length, leg 1") == "2.9" and marks(tab, 4) == ["Length, leg 1", "Length, leg 2"]
}

test "Accept marks nothing, and a corrected reading that's marked stays crossed out" {
  tab = open_tab("/")
  toggle_mark(tab, "Slope", 6)
  tab.click("Accept 114 as the bearing of A6 → A7")
  expect marks(tab, 10) == ["Slope, leg 6"]
  toggle_mark(tab, "Bearing", 6)
  tab.reload()
  expect marks(tab, 10) == ["Bearing, leg 6", "Slope, leg 6"]
  expect tab.texts(css(".entry del")) == ["141"]
}

test "a leg that's marked in an example isn't suspected, or replaced without asking" {
  tab = open_tab("/")
  expect tab.has_text(css(".suspects"), "A6 → A7")
  mark_leg(tab, 6)
  expect not tab.has_text(css(".suspects"), "A6 → A7") and gap(tab) == "5.22 m"
  open_example(tab, "A wrong sign")
  tab.click("Cancel")
  expect marks(tab, 10) == ["Length, leg 6", "Bearing, leg 6", "Slope, leg 6"]
  tab.click("Undo")
  expect marks(tab, 10) == [] and tab.is_disabled("Undo")
}

type Replacement = new_loop | same_example | imported

test "any other loop asks or warns before it replaces a mark, and starts with none" {
  set_time_limit(120s)
  tab = open_tab("/")
  if each(false, true) { tab.click("Accept 114 as the bearing of A6 → A7") }
  toggle_mark(tab, "Bearing", 6)
  match Replacement.all[each(0..3)] {
    :new_loop => {
      tab.click("New loop")
      tab.click("Replace")
    }
    :same_example => {
      open_example(tab, "Swapped digits")
      tab.click("Replace")
    }
    :imported => {
      tab.click("Import")
      expect tab.is_visible("These will replace the loop that you have now.")
      tab.paste("Legs", entries(tab, 10).chunks(5).map(cells => cells.join(" ")).join("\n"))
      tab.click("Use these legs")
    }
  }

  expect marks(tab, 1) == []
  tab.click("Undo")
  expect marks(tab, 10) == ["Bearing, leg 6"]
}

// All that's said of a loop that closes, and both of its downloads.
fn all_shown_and_downloaded(tab: BrowserTab) -> List<Text> {
  files = ["Download", "Download CSV"].map(button => download(tab, button).text())
  tab.texts(css(".findings")) + files
}

test "marks change nothing about a loop that closes" {
  tab = open_tab("/")
  import_legs(tab, square_with(["A B 10.3 000 0"]))
  expect headline(tab) == "The loop closes" and gap(tab) == "0.30 m"
  unmarked = all_shown_and_downloaded(tab)
  for leg in 1..=4 { mark_leg(tab, leg) }
  expect marks(tab, 4).size == 12 and all_shown_and_downloaded(tab) == unmarked
}

test "two tabs share their marks, and one that slept doesn't mark a reading that it hasn't seen" {
  (first, second) = (open_tab("/"), open_tab("/"))
  toggle_mark(first, "Length", 1)
  toggle_mark(second, "Slope", 1)
  expect marks(first, 10) == ["Length, leg 1", "Slope, leg 1"]
  second.close()

  stored = first.stored(:local, "notebook") else panic("a mark is saved")
  first.store(:local, "notebook", stored.replace("9.17", "9.19"), is_heard: false)
  mark_leg(first, 2)
  expect first.value("Length, leg 2") == "9.19" and marks(first, 10).size == 2
}

test "a suspect's button marks its reading, which is then neither suspected nor tried" {
  tab = open_tab("/")
  import_legs(tab, dropped_zero_legs)
  typed = entries(tab, 4)
  expect detail(tab).contains("Of 25 corrections tried")
  mark_suspect(tab, 1)
  expect headline(tab) == "Suspect the length of B → C"
  expect detail(tab).contains("Of 23 corrections tried") and marks(tab, 4) == ["Length, leg 1"]
  expect tab.is_visible("The length of A → B is marked as matching the notes.")
  expect tab.is_focused(css(".suspects"))

  mark_suspect(tab, 1)
  expect tab.count(css(".suspects li")) == 0 and gap(tab) == "0.85 m" and entries(tab, 4) == typed
  expect tab.texts(css(".suspects .empty")) == [
    "No reversed bearing, wrong sign or swap of digits in an unmarked reading makes this gap any smaller.",
  ]

  tab.click("Undo")
  expect tab.texts(css(".suspects ins")) == ["6.77"]
  tab.click("Redo")
  tab.reload()
  expect marks(tab, 4) == ["Length, leg 1", "Length, leg 2"]
}

test "a double click marks only one suspect's reading" {
  tab = open_tab("/")
  tab.double_click("Matches notes: 303 and not 330 as the bearing of A10 → A1")
  expect marks(tab, 10) == ["Bearing, leg 10"]
}
