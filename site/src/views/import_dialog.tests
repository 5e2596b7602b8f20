import test_tabs { css, open_tab, role }
import ../steps { entries, gap, headline }

with test_tabs

const triangle = "A B 30.0 000 0\nB C 40.0 270 0\nA C 50.0 053 0"

test "pasted legs are judged like any others" {
  tab = open_tab("/")
  tab.click("Import")
  tab.type("Legs", triangle)
  tab.click("Use these legs")
  expect headline(tab) == "Suspect the bearing of B → C" and gap(tab) == "79.93 m"
  expect tab.count(role(:dialog)) == 0
}

test "text that can't be read stays in the dialog, and replaces nothing" {
  tab = open_tab("/")
  tab.type("Length, leg 1", "11.3")
  tab.click("Import")
  expect tab.is_visible("These will replace the readings that you have now.")
  tab.type("Legs", "{triangle}\nC D 4")
  tab.click("Use these legs")
  expect tab.has_text(css("dialog"), "Line 4 isn't a leg.") and tab.value("Legs").ends_with("C D 4")
  tab.click("Cancel")
  expect tab.value("Length, leg 1") == "11.3"
}

test "corrected readings can be downloaded, and opened again" {
  tab = open_tab("/")
  tab.click("Accept 114 as the bearing of A6 → A7")
  corrected = entries(tab, 10)
  tab.click("Download")
  tab.add_file("loop.csv", "text/csv", tab.downloads()[0].body)
  tab.click("New loop")
  tab.click("Import")
  tab.type(css("input[type=file]"), "loop.csv")
  tab.click("Use these legs")
  expect entries(tab, 10) == corrected and gap(tab) == "0.17 m"
}

test "legs that are typed into the dialog outlast a stray Escape" {
  tab = open_tab("/")
  tab.click("Import")
  tab.type("Legs", triangle)
  tab.press("escape")
  tab.click("Import")
  expect tab.value("Legs") == triangle
}
