import test_tabs { css, open_tab, role }
import ../steps { entries, gap, headline }

with test_tabs

const triangle = "A B 30.0 000 0\nB C 40.0 270 0\nA C 50.0 053 0"

test "pasted legs are judged like any others" {
  tab = open_tab("/")
  tab.click("Import")
  tab.type("Legs", triangle)
  tab.click("Use these legs")
  expect headline(tab) == "Suspect the bearing of B → C" and gap(tab) == "79.93 m"
  expect tab.count(role(:dialog)) == 0
}

test "text that can't be read stays in the dialog, and replaces nothing" {
  tab = open_tab("/")
  tab.type("Length, leg 1", "11.3")
  tab.click("Import")
  expect tab.is_visible("These will replace the loop that you have now.")
  tab.type("Legs", "{triangle}\nC D 4")
  tab.click("Use these legs")
  expect tab.has_text(css("dialog"), "Line 4 isn't a leg.") and tab.value("Legs").ends_with("C D 4")
  tab.click("Cancel")
  expect tab.value("Length, leg 1") == "11.3"
}

test "corrected readings can be downloaded, and opened again" {
  tab = open_tab("/")
  tab.click("Accept 114 as the bearing of A6 → A7")
  corrected = entries(tab, 10)
  tab.click("Download")
  tab.add_file("loop.csv", "text/csv", tab.downloads()[0].body)
  tab.click("New loop")
  tab.click("Import")
  tab.type(css("input[type=file]"), "loop.csv")
  tab.click("Use these legs")
  expect entries(tab, 10) == corrected and gap(tab) == "0.17 m"
}

test "legs that are typed into the dialog outlast a stray Escape" {
  tab = open_tab("/")
  tab.click("Import")
  tab.type("Legs", triangle)
  tab.press("escape")
  tab.click("Import")
  expect tab.value("Legs") == triangle
}

type Exit = escape | click_outside | cancel | use_the_legs

test "however the dialog is left, its legs are either in the notebook or still in the dialog" {
  tab = open_tab("/")
  tab.click("Import")
  tab.paste("Legs", triangle)
  exit = Exit.all[each(0..4)]
  match exit {
    :escape => tab.press("escape")
    :click_outside => {
      tab.point_at(css("dialog"), -20.0, -20.0)
      tab.pointer_down()
      tab.pointer_up()
    }
    :cancel => tab.click("Cancel")
    :use_the_legs => tab.click("Use these legs")
  }

  expect tab.count(role(:dialog)) == 0
  expect tab.value("From, leg 1") == if exit == :use_the_legs { "A" } else { "A1" }
  tab.click("Import")
  expect tab.value("Legs") == if exit == :use_the_legs { "" } else { triangle }
}
