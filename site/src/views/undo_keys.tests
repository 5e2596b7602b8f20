// The keys for Undo and Redo, wherever the focus is.
import test_tabs { css, open_tab }
import ../steps { act_on_leg, entries, gap }

with test_tabs

test "the usual keys undo and redo" {
  tab = open_tab("/")
  tab.click("Accept 114 as the bearing of A6 → A7")
  tab.press("ctrl+z")
  expect gap(tab) == "5.22 m"
  tab.press("ctrl+shift+z")
  expect gap(tab) == "0.17 m"

  tab.type("Length, leg 1", "12.5")
  tab.press("ctrl+z")
  expect tab.value("Length, leg 1") == "11.27"
  tab.press("ctrl+y")
  expect tab.value("Length, leg 1") == "12.5"

  tab.type("Tape error", "0.2")
  tab.press("ctrl+z")
  expect tab.value("Length, leg 1") == "12.5"
  tab.press("enter")
  tab.press("ctrl+z")
  expect tab.value("Tape error") == "0.05" and tab.value("Length, leg 1") == "12.5"
}

test "the undo key in a field doesn't put one leg's old reading into another's" {
  tab = open_tab("/")
  tab.press_in("Length, leg 3", "ctrl+a")
  tab.press("backspace")
  expected = entries(tab, 4)
  act_on_leg(tab, 1, "Remove this leg")
  tab.press_in("Length, leg 1", "ctrl+z")
  expect entries(tab, 4) == expected
}

test "the undo key in the import dialog doesn't erase what was typed before a correction" {
  tab = open_tab("/")
  tab.type("Bearing, leg 6", "141.0")
  tab.click("Accept 114.0 as the bearing of A6 → A7")
  tab.click("Import")
  tab.press("ctrl+z")
  tab.click("Cancel")
  expect tab.value("Bearing, leg 6") == "114.0" and tab.texts(css(".entry del")) == ["141.0"]
}

// The ways in which the page itself changes what a field holds.
type Rewrite = remove_a_leg | accept | undo

test "wherever the undo and redo keys are pressed, the notebook is one that it has been before" {
  set_time_limit(120s)
  tab = open_tab("/")
  tab.click("Careful")
  var versions: List<Text?> = [tab.stored(:local, "notebook")]

  // The bearing is cleared, and then typed again.
  tab.press_in("Bearing, leg 6", "ctrl+a")
  for key in ["backspace", "1", "4", "1"][..each(1, 4)] {
    tab.press(key)
    versions.push(tab.stored(:local, "notebook"))
  }

  match Rewrite.all[each(0..3)] {
    :remove_a_leg => act_on_leg(tab, 1, "Remove this leg")
    :accept => if gap(tab) != "" { tab.click("Accept 114 as the bearing of A6 → A7") }
    :undo => tab.click("Undo")
  }

  versions.push(tab.stored(:local, "notebook"))
  field = each("Length, leg 2", "Name of the loop", "Tape error", "Legs")
  if field == "Legs" { tab.click("Import") }
  for key in ["ctrl+z", "ctrl+z", "ctrl+shift+z", "ctrl+y"] {
    tab.press_in(field, key)
    expect versions.has(tab.stored(:local, "notebook"))
  }
}
