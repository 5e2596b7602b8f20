import test_tabs { BrowserTab, css, open_tab }
import ./steps {
  act_on_leg, enter_declination, enter_error, entries, gap, headline, import_legs, marks,
  open_example,
}

with test_tabs

test "a reload keeps the notebook just as it was typed, even half finished" {
  tab = open_tab("/")
  tab.click("Accept 114 as the bearing of A6 → A7")
  tab.type("Name of the loop", "Sump Bypass")
  tab.click("Rough")
  tab.type("Slope, leg 2", "-")
  typed = entries(tab, 10)
  tab.reload()
  expect entries(tab, 10) == typed and tab.texts(css(".entry del")) == ["141"]
  expect tab.value("Name of the loop") == "Sump Bypass" and tab.value("Tape error") == "0.25"
}

test "picking a suspect saves nothing" {
  tab = open_tab("/")
  tab.click(css(".suspects li:nth-child(2) .pick"))
  expect tab.stored_keys(:local) == []
  tab.click("Accept 330 as the bearing of A10 → A1")
  expect tab.stored_keys(:local).size == 1
}

test "two tabs share the notebook, and neither can undo over the other's work" {
  (first, second) = (open_tab("/"), open_tab("/"))
  first.click("Accept 114 as the bearing of A6 → A7")
  expect headline(second) == "The loop closes"
  second.type("Length, leg 1", "11.3")
  expect first.value("Length, leg 1") == "11.3" and first.is_disabled("Undo")
  expect first.value("Bearing, leg 6") == "114"
}

type Attempt = keep_typing | choose_a_kit | enter_a_declination | remove_a_leg | accept | undo

test "a tab that slept through another's typing catches up, and doesn't save over it" {
  set_time_limit(120s)
  tab = open_tab("/")
  tab.type("Length, leg 1", "11.3")
  stored = tab.stored(:local, "notebook") else panic("typing is saved")
  tab.store(:local, "notebook", stored.replace("9.17", "9.19"), is_heard: false)
  var expected = entries(tab, 10)
  expected[7] = "9.19"

  match Attempt.all[each(0..Attempt.all.size)] {
    :keep_typing => tab.press_in("Length, leg 1", "1")
    :choose_a_kit => tab.click("Rough")
    :enter_a_declination => enter_declination(tab, "5")
    :remove_a_leg => act_on_leg(tab, 2, "Remove this leg")
    :accept => tab.click("Accept 114 as the bearing of A6 → A7")
    :undo => tab.click("Undo")
  }

  expect entries(tab, 10) == expected and tab.is_disabled("Undo")
  expect tab.screen().contains("Another tab had changed this loop")
  expect tab.value("Declination") == "0"
  tab.click("Rough")
  tab.reload()
  expect entries(tab, 10) == expected and tab.value("Tape error") == "0.25"
}

test "a tab that slept while the last leg was removed catches up at Add a leg" {
  tab = open_tab("/")
  tab.store(:local, "notebook", `{"rows":[]}`, is_heard: false)
  tab.click("Add a leg")
  expect tab.count(css(".entry")) == 0
  tab.click("Add a leg")
  expect entries(tab, 1) == ["1", "2", "", "", ""]
}

test "an import that a tab slept through can be tried again" {
  tab = open_tab("/")
  tab.store(:local, "notebook", `{"rows":[]}`, is_heard: false)
  import_legs(tab, ["A B 30 000 0"])
  expect tab.count(css("dialog")) == 1 and tab.value("Legs") == "A B 30 000 0"
  tab.click("Use these legs")
  expect entries(tab, 1) == ["A", "B", "30", "000", "0"]
}

test "a tab that slept through a change of unit doesn't import meters as feet" {
  tab = open_tab("/")
  tab.store(:local, "notebook", `{"unit":"feet"}`, is_heard: false)
  import_legs(tab, ["from,to,length (m),bearing,slope", "A,B,30,000,0"])
  tab.click("Use these legs")
  expect tab.has_text(css("dialog"), "Choose meters first") and tab.count(css(".entry")) == 0
}

test "a leg that wasn't inserted doesn't take the focus into another's field" {
  tab = open_tab("/")
  tab.click("Careful")
  stored = tab.stored(:local, "notebook") else panic("a choice is saved")
  tab.store(:local, "notebook", stored.replace("9.17", "9.19"), is_heard: false)
  act_on_leg(tab, 2, "Insert a leg below")
  expect tab.value("To, leg 3") == "A4" and not tab.is_focused("To, leg 3")
}

test "the page asks before it replaces typed readings, but not an example's" {
  tab = open_tab("/")
  tab.click("Accept 114 as the bearing of A6 → A7")
  open_example(tab, "A wrong sign")
  tab.type("Length, leg 1", "10.4")
  tab.click("New loop")
  tab.click("Cancel")
  expect tab.value("Length, leg 1") == "10.4"
  tab.click("New loop")
  tab.click("Replace")
  expect entries(tab, 1) == ["1", "2", "", "", ""] and tab.is_focused("Length, leg 1")
  tab.click("Undo")
  expect tab.value("Length, leg 1") == "10.4"
}

test "even a single typed reading isn't replaced by an example without asking" {
  tab = open_tab("/")
  tab.click("New loop")
  field = "{each("Length", "Bearing", "Slope")}, leg 1"
  tab.type(field, "12")
  open_example(tab, "A wrong sign")
  tab.click("Cancel")
  expect tab.value(field) == "12" and tab.count(css(".entry")) == 5
}

test "an example doesn't replace the surveyor's errors without asking" {
  tab = open_tab("/")
  enter_error(tab, "Compass", "3")
  open_example(tab, "A wrong sign")
  expect tab.count(css("dialog")) == 1
  tab.click("Cancel")
  expect tab.value("Compass error") == "3"
}

test "whatever has been entered, another loop either keeps it or asks first" {
  set_time_limit(120s)
  tab = open_tab("/")
  tab.click("New loop")
  (field, text) = each(
    ("Name of the loop", "Sump"),
    ("Unit of length", "feet"),
    ("From, leg 1", "Gate"),
    ("Slope, leg 1", "5"),
    ("Station error", "0.2"),
    ("Declination", "5"),
  )
  tab.type(field, text)
  tab.focus("Length, leg 1")
  if each(false, true) { tab.click("New loop") } else { open_example(tab, "A wrong sign") }
  if tab.count(css("dialog")) == 1 { tab.click("Cancel") }
  expect tab.value(field) == text
}

// With other errors than the surveyor's, a loop that's within theirs could be accused.
test "a new or imported loop keeps the unit and the errors" {
  tab = open_tab("/")
  tab.type("Unit of length", "feet")
  tab.click("Rough")
  if each(false, true) { tab.click("New loop") } else { import_legs(tab, ["1 2 30 000 0"]) }
  expect tab.count(css(".entry")) == 5
  expect tab.value("Unit of length") == "feet" and tab.value("Tape error") == "0.82"
}

test "the page goes on working if nothing can be saved" {
  tab = open_tab("/")
  tab.set_storage_full(true)
  tab.click("Accept 114 as the bearing of A6 → A7")
  expect gap(tab) == "0.17 m"
}

test "what couldn't be saved isn't lost at the next edit" {
  tab = open_tab("/")
  if each(false, true) { tab.type("Length, leg 1", "11.3") }
  tab.set_storage_full(true)
  tab.type("Length, leg 2", "9.1700")
  tab.type("Length, leg 3", "11.1500")
  expect tab.value("Length, leg 2") == "9.1700" and tab.value("Length, leg 3") == "11.1500"
}

// Expects just these fields, with the first example's slip crossed out beside its correction.
fn expect_corrected_sheet(tab: BrowserTab, expected: [Text]) {
  expect tab.count(css(".entry")) == expected.size and entries(tab, expected.size / 5) == expected
  expect tab.texts(css(".entry del")) == ["141"]
}

test "no other edit touches a reading, whether it's oddly typed or has been corrected" {
  set_time_limit(120s)
  tab = open_tab("/")
  tab.type("Length, leg 2", " 9,170")
  tab.click("Accept 114 as the bearing of A6 → A7")
  var expected = entries(tab, 10)
  expect expected[7] == " 9,170" and expected[28] == "114"

  tab.type("Name of the loop", "Sump Bypass")
  tab.click("Rough")
  enter_error(tab, "Tape", "0.1")
  tab.type("Unit of length", "feet")
  enter_declination(tab, "-12,2")
  tab.click("Download")
  tab.click("Download CSV")
  expect_corrected_sheet(tab, expected)

  tab.type("Slope, leg 6", "+9")
  tab.type("To, leg 6", "a7")
  (expected[29], expected[26]) = ("+9", "a7")
  expect_corrected_sheet(tab, expected)

  tab.click("Add a leg")
  expected += ["A1", "A11", "", "", ""]
  expect_corrected_sheet(tab, expected)

  act_on_leg(tab, 2, "Insert a leg below")
  expected = expected[..10] + ["A3", "", "", "", ""] + expected[10..]
  expect_corrected_sheet(tab, expected)

  act_on_leg(tab, 4, "Remove this leg")
  expected.remove_range(15, 20)
  expect_corrected_sheet(tab, expected)
}

test "typing is a step of its own, even if its first key changes nothing" {
  tab = open_tab("/")
  tab.type("Length, leg 1", "5")
  tab.type("Length, leg 2", "7")
  tab.click("Undo")
  for text in ["5", "55"] { tab.type("Length, leg 1", text) }

  // A Redo here would put back a notebook that doesn't have the 55.
  expect tab.is_disabled("Redo")
  tab.click("Undo")
  expect tab.value("Length, leg 1") == "5"
}

const unreadable_notice = "The saved loop couldn't be read, so this is an example."

test "a saved loop that can't be read is reported, until the next change" {
  tab = open_tab("/")
  expect not tab.is_visible(unreadable_notice)
  tab.store(:local, "notebook", "broken")
  tab.reload()
  expect tab.value("Name of the loop") == "Cascade Round Trip" and gap(tab) == "5.22 m"
  expect tab.is_visible(unreadable_notice)
  tab.type("Name of the loop", "Sump")
  expect not tab.is_visible(unreadable_notice)
}

// As the page saved it before it converted each error on its own. Tape and Station are 0.05 ft.
const earlier_save = `{"title":"Sump","unit":"feet","errors":{"tape":50,"compass":500,"clino":500,"station":50},"rows":[`
  + `{"from":"A","to":"B","length":{"text":"2.9"},"bearing":{"text":"072"},"slope":{"text":"2"}},`
  + `{"from":"B","to":"C","length":{"text":"6.77","was":"7.67"},"bearing":{"text":"082"},"slope":{"text":"-10"}},`
  + `{"from":"C","to":"D","length":{"text":"4.71"},"bearing":{"text":"172"},"slope":{"text":"4"}},`
  + `{"from":"D","to":"A","length":{"text":"10.51"},"bearing":{"text":"286"},"slope":{"text":"5"}}]}`

test "a loop that an earlier version saved opens as it was, with no notice" {
  tab = open_tab("/")
  tab.store(:local, "notebook", earlier_save)
  tab.reload()
  expect entries(tab, 4).join(" ")
    == "A B 2.9 072 2 B C 6.77 082 -10 C D 4.71 172 4 D A 10.51 286 5"
  expect tab.texts(css(".entry del")) == ["7.67"] and tab.value("Name of the loop") == "Sump"
  expect gap(tab) == "0.19 ft" and tab.value("Tape error") == "0.05" and marks(tab, 4) == []
  expect tab.value("Declination") == "0"
  expect not tab.is_visible(unreadable_notice) and tab.stored(:local, "notebook") == earlier_save
}

test "however a saved loop is damaged, the page says so once an example takes its place" {
  set_time_limit(120s)
  tab = open_tab("/")
  damaged = each(
    Text(""),
    Text(earlier_save[..100]),
    earlier_save.replace("feet", "fathoms"),
    earlier_save.replace("500", "-500"),
    earlier_save.replace(`"rows"`, `"declination":180001,"rows"`),
  )
  tab.store(:local, "notebook", earlier_save)
  tab.store(:local, "notebook", damaged)

  // A tab that's open keeps the loop that it has, which isn't an example.
  expect not tab.is_visible(unreadable_notice) and gap(tab) == "0.19 ft"
  tab.reload()
  expect tab.is_visible(unreadable_notice) and gap(tab) == "5.22 m"
}

test "the notice outlasts all that changes nothing, and so does the text that couldn't be read" {
  set_time_limit(120s)
  tab = open_tab("/")
  tab.store(:local, "notebook", "broken")
  tab.reload()
  tab.click(css(".suspects li:nth-child(2) .pick"))
  tab.click("Careful")
  tab.press("ctrl+z")
  tab.click("Download")
  open_example(tab, "Swapped digits")
  expect tab.is_visible(unreadable_notice) and tab.stored(:local, "notebook") == "broken"
  tab.reload()
  expect tab.is_visible(unreadable_notice)
}

test "any change ends the notice for good, even one that can't be saved" {
  set_time_limit(120s)
  tab = open_tab("/")
  tab.store(:local, "notebook", "broken")
  tab.reload()
  tab.set_storage_full(each(false, true))
  expect tab.is_visible(unreadable_notice)
  tab.click(each("Rough", "New loop", "Accept 114 as the bearing of A6 → A7"))
  expect not tab.is_visible(unreadable_notice)
  tab.click("Undo")
  expect not tab.is_visible(unreadable_notice) and gap(tab) == "5.22 m"
}
