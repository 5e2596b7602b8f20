import test_tabs { BrowserTab, css, open_tab }
import ../rules/examples { Example }
import ../steps { enter_declination, import_legs, open_example }

with test_tabs

const refusal = "The declination has to be a number from -180 to 180, with up to three decimals, so it wasn't changed."

fn refusals(tab: BrowserTab) -> List<Text> { tab.texts(css(".declination [role=alert]")) }

test "a declination counts once Enter is pressed or its field is left" {
  tab = open_tab("/")
  expect tab.value("Declination") == "0"
  expect tab.has_text(css(".declination"), "East is plus and west is minus.")
  tab.type("Declination", "-12,20")
  expect tab.stored_keys(:local) == []
  tab.press(each("enter", "tab"))
  expect tab.value("Declination") == "-12.2"
  tab.reload()
  expect tab.value("Declination") == "-12.2"
}

test "an entry that isn't a declination is refused, with the limits, until one is entered" {
  tab = open_tab("/")
  enter_declination(tab, "0.001")
  for text in ["180.001", "2 W", "1.2345"] {
    enter_declination(tab, text)
    expect refusals(tab) == [refusal] and tab.value("Declination") == "0.001"
  }

  enter_declination(tab, "+0,001")
  expect refusals(tab) == [] and tab.value("Declination") == "0.001"
}

test "a refusal goes when the declination is changed in another way" {
  tab = open_tab("/")
  enter_declination(tab, "5")
  enter_declination(tab, "5 E")
  expect refusals(tab) == [refusal]
  tab.click("Undo")
  expect refusals(tab) == [] and tab.value("Declination") == "0"
}

test "each change is one step, and an entry that changes nothing is none" {
  tab = open_tab("/")
  for text in ["5", "5.0", "west", "-7", ""] { enter_declination(tab, text) }
  for shown in ["0", "-7", "5"] {
    expect tab.value("Declination") == shown
    tab.click("Undo")
  }

  expect tab.value("Declination") == "0" and tab.is_disabled("Undo")
  tab.click("Redo")
  expect tab.value("Declination") == "5"
}

test "the undo key takes back an entered declination, and nothing else while one is being typed" {
  tab = open_tab("/")
  tab.type("Length, leg 1", "12.5")
  tab.type("Declination", "5")
  tab.press("ctrl+z")
  expect tab.value("Length, leg 1") == "12.5"
  tab.press("enter")
  tab.press("ctrl+z")
  expect tab.value("Declination") == "0" and tab.value("Length, leg 1") == "12.5"
}

test "two tabs share the declination" {
  (first, second) = (open_tab("/"), open_tab("/"))
  enter_declination(first, "5")
  expect second.value("Declination") == "5"
  enter_declination(second, "-7")
  expect first.value("Declination") == "-7" and first.is_disabled("Undo")
}

test "an example asks before it replaces a declination, and a unit, errors or new loop keep it" {
  tab = open_tab("/")
  open_example(tab, "A clean survey")
  enter_declination(tab, "5")
  open_example(tab, "A clean survey")
  expect tab.has_text(css("dialog"), "one loop at a time, and this one has a declination of 0.")
  tab.click("Cancel")
  expect tab.value("Declination") == "5"
  open_example(tab, "A clean survey")
  tab.click("Replace")
  expect tab.value("Declination") == "0"

  enter_declination(tab, "5")
  tab.type("Unit of length", "feet")
  tab.click("Rough")
  tab.click("New loop")
  expect tab.value("Declination") == "5" and tab.count(css(".entry")) == 5
}

test "an example's question names all that it would change" {
  tab = open_tab("/")
  tab.click("Rough")
  (declination, ending) = each(("0", "."), ("5", ", and a declination of 0."))
  enter_declination(tab, declination)
  open_example(tab, "A wrong sign")
  expect tab.has_text(css("dialog"), "this one has its own unit and usual errors{ending}")
}

test "every example has a declination of 0" {
  expect Example.all.all(example => example.notebook().declination == 0)
}

test "an import keeps the declination" {
  tab = open_tab("/")
  enter_declination(tab, "20")
  import_legs(tab, ["A B 10 350 30"])
  expect tab.value("Declination") == "20" and tab.value("Bearing, leg 1") == "350"
}
