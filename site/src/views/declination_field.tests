import test_tabs { BrowserTab, css, open_tab }
import ../rules/examples { Example }
import ../steps {
  download, enter_declination, headline, import_legs, open_example, square, square_with,
}

with test_tabs

const refusal = "The declination has to be a number from -180 to 180, with up to three decimals, so it wasn't changed."

fn refusals(tab: BrowserTab) -> List<Text> { tab.texts(css(".declination [role=alert]")) }

test "a declination counts once Enter is pressed or its field is left" {
  tab = open_tab("/")
  expect tab.value("Declination") == "0"
  expect tab.has_text(css(".declination"), "East is plus and west is minus.")
  tab.type("Declination", "-12,20")
  expect tab.stored_keys(:local) == []
  tab.press(each("enter", "tab"))
  expect tab.value("Declination") == "-12.2"
  tab.reload()
  expect tab.value("Declination") == "-12.2"
}

test "an entry that isn't a declination is refused, with the limits, until one is entered" {
  tab = open_tab("/")
  enter_declination(tab, "0.001")
  for text in ["180.001", "2 W", "1.2345"] {
    enter_declination(tab, text)
    expect refusals(tab) == [refusal] and tab.value("Declination") == "0.001"
  }

  enter_declination(tab, "+0,001")
  expect refusals(tab) == [] and tab.value("Declination") == "0.001"
}

test "a refusal goes when the declination is changed in another way" {
  tab = open_tab("/")
  enter_declination(tab, "5")
  enter_declination(tab, "5 E")
  expect refusals(tab) == [refusal]
  tab.click("Undo")
  expect refusals(tab) == [] and tab.value("Declination") == "0"
}

test "each change is one step, and an entry that changes nothing is none" {
  tab = open_tab("/")
  for text in ["5", "5.0", "west", "-7", ""] { enter_declination(tab, text) }
  for shown in ["0", "-7", "5"] {
    expect tab.value("Declination") == shown
    tab.click("Undo")
  }

  expect tab.value("Declination") == "0" and tab.is_disabled("Undo")
  tab.click("Redo")
  expect tab.value("Declination") == "5"
}

test "the undo key takes back an entered declination, and nothing else while one is being typed" {
  tab = open_tab("/")
  tab.type("Length, leg 1", "12.5")
  tab.type("Declination", "5")
  tab.press("ctrl+z")
  expect tab.value("Length, leg 1") == "12.5"
  tab.press("enter")
  tab.press("ctrl+z")
  expect tab.value("Declination") == "0" and tab.value("Length, leg 1") == "12.5"
}

test "two tabs share the declination" {
  (first, second) = (open_tab("/"), open_tab("/"))
  enter_declination(first, "5")
  expect second.value("Declination") == "5"
  enter_declination(second, "-7")
  expect first.value("Declination") == "-7" and first.is_disabled("Undo")
}

test "an example asks before it replaces a declination, and a unit, errors or new loop keep it" {
  tab = open_tab("/")
  open_example(tab, "A clean survey")
  enter_declination(tab, "5")
  open_example(tab, "A clean survey")
  expect tab.has_text(css("dialog"), "one loop at a time, and this one has a declination of 0.")
  tab.click("Cancel")
  expect tab.value("Declination") == "5"
  open_example(tab, "A clean survey")
  tab.click("Replace")
  expect tab.value("Declination") == "0"

  enter_declination(tab, "5")
  tab.type("Unit of length", "feet")
  tab.click("Rough")
  tab.click("New loop")
  expect tab.value("Declination") == "5" and tab.count(css(".entry")) == 5
}

test "an example's question names all that it would change" {
  tab = open_tab("/")
  tab.click("Rough")
  (declination, ending) = each(("0", "."), ("5", ", and a declination of 0."))
  enter_declination(tab, declination)
  open_example(tab, "A wrong sign")
  expect tab.has_text(css("dialog"), "this one has its own unit and usual errors{ending}")
}

test "every example has a declination of 0" {
  expect Example.all.all(example => example.notebook().declination == 0)
}

test "an import keeps the declination" {
  tab = open_tab("/")
  enter_declination(tab, "20")
  import_legs(tab, ["A B 10 350 30"])
  expect tab.value("Declination") == "20" and tab.value("Bearing, leg 1") == "350"
}

// What's said of north by the view from above, the view from the side and the adjusted stations.
fn notes(tab: BrowserTab) -> List<Text> {
  ["#plan", "#side", ".adjustment"].map(part => tab.texts(css("{part} .true-north")).join(""))
}

test "each drawing and the stations say that they're to true north, unless the declination is 0" {
  tab = open_tab("/")
  import_legs(tab, square)
  expect notes(tab) == ["", "", ""]
  for (entry, said) in [("-12,2", "12.2° west"), ("0.001", "0.001° east"), ("30", "30° east")] {
    enter_declination(tab, entry)
    expect notes(tab) == List.filled(3, Text("True north, declination {said}"))
    tab.click("Undo")
    expect not tab.screen().contains("True north")
  }
}

test "the drawings say so even if the loop is accused or unfinished" {
  tab = open_tab("/")
  tab.type("Length, leg 3", each("11.15", ""))
  enter_declination(tab, "-180")
  expect notes(tab)[..2] == List.filled(2, Text("True north, declination 180° west"))
}

test "the longest declination, its notes and a refusal fit a phone" {
  tab = open_tab("/")
  tab.resize(360, 800)
  open_example(tab, "A clean survey")
  enter_declination(tab, "-179.999")
  enter_declination(tab, "2 W")
  expect not tab.overflows_horizontally("Declination")
  for part in ["html", ".declination", "#plan", "#side"] {
    expect not tab.overflows_horizontally(css(part))
  }

  // The decimal keypad of some phones has no minus.
  expect tab.attribute("Declination", "inputmode") is none
}

test "a press on Download CSV can be what enters the declination, since the button doesn't move" {
  tab = open_tab("/")
  tab.resize(1280, 1100)
  import_legs(tab, square)
  tab.type("Declination", "30")
  before = tab.bounding_box("Download CSV")
  expect download(tab, "Download CSV").text().contains("B,5.00,8.66,0.00")
  expect tab.bounding_box("Download CSV") == before
}

// All that the page says of a loop, but for its directions and its stations' places.
fn all_but_directions(tab: BrowserTab) -> List<Text> {
  tab.texts(css(".verdict, .legend, figcaption span, #side figcaption, .suspects, .resurvey"))
    + tab.texts(css("#plan figcaption strong")).map(text => Text(text.cut(',').0))
    + tab.texts(css(".adjustment tbody tr > :nth-last-child(-n + 2)"))
}

test "a declination changes no distance, verdict or list, even on the edge of being rounded" {
  set_time_limit(120s)
  tab = open_tab("/")

  // These gaps are just enlarged 50 times, just rounded up to 0.31, just within the 0.90 that's
  // expected, and just beyond it.
  for length in ["10.02", "10.305", "10.904", "10.905"] {
    enter_declination(tab, "0")
    import_legs(tab, square_with(["A B {length} 000 0"]))
    expect (headline(tab) == "The loop closes") == (length != "10.905")
    before = all_but_directions(tab)
    for declination in ["1", "-12.2", "33.333", "179"] {
      enter_declination(tab, declination)
      expect all_but_directions(tab) == before
    }
  }
}

test "a declination changes neither the readings' download nor that of the readings to resurvey" {
  tab = open_tab("/")
  open_example(tab, "A misread compass")
  buttons = ["Download", "Download the list"]
  before = buttons.map(button => download(tab, button).text())
  enter_declination(tab, "-12.2")
  expect buttons.map(button => download(tab, button).text()) == before
}
