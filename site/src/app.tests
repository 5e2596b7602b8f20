// The figures here were worked out by a separate program.
import test_tabs { BrowserTab, becomes_true, css, open_tab, role }
import ./steps {
  act_on_leg, detail, download, download_lines, enter_declination, gap, headline, import_legs,
  mark_suspect, open_example, square_with, to_resurvey,
}

with test_tabs

test "the page opens on a loop with one slip in it" {
  tab = open_tab("/")
  expect headline(tab) == "Suspect the bearing of A6 → A7"
  expect tab.has_text(
    css(".verdict"),
    "Of 62 corrections tried, just one closes the loop: 114 in place of 141.",
  )
  expect tab.texts(css(".figure > *")) == ["5.22 m", "gap in 115.42 m, or 4.52%"]
}

test "each example gets its own verdict" {
  tab = open_tab("/")
  open_example(tab, "A reversed bearing")
  expect headline(tab) == "Suspect the bearing of B6 → B7"
  open_example(tab, "A wrong sign")
  expect headline(tab) == "2 slips could each explain it"
  open_example(tab, "Two slips at once")
  expect headline(tab) == "No single slip explains it"
  open_example(tab, "A misread compass")
  expect headline(tab) == "2 readings are worth resurveying"
  open_example(tab, "A clean survey")
  expect headline(tab) == "The loop closes"
  expect tab.texts(css(".figure > *")) == ["0.17 m", "gap in 115.42 m, or 0.15%"]
}

test "the page fits a phone, with no reading cut short" {
  tab = open_tab("/")
  tab.resize(360, 800)
  tab.type("Bearing, leg 6", "141.5")
  expect not tab.overflows_horizontally(css("html"))
  expect not tab.overflows_horizontally("Bearing, leg 6")
  expect not tab.overflows_horizontally("Tape error")
  tab.click("Accept 114.5 as the bearing of A6 → A7")
  expect not tab.overflows_horizontally(css("html"))
}

test "all of the page can be scrolled clear of the toasts" {
  set_time_limit(120s)
  tab = open_tab("/")
  tab.resize(each(360, 800, 1280), 800)
  for _ in 0..3 {
    tab.click("Accept 114 as the bearing of A6 → A7")
    tab.click("Undo")
  }

  tab.scroll_by(css(".masthead"), 0.0, 5000.0)
  (main, toasts) = (tab.bounding_box(css("main")), tab.bounding_boxes(css(".toast")))
  expect toasts.size == 3 and not toasts.any(toast => toast.overlaps(main))
}

// All that the page says of a loop, but for its directions and its stations' places.
fn all_but_directions(tab: BrowserTab) -> List<Text> {
  tab.texts(css(".verdict, .legend, figcaption span, #side figcaption, .suspects, .resurvey"))
    + tab.texts(css("#plan figcaption strong")).map(text => Text(text.cut(',').0))
    + tab.texts(css(".adjustment tbody tr > :nth-last-child(-n + 2)"))
}

test "a declination changes no distance, verdict or list, even on the edge of being rounded" {
  set_time_limit(120s)
  tab = open_tab("/")

  // These gaps are just enlarged 50 times, just rounded up to 0.31, just within the 0.90 that's
  // expected, and just beyond it.
  for length in ["10.02", "10.305", "10.904", "10.905"] {
    enter_declination(tab, "0")
    import_legs(tab, square_with(["A B {length} 000 0"]))
    expect (headline(tab) == "The loop closes") == (length != "10.905")
    before = all_but_directions(tab)
    for declination in ["1", "-12.2", "33.333", "179"] {
      enter_declination(tab, declination)
      expect all_but_directions(tab) == before
    }
  }
}

test "a declination changes neither the readings' download nor that of the readings to resurvey" {
  tab = open_tab("/")
  open_example(tab, "A misread compass")
  buttons = ["Download", "Download the list"]
  before = buttons.map(button => download(tab, button).text())
  enter_declination(tab, "-12.2")
  expect buttons.map(button => download(tab, button).text()) == before
}

// A level ring of 6 m legs, whose last bearing is reversed.
fn import_ring(tab: BrowserTab, legs: Int) {
  lines = List.filled_by(legs, i => {
    bearing = 360.0 * F64(i) / F64(legs) - if i == legs - 1 { 180.0 } else { 0.0 }
    "S{i} S{(i + 1) % legs} 6.00 {bearing.to_fixed(2)} 0"
  })

  import_legs(tab, lines)
}

test "the longest loop is judged, and can't be made longer" {
  set_time_limit(120s)
  tab = open_tab("/")
  import_ring(tab, 500)
  expect gap(tab) == "12.00 m" and tab.is_disabled("Add a leg")

  // The leg across the ring is parallel to the reversed one, so it's just as good a suspect.
  expect tab.texts(css(".suspects .what small"))[..2]
    == ["in the bearing of S249 → S250", "in the bearing of S499 → S0"]

  // The gap is to the south, and the first leg runs north.
  tab.type("Length, leg 1", "6.1")
  expect gap(tab) == "11.90 m"
}

test "the longest loop has its readings to resurvey, whether or not they're marked" {
  set_time_limit(120s)
  tab = open_tab("/")
  import_ring(tab, 500)
  listed = to_resurvey(tab)
  mark_suspect(tab, 1)
  expect tab.texts(css(".suspects .what small"))[0] == "in the bearing of S499 → S0"
  expect to_resurvey(tab) == listed and listed.size == 10

  // A leg that's 1.44° from parallel to the reversed one leaves 0.004, and so ties with it.
  expect listed[..3] == [
    "Bearing of S247 → S248: now 177.84, best fit 0.7, 0.00 m left",
    "Bearing of S248 → S249: now 178.56, best fit 0.0, 0.00 m left",
    "Bearing of S249 → S250: now 179.28, best fit 359.3, 0.00 m left",
  ]
  expect tab.count(css(".resurvey .marked")) == 1
}

test "the longest loop is turned, both while it's accused and once it closes" {
  set_time_limit(120s)
  tab = open_tab("/")
  import_ring(tab, 500)
  enter_declination(tab, "90")
  expect tab.texts(css("#plan figcaption strong")) == ["12.00 m off, toward 269°"]

  // Half way round, the ring is 6 / tan(0.36°) to the compass's east, and 6 to its north.
  tab.type("Bearing, leg 500", "359.28")
  lines = download_lines(tab, "Download CSV")
  expect lines.size == 501 and lines[251] == "S250|6.00|-954.92|0.00|0.00"
}

// The simulated browser takes half a minute to open one of 500 menus. It has no layout, so asking
// about that moves the test to Chromium.
fn open_tab_in_chromium() -> BrowserTab {
  tab = open_tab("/")
  expect not tab.overflows_horizontally(css("html"))
  tab
}

test "a leg can't be inserted in the longest loop, until one is removed" {
  set_time_limit(120s)
  tab = open_tab_in_chromium()
  import_ring(tab, 500)
  for leg in [1, 500] {
    tab.click("Actions for leg {leg}")
    expect tab.is_disabled(role(:menuitem, "Insert a leg below"))
    tab.press("escape")
  }

  act_on_leg(tab, 2, "Remove this leg")
  act_on_leg(tab, 1, "Insert a leg below")
  expect tab.is_focused("To, leg 2") and tab.count(css(".entry")) == 2500
}

test "Enter doesn't add a 501st leg, or move to a reading that would be typed over" {
  set_time_limit(120s)
  tab = open_tab("/")
  import_legs(tab, List.filled_by(500, i => "S{i} S{i + 1} 6.00 090 0"))
  tab.press_in("Slope, leg 500", "enter")
  expect tab.count(css(".entry")) == 2500 and tab.is_focused("Slope, leg 500")
}

test "a loop that was saved with 501 legs still opens, and can be shortened" {
  set_time_limit(120s)
  tab = open_tab_in_chromium()
  rows = List.filled(501, Text(`{"from":"A","to":"B"}`)).join(",")
  tab.store(:local, "notebook", `{"rows":[` + rows + "]}")
  expect detail(tab) == "A loop can have at most 500 legs." and tab.is_disabled("Add a leg")
  act_on_leg(tab, 1, "Remove this leg")
  expect tab.count(css(".entry")) == 2500
}

test "far down a long loop, an edit changes just the leg that it's made in" {
  set_time_limit(120s)
  tab = open_tab("/")
  import_ring(tab, 120)
  var expected = download_lines(tab, "Download")

  tab.type("Length, leg 118", "7")
  expected[118] = "S117|S118|7|351.00|0"
  act_on_leg(tab, 115, "Remove this leg")
  expected.remove(115)
  act_on_leg(tab, 110, "Insert a leg below")
  expected.insert(111, "S110||||")
  expect download_lines(tab, "Download") == expected
}

test "a leg that's added to a long loop is scrolled to" {
  tab = open_tab("/")
  import_ring(tab, 120)
  tab.click("Add a leg")
  expect becomes_true(
    1s,
    () => tab.count("Length, leg 121") == 1 and tab.is_focused("Length, leg 121"),
  )
}

// The ways in which the page itself changes what a field holds.
type Rewrite = remove_a_leg | accept | undo

test "wherever the undo and redo keys are pressed, the notebook is one that it has been before" {
  set_time_limit(120s)
  tab = open_tab("/")
  tab.click("Careful")
  var versions: List<Text?> = [tab.stored(:local, "notebook")]

  // The bearing is cleared, and then typed again.
  tab.press_in("Bearing, leg 6", "ctrl+a")
  for key in ["backspace", "1", "4", "1"][..each(1, 4)] {
    tab.press(key)
    versions.push(tab.stored(:local, "notebook"))
  }

  match Rewrite.all[each(0..3)] {
    :remove_a_leg => act_on_leg(tab, 1, "Remove this leg")
    :accept => if gap(tab) != "" { tab.click("Accept 114 as the bearing of A6 → A7") }
    :undo => tab.click("Undo")
  }

  versions.push(tab.stored(:local, "notebook"))
  field = each("Length, leg 2", "Name of the loop", "Tape error", "Legs")
  if field == "Legs" { tab.click("Import") }
  for key in ["ctrl+z", "ctrl+z", "ctrl+shift+z", "ctrl+y"] {
    tab.press_in(field, key)
    expect versions.has(tab.stored(:local, "notebook"))
  }
}

test "nothing that's done at random breaks the page" {
  set_time_limit(120s)
  open_tab("/").run_random_steps(150)
}
