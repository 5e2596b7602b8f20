// Loops of up to 500 legs, through the whole page. A separate program worked out the figures.
import test_tabs { BrowserTab, becomes_true, css, open_tab, role }
import ../steps {
  act_on_leg, detail, download_lines, enter_declination, gap, import_legs, mark_suspect,
  to_resurvey,
}

with test_tabs

// A level ring of 6 m legs, whose last bearing is reversed.
fn import_ring(tab: BrowserTab, legs: Int) {
  lines = List.filled_by(legs, i => {
    bearing = 360.0 * F64(i) / F64(legs) - if i == legs - 1 { 180.0 } else { 0.0 }
    "S{i} S{(i + 1) % legs} 6.00 {bearing.to_fixed(2)} 0"
  })

  import_legs(tab, lines)
}

test "the longest loop is judged, and can't be made longer" {
  set_time_limit(120s)
  tab = open_tab("/")
  import_ring(tab, 500)
  expect gap(tab) == "12.00 m" and tab.is_disabled("Add a leg")

  // The leg across the ring is parallel to the reversed one, so it's just as good a suspect.
  expect tab.texts(css(".suspects .what small"))[..2]
    == ["in the bearing of S249 → S250", "in the bearing of S499 → S0"]

  // The gap is to the south, and the first leg runs north.
  tab.type("Length, leg 1", "6.1")
  expect gap(tab) == "11.90 m"
}

test "the longest loop has its readings to resurvey, whether or not they're marked" {
  set_time_limit(120s)
  tab = open_tab("/")
  import_ring(tab, 500)
  listed = to_resurvey(tab)
  mark_suspect(tab, 1)
  expect tab.texts(css(".suspects .what small"))[0] == "in the bearing of S499 → S0"
  expect to_resurvey(tab) == listed and listed.size == 10

  // A leg that's 1.44° from parallel to the reversed one leaves 0.004, and so ties with it.
  expect listed[..3] == [
    "Bearing of S247 → S248: now 177.84, best fit 0.7, 0.00 m left",
    "Bearing of S248 → S249: now 178.56, best fit 0.0, 0.00 m left",
    "Bearing of S249 → S250: now 179.28, best fit 359.3, 0.00 m left",
  ]
  expect tab.count(css(".resurvey .marked")) == 1
}

test "the longest loop is turned, both while it's accused and once it closes" {
  set_time_limit(120s)
  tab = open_tab("/")
  import_ring(tab, 500)
  enter_declination(tab, "90")
  expect tab.texts(css("#plan figcaption strong")) == ["12.00 m off, toward 269°"]

  // Half way round, the ring is 6 / tan(0.36°) to the compass's east, and 6 to its north.
  tab.type("Bearing, leg 500", "359.28")
  lines = download_lines(tab, "Download CSV")
  expect lines.size == 501 and lines[251] == "S250|6.00|-954.92|0.00|0.00"
}

// The simulated browser takes half a minute to open one of 500 menus. It has no layout, so asking
// about that moves the test to Chromium.
fn open_tab_in_chromium() -> BrowserTab {
  tab = open_tab("/")
  expect not tab.overflows_horizontally(css("html"))
  tab
}

test "a leg can't be inserted in the longest loop, until one is removed" {
  set_time_limit(120s)
  tab = open_tab_in_chromium()
  import_ring(tab, 500)
  for leg in [1, 500] {
    tab.click("Actions for leg {leg}")
    expect tab.is_disabled(role(:menuitem, "Insert a leg below"))
    tab.press("escape")
  }

  act_on_leg(tab, 2, "Remove this leg")
  act_on_leg(tab, 1, "Insert a leg below")
  expect tab.is_focused("To, leg 2") and tab.count(css(".entry")) == 2500
}

test "Enter doesn't add a 501st leg, or move to a reading that would be typed over" {
  set_time_limit(120s)
  tab = open_tab("/")
  import_legs(tab, List.filled_by(500, i => "S{i} S{i + 1} 6.00 090 0"))
  tab.press_in("Slope, leg 500", "enter")
  expect tab.count(css(".entry")) == 2500 and tab.is_focused("Slope, leg 500")
}

test "a loop that was saved with 501 legs still opens, and can be shortened" {
  set_time_limit(120s)
  tab = open_tab_in_chromium()
  rows = List.filled(501, Text(`{"from":"A","to":"B"}`)).join(",")
  tab.store(:local, "notebook", `{"rows":[` + rows + "]}")
  expect detail(tab) == "A loop can have at most 500 legs." and tab.is_disabled("Add a leg")
  act_on_leg(tab, 1, "Remove this leg")
  expect tab.count(css(".entry")) == 2500
}

test "far down a long loop, an edit changes just the leg that it's made in" {
  set_time_limit(120s)
  tab = open_tab("/")
  import_ring(tab, 120)
  var expected = download_lines(tab, "Download")

  tab.type("Length, leg 118", "7")
  expected[118] = "S117|S118|7|351.00|0"
  act_on_leg(tab, 115, "Remove this leg")
  expected.remove(115)
  act_on_leg(tab, 110, "Insert a leg below")
  expected.insert(111, "S110||||")
  expect download_lines(tab, "Download") == expected
}

test "a leg that's added to a long loop is scrolled to" {
  tab = open_tab("/")
  import_ring(tab, 120)
  tab.click("Add a leg")
  expect becomes_true(
    1s,
    () => tab.count("Length, leg 121") == 1 and tab.is_focused("Length, leg 121"),
  )
}
