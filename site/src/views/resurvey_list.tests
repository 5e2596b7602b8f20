import test_tabs { BrowserTab, css, open_tab }
import ../steps {
  detail, download_lines, dropped_zero_legs, entries, gap, headline, import_legs, mark_leg,
  mark_suspect, open_example, pick_best_fit, square_with, to_resurvey,
}

with test_tabs

const dropped_zero_list: List<Text> = [
  "Length of A → B: now 2.9, best fit 2.06, 0.09 m left",
  "Bearing of C → D: now 172, best fit 182.0, 0.14 m left",
  "Length of B → C: now 7.67, best fit 6.84, 0.17 m left",
  "Length of D → A: now 10.51, best fit 11.25, 0.41 m left",
]

// What's picked, in both lists.
fn picked(tab: BrowserTab) -> List<Text> { tab.texts(css(".pick[aria-pressed=true] .what strong")) }

test "a best fit is listed and can be picked, but closes the loop only once it's typed" {
  tab = open_tab("/")
  import_legs(tab, dropped_zero_legs)
  expect gap(tab) == "0.85 m" and headline(tab) == "2 slips could each explain it"
  expect tab.texts(css(".suspects ins")) == ["2.09", "6.77"]
  expect detail(tab).ends_with("the original notes. 4 readings are worth resurveying.")
  expect to_resurvey(tab) == dropped_zero_list
  expect tab.has_text(css(".resurvey"), "measure the reading again")
  expect tab.count(css(".resurvey li button")) == 4

  (typed, saved) = (entries(tab, 4), tab.stored(:local, "notebook"))
  pick_best_fit(tab, 2)
  tab.double_click(css(".resurvey li:nth-child(2) .pick"))
  expect picked(tab) == ["Bearing of C → D"]
  expect tab.attribute(css(".is-suspect input"), "aria-label") == "Bearing, leg 3"
  expect entries(tab, 4) == typed and tab.stored(:local, "notebook") == saved

  tab.type("Bearing, leg 3", "182.0")
  expect headline(tab) == "The loop closes" and gap(tab) == "0.14 m"
  expect tab.count(css(".resurvey")) == 0
}

test "a marked reading is still listed, and shown as marked" {
  tab = open_tab("/")
  import_legs(tab, dropped_zero_legs)
  for _ in 0..2 { mark_suspect(tab, 1) }
  expect headline(tab) == "4 readings are worth resurveying" and picked(tab) == ["Length of A → B"]
  expect to_resurvey(tab) == dropped_zero_list
  expect tab.texts(css(".resurvey .what small")) == [
    "leg 1 marked as matching the notes",
    "leg 3",
    "leg 2 marked as matching the notes",
    "leg 4",
  ]
}

test "an empty list says so, and an unfinished loop has none" {
  tab = open_tab("/")
  import_legs(tab, square_with(["A B 13 000 0", "B C 10 090 20"]))
  nothing_found = "No reading to resurvey was found, since no best fit closes the loop."
  expect gap(tab) == "4.59 m" and headline(tab) == "No single slip explains it"
  expect tab.is_visible(nothing_found) and to_resurvey(tab) == []

  tab.type("Slope, leg 2", "0")
  expect gap(tab) == "3.00 m" and not tab.is_visible(nothing_found)
  expect to_resurvey(tab) == [
    "Length of A → B: now 13, best fit 10.00, 0.00 m left",
    "Length of C → D: now 10, best fit 13.00, 0.00 m left",
    "Bearing of B → C: now 090, best fit 106.7, 0.44 m left",
    "Bearing of D → A: now 270, best fit 253.3, 0.44 m left",
  ]

  tab.type("Slope, leg 2", "")
  expect tab.count(css(".resurvey")) == 0
}

test "only one line of the two lists is picked, even where both give a reading the same value" {
  tab = open_tab("/")
  import_legs(tab, square_with(["A B 10 000 0", "B C 10 270.0 0"]))
  expect tab.texts(css(".suspects ins"))[0] == "090.0" and picked(tab) == ["Reversed bearing"]
  pick_best_fit(tab, 1)
  expect picked(tab) == ["Bearing of B → C"]
  tab.click(css(".suspects li:first-child .pick"))
  expect picked(tab) == ["Reversed bearing"]
}

test "a pick follows its best fit as other readings change, but not into another loop" {
  tab = open_tab("/")
  import_legs(tab, dropped_zero_legs)
  pick_best_fit(tab, 2)
  tab.type("Length, leg 1", "2.8")
  expect picked(tab) == ["Bearing of C → D"] and not tab.has_text(css(".legend"), "182.0")
  import_legs(tab, dropped_zero_legs)
  expect picked(tab) == ["Swapped digits"] and tab.count(css(".suspects .is-previewed")) == 1
}

// Six legs run north and six south, and the first is 3 too long. Each of the twelve lengths would
// mend that exactly, and each of the two bearings across nearly would.
fn import_long_passage(tab: BrowserTab) {
  import_legs(tab, List.filled_by(14, i => {
    bearing = if i < 6 { "000" } else if i == 6 { "090" } else if i < 13 { "180" } else { "270" }
    "S{i} S{(i + 1) % 14} {if i == 0 { 14 } else { 11 }} {bearing} 0"
  }))
}

test "ten are shown until the rest are asked for" {
  tab = open_tab("/")
  import_long_passage(tab)
  legs = [1, 2, 3, 4, 5, 6, 8, 9, 10, 11, 12, 13, 7, 14].map(leg => "leg {leg}")
  expect tab.texts(css(".resurvey .what small")) == legs[..10]
  tab.click("Show all 14 to resurvey")
  expect tab.texts(css(".resurvey .what small")) == legs
  tab.click("Show the first 10")
  expect tab.count(css(".resurvey li")) == 10
}

test "the headline names the only reading to resurvey" {
  tab = open_tab("/")
  import_legs(tab, ["A B 8 090 -70", "B C 6.1 090 0", "C A 10 270 +53"])
  expect gap(tab) == "2.86 m" and headline(tab) == "Resurvey the slope of A → B"
  expect to_resurvey(tab) == ["Slope of A → B: now -70, best fit -90.0, 0.08 m left"]
}

test "once no suspect closes the loop, the first reading to resurvey is drawn until a pick" {
  tab = open_tab("/")
  expect detail(tab).ends_with("114 in place of 141. 5 readings are worth resurveying.")
  expect picked(tab) == ["Swapped digits"]
  mark_leg(tab, 6)
  expect headline(tab) == "5 readings are worth resurveying"
  expect to_resurvey(tab)[..2] == [
    "Bearing of A6 → A7: now 141, best fit 113.6, 0.16 m left",
    "Bearing of A10 → A1: now 303, best fit 323.5, 0.40 m left",
  ]
  expect tab.texts(css(".resurvey .what small"))[..2]
    == ["leg 6 marked as matching the notes", "leg 10"]
  expect picked(tab) == ["Bearing of A6 → A7"]
  expect tab.texts(css(".key-trial")) == ["With a best fit of 113.6 for 141"]

  tab.click(css(".suspects li:first-child .pick"))
  expect picked(tab) == ["Swapped digits"] and tab.texts(css(".key-trial")) == ["With 330 for 303"]
}

test "with nothing to resurvey, the best suspect is drawn though it doesn't close the loop" {
  tab = open_tab("/")
  open_example(tab, "Two slips at once")
  expect to_resurvey(tab) == [] and tab.count(css(".suspects li:first-child.is-previewed")) == 1
}

test "the download has each leg as it was shot" {
  tab = open_tab("/")
  import_legs(tab, square_with(["A B 10 000 0", "C B 10 310 0"]))
  expect gap(tab) == "6.84 m" and headline(tab) == "2 readings are worth resurveying"
  expect download_lines(tab, "Download the list") == [
    "from|to|reading|unit|now|best fit|gap left (m)",
    "C|B|bearing|deg|310|270.0|0.00",
    "D|A|bearing|deg|270|310.0|0.00",
  ]
}

test "the download has the whole list, in the page's unit, however much of it is shown" {
  tab = open_tab("/")
  (unit, symbol) = each(("meters", "m"), ("feet", "ft"))
  tab.type("Unit of length", unit)
  import_long_passage(tab)
  lines = download_lines(tab, "Download the list")
  expect lines.size == 15 and lines[0].ends_with("|gap left ({symbol})")
  expect lines[1] == "S0|S1|length|{symbol}|14|11.00|0.00"

  // The gap of 3 is at right angles to this leg of 11, which is then 0.40 too short.
  expect lines[14] == "S13|S0|bearing|deg|270|254.7|0.40"
}

test "a decimal comma and a minus sign come through the download" {
  tab = open_tab("/")
  import_legs(tab, ["A B 8 090 -70", "B C 6.1 090 0", "C A 10 270 +53"])
  tab.type("Slope, leg 1", " -70,5")
  expect download_lines(tab, "Download the list")[1..] == ["A|B|slope|deg|-70,5|-90.0|0.08"]
}

test "the misread compass is first to resurvey, and the list fits a phone" {
  set_time_limit(120s)
  tab = open_tab("/")
  tab.resize(360, 800)
  open_example(tab, "A misread compass")
  mark_leg(tab, 6)
  expect to_resurvey(tab) == [
    "Bearing of B6 → B7: now 133, best fit 169.8, 0.27 m left",
    "Bearing of B5 → B4: now 318, best fit 345.6, 0.29 m left",
  ]
  expect not tab.overflows_horizontally(css("html"))
  expect not tab.overflows_horizontally(css(".resurvey li, .suspects li"))
}

test "the list that the headline is about comes first" {
  tab = open_tab("/")
  expect tab.texts(css(".findings .heading h2")) == ["Suspects", "Readings to resurvey"]
  mark_suspect(tab, 1)
  expect tab.texts(css(".findings .heading h2")) == ["Readings to resurvey", "Suspects"]
  expect tab.is_focused(css(".suspects"))
}

test "each list is shown in full by its own button, and follows the loop while it is" {
  tab = open_tab("/")
  import_long_passage(tab)
  suspects = tab.count(css(".suspects li"))
  tab.click("Show all 14 to resurvey")
  expect tab.count(css(".suspects li")) == suspects
  import_legs(tab, square_with(["A B 13 000 0"]))
  expect tab.count(css(".resurvey li")) == 4 and not tab.is_visible("Show the first 10")
  import_long_passage(tab)
  expect tab.count(css(".resurvey li")) == 14
}
