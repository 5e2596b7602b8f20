import test_tabs { BrowserTab, css, open_tab }
import ../steps {
  download_cells, dropped_zero_legs, entries, gap, headline, import_legs, open_example,
}

with test_tabs

test "the suspects are ranked, each with its one change and the gap that would remain" {
  tab = open_tab("/")
  expect tab.texts(css(".suspects .what small")) == [
    "in the bearing of A6 → A7",
    "in the bearing of A10 → A1",
    "in the length of A1 → A2",
    "in the length of A7 → A8",
  ]
  expect tab.texts(css(".suspects del")) == ["141", "303", "11.27", "12.90"]
  expect tab.texts(css(".suspects ins")) == ["114", "330", "12.17", "12.09"]
  expect tab.texts(css(".suspects .remaining strong"))
    == ["0.17 m left", "1.70 m left", "4.34 m left", "4.51 m left"]
  expect tab.texts(css(".suspects .remaining small"))[..2] == ["closes the loop", "still too wide"]
  tab.click("Show all 12 that would help")
  expect tab.count(css(".suspects li")) == 12
}

test "each kind of mistake is called by its name" {
  tab = open_tab("/")
  expect tab.texts(css(".suspects .what strong"))[0] == "Swapped digits"
  open_example(tab, "A reversed bearing")
  expect tab.texts(css(".suspects .what strong"))[0] == "Reversed bearing"
  open_example(tab, "A wrong sign")
  expect tab.texts(css(".suspects .what strong"))[0] == "Wrong sign"
}

test "accepting leaves the gap that was promised, and can be undone" {
  tab = open_tab("/")
  expect tab.is_disabled("Undo")
  tab.click("Accept 330 as the bearing of A10 → A1")
  expect gap(tab) == "1.70 m" and tab.is_visible("The bearing of A10 → A1 is now 330.")
  tab.click("Undo")
  expect gap(tab) == "5.22 m"
  tab.click("Redo")
  expect gap(tab) == "1.70 m"
}

test "a loop that closes has no suspects" {
  tab = open_tab("/")
  tab.click("Accept 114 as the bearing of A6 → A7")
  expect headline(tab) == "The loop closes" and gap(tab) == "0.17 m"
  expect tab.count(css(".suspects")) == 0
}

test "two slips are mended one after the other, and a double click accepts only one" {
  tab = open_tab("/")
  open_example(tab, "Two slips at once")
  tab.double_click("Accept -26 as the slope of B5 → B6")
  expect gap(tab) == "9.27 m"
  tab.click("Accept 12.92 as the length of B1 → B2")

  // In millimeters, the gap is 263.7 east, 169.8 north and 242.1 down, which makes 396.3.
  expect headline(tab) == "The loop closes" and gap(tab) == "0.40 m"
}

test "every suspect in the whole list changes just the field that it names, and leaves its gap" {
  set_time_limit(120s)
  tab = open_tab("/")
  typed = entries(tab, 10)
  var seen = Set<(Text, Text)>(), last_gap = 0.0
  for rank in 1..=12 {
    tab.click("Show all 12 that would help")
    [place, was, text, left, outcome] = [
      ".what small", "del", "ins", ".remaining strong", ".remaining small",
    ].map(part => tab.texts(css(".suspects li:nth-child({rank}) {part}")).join(""))
      else panic("a suspect has five parts")

    gap_left = left.cut(' ').0.to_float() else panic("a gap is a number")
    expect not seen.has((place, text)) and gap_left >= last_gap
    seen.add((place, text))
    last_gap = gap_left

    // The list says "in the bearing of A6 → A7", and A6 begins the sixth leg.
    words = place.words().list()
    leg = words[4][1..].to_int() else panic("the stations are numbered")
    column = ["length", "bearing", "slope"].find(words[2]) else panic("that's a reading")
    var expected = copy typed
    expect replace(edit expected[(leg - 1) * 5 + 2 + column], text) == was

    tab.click(css(".suspects li:nth-child({rank}) > button:last-child"))
    expect entries(tab, 10) == expected and "{gap(tab)} left" == left
    expect (headline(tab) == "The loop closes") == (outcome == "closes the loop")
    tab.click("Undo")
    if tab.is_visible("Show fewer") { tab.click("Show fewer") }
  }
}

test "if many slips would each close the loop, all of them are counted and shown" {
  // One of the legs that run north should run south, and nothing says which.
  tab = open_tab("/")
  bearings = ["000", "000", "000", "000", "000", "000", "090", "180", "180", "180", "180", "270"]
  import_legs(tab, List.filled_by(12, i => "S{i} S{(i + 1) % 12} 11.1 {bearings[i]} 0"))
  expect headline(tab) == "6 slips could each explain it"
  expect tab.texts(css(".suspects .what small"))
    == List.filled_by(6, i => "in the bearing of S{i} → S{i + 1}")
  expect tab.texts(css(".suspects .remaining strong")) == List.filled(6, Text("0.00 m left"))
}

// Two swaps each mend this from above, and two signs each mend it from the side. The swaps leave
// less, but with a rough enough compass it's the signs that close the loop.
fn import_two_gaps(tab: BrowserTab) {
  import_legs(tab, ["A B 35.0 000 0", "B C 30 090 +03", "C D 30.5 180 0", "D A 30 270 +03"])
}

test "an Accept that's pressed as a new error reorders the list doesn't accept another suspect" {
  tab = open_tab("/")
  import_two_gaps(tab)
  tab.type("Compass error", "3")
  tab.hover("Accept 30.5 as the length of A → B")
  tab.pointer_down()
  tab.pointer_up()
  expect tab.value("Slope, leg 2") == "+03" and tab.value("Slope, leg 4") == "+03"
}

test "however the list changes under a press, only the correction that was pressed can be made" {
  set_time_limit(120s)
  tab = open_tab("/")
  import_two_gaps(tab)
  stored = tab.stored(:local, "notebook") else panic("an import is saved")
  is_from_another_tab = each(false, true)
  if not is_from_another_tab { tab.type("Compass error", "3") }

  var with_correction = entries(tab, 4)
  typed = copy with_correction
  (reading, at, text) = each(
    ("length of A → B", 2, "30.5"),
    ("length of C → D", 12, "35.0"),
    ("slope of B → C", 9, "-03"),
    ("slope of D → A", 19, "-03"),
  )
  with_correction[at] = text

  tab.hover("Accept {text} as the {reading}")
  tab.pointer_down()
  if is_from_another_tab { tab.store(:local, "notebook", stored.replace("750", "3000")) }
  tab.pointer_up()
  expect tab.value("Compass error") == "3" and [typed, with_correction].has(entries(tab, 4))
}

test "a length whose last zero was dropped is a suspect, and is crossed out as it was typed" {
  tab = open_tab("/")
  import_legs(tab, dropped_zero_legs)
  expect gap(tab) == "0.85 m"
  expect tab.texts(css(".suspects .closes .what small"))
    == ["in the length of A → B", "in the length of B → C"]
  expect tab.texts(css(".suspects del"))[..2] == ["2.9", "7.67"]
  expect tab.texts(css(".suspects ins"))[..2] == ["2.09", "6.77"]
  expect tab.texts(css(".suspects .remaining strong"))[..2] == ["0.09 m left", "0.19 m left"]
  expect tab.value("Length, leg 1") == "2.9"
  tab.click("Accept 2.09 as the length of A → B")
  expect tab.value("Length, leg 1") == "2.09" and tab.texts(css(".entry del")) == ["2.9"]
  expect gap(tab) == "0.09 m"
}

test "a length that has lost all its decimals is a suspect too" {
  tab = open_tab("/")
  import_legs(tab, ["A B 14 000 0", "B C 8.25 090 0", "C A 13.27 218 0"])
  expect tab.texts(css(".suspects .what small"))[0] == "in the length of A → B"
  expect tab.texts(css(".suspects ins"))[0] == "10.40"
  expect tab.texts(css(".suspects .remaining > *"))[..2] == ["0.10 m left", "closes the loop"]
}

test "a decimal that no length has isn't tried" {
  tab = open_tab("/")
  import_legs(tab, ["A B 2.9 072 2", "B C 7.7 082 -10", "C D 4.7 172 4", "D A 10.5 286 5"])
  expect gap(tab) == "0.88 m" and headline(tab) == "4 readings are worth resurveying"
  expect tab.count(css(".suspects .closes")) == 0
  expect not tab.texts(css(".suspects ins")).has("2.09")
}

test "a leg between Hebrew names is suspected like any other, and its names don't change" {
  tab = open_tab("/")
  import_legs(tab, ["א ב 10 000 0", "ב ג 10 090 0", "ג א 14.14 045 0"])

  // test/arrows.mjs checks which way the arrow points on the screen.
  expect headline(tab) == "Suspect the bearing of \u{2066}ג\u{2069} → \u{2066}א\u{2069}"
  expect tab.texts(css(".suspects li:first-child :is(del, ins, .remaining strong)"))
    == ["045", "225", "0.00 m left"]
  expect download_cells(tab, "Download")[3][..2] == ["ג", "א"]
  expect download_cells(tab, "Download the list")[1][..2] == ["ג", "א"]
  tab.click(css(".suspects li:first-child > button", text: "Accept"))
  expect download_cells(tab, "Download CSV")[1..].map(cells => cells[0]) == ["א", "ב", "ג"]
  expect entries(tab, 3)[10..] == ["ג", "א", "14.14", "225", "0"]
}
