// These read the drawings back as a surveyor would, by measuring them against their scale bars.
import test_tabs { BrowserTab, css, open_tab, wait }
import ../steps {
  act_on_leg, dropped_zero_legs, enter_declination, gap, headline, import_legs, open_example,
  pick_best_fit, square_with,
}

with test_tabs

fn points_in(tab: BrowserTab, selector: Str) -> List<Point> {
  text = tab.attribute(css(selector), "points") else panic("a polyline has points")
  text.words()
    .list()
    .map(pair => Point { x: number(pair.cut(',').0), y: number(pair.cut(',').1 else "") })
}

fn number(text: Str) -> F64 { text.to_float() else panic("{text} isn't a number") }

// The places that a line passes through, in meters right of the first station and above it.
fn measure(tab: BrowserTab, panel: Str, line: Str) -> List<(F64, F64)> {
  bar = number(tab.texts(css("{panel} .scale-bar text"))[0].cut(' ').0)
  scale = points_in(tab, "{panel} .scale-bar polyline")[2].x / bar
  origin = points_in(tab, "{panel} .typed")[0]
  points_in(tab, "{panel} {line}")
    .map(point => ((point.x - origin.x) / scale, (origin.y - point.y) / scale))
}

fn expect_line(tab: BrowserTab, panel: Str, line: Str, places: [(F64, F64)]) {
  measured = measure(tab, panel, line)
  expect measured.size == places.size
  for i, (right, up) in places {
    expect measured[i].0.is_near(right, 0.1)
    expect measured[i].1.is_near(up, 0.1)
  }
}

// East, north and up for each station of the first example, as it's typed.
const cascade: List<(F64, F64, F64)> = [
  (0.0, 0.0, 0.0), (6.72, 8.91, -1.57), (4.14, 17.34, -4.10), (12.96, 23.99, -5.65),
  (24.39, 21.97, -10.34), (27.87, 14.51, -14.91), (34.77, 5.99, -13.17), (29.87, -5.01, -8.55),
  (17.84, -8.46, -6.57), (8.82, -11.92, -2.06), (-3.28, -4.06, -0.03),
]

test "the loop and its gap are drawn to scale from above" {
  tab = open_tab("/")
  expect_line(tab, "#plan", ".typed", cascade.map(place => (place.0, place.1)))
  expect_line(tab, "#plan", ".typed-gap", [(-3.28, -4.06), (0.0, 0.0)])
  expect tab.texts(css("#plan .name")).join(" ") == "A1 A2 A3 A4 A5 A6 A7 A8 A9 A10 A1?"
}

test "the view from the side can be turned" {
  tab = open_tab("/")
  expect tab.is_visible("Facing 090°")
  expect_line(tab, "#side", ".typed", cascade.map(place => (-place.1, place.2)))
  tab.type("Facing", "0")
  expect_line(tab, "#side", ".typed", cascade.map(place => (place.0, place.2)))
  tab.type("Facing", "270")
  expect_line(tab, "#side", ".typed", cascade.map(place => (place.1, place.2)))
}

test "a wrong sign opens a gap that's seen from the side" {
  tab = open_tab("/")
  open_example(tab, "A wrong sign")
  expect_line(tab, "#plan", ".typed-gap", [(-0.38, -0.25), (0.0, 0.0)])
  expect_line(tab, "#side", ".typed-gap", [(-0.38, -8.57), (0.0, 0.0)])
}

test "picking a suspect draws its correction, and changes nothing" {
  tab = open_tab("/")
  wait(1s)
  expect_line(tab, "#plan", ".suspect", [(27.87, 14.51), (34.77, 5.99)])
  expect_line(tab, "#plan", ".remaining-gap", [(-0.17, -0.01), (0.0, 0.0)])

  tab.click(css(".suspects li:nth-child(2) .pick"))
  wait(1s)
  expect tab.texts(css(".legend li")) == ["As typed", "The gap", "Suspect leg", "With 330 for 303"]
  expect_line(tab, "#plan", ".trial", [(8.82, -11.92), (1.60, 0.57)])
  expect_line(tab, "#plan", ".typed", cascade.map(place => (place.0, place.1)))
  expect gap(tab) == "5.22 m" and tab.is_disabled("Undo")
}

test "picking a best fit draws it as a suspect is drawn, and the key says what it is" {
  tab = open_tab("/")
  import_legs(tab, square_with(["A B 10 000 0", "C B 10 310 0"]))

  // Shot from C, 310 puts C 7.66 east of B and 6.43 south.
  pick_best_fit(tab, 2)
  wait(1s)
  expect tab.texts(css(".legend li"))[2..]
    == ["Leg to resurvey", "With a best fit of 310.0 for 270"]
  expect_line(tab, "#plan", ".trial", [(7.66, -6.43), (0.0, 0.0)])

  pick_best_fit(tab, 1)
  wait(1s)
  expect_line(tab, "#plan", ".suspect", [(0.0, 10.0), (7.66, 3.57)])
  expect_line(tab, "#plan", ".trial", [(0.0, 10.0), (10.0, 10.0), (10.0, 0.0), (0.0, 0.0)])
  expect tab.count(css(".remaining-gap.is-ordinary")) == 2 and gap(tab) == "6.84 m"
}

test "a station's move is drawn as many times enlarged as the key says" {
  tab = open_tab("/")
  open_example(tab, "A clean survey")
  expect tab.texts(css(".legend li")) == ["As typed", "How each station moves, × 16"]

  // A10 is at 11.93 east, and moves 0.149 further.
  expect_line(tab, "#plan", ".shifts > :last-child", [(11.93, -7.86), (14.31, -7.78)])
}

test "the stations' moves are drawn northward and upward too" {
  // These end 0.06 west of the start, 0.08 south and 0.04 below, after 60.18 of passage.
  tab = open_tab("/")
  import_legs(tab, [
    "A B 20.06 270 0", "B C 10.08 180 0", "C D 20 090 0", "D E 10 000 0", "E A 0.04 000 -90",
  ])
  expect tab.texts(css(".legend li")) == ["As typed", "How each station moves, × 14"]
  tab.type("Facing", "0")

  // C is half way round, and E is all but the whole way.
  expect_line(tab, "#plan", ".shifts > :nth-child(3)", [(-20.06, -10.08), (-19.64, -9.52)])
  expect_line(tab, "#side", ".shifts > :nth-child(3)", [(-20.06, 0.0), (-19.64, 0.28)])
  expect_line(tab, "#plan", ".shifts > :nth-child(5)", [(-0.06, -0.08), (0.78, 1.04)])
  expect_line(tab, "#side", ".shifts > :nth-child(5)", [(-0.06, 0.0), (0.78, 0.56)])
}

// Each kind of line that's drawn from above, with what the key says beside a sample of it.
fn key_to_lines(tab: BrowserTab) -> List<Text> {
  kinds = [
    (".typed", "typed"), (".typed-gap:not(.is-ordinary)", "gap"), (".suspect", "suspect"),
    (".trial", "trial"), (".shifts", "shift"),
  ]
  drawn = kinds.filter(((line, _)) => tab.count(css("#plan {line}")) > 0)
  expect tab.count(css(".legend li")) == drawn.size
  drawn.map(((_, kind)) => "{kind}: {tab.texts(css(".legend .key-{kind}")).join(", ")}")
}

test "the key has a sample of each line that's drawn, and of no other" {
  tab = open_tab("/")
  expect key_to_lines(tab)
    == ["typed: As typed", "gap: The gap", "suspect: Suspect leg", "trial: With 114 for 141"]
  tab.click("Accept 114 as the bearing of A6 → A7")
  expect key_to_lines(tab) == ["typed: As corrected", "shift: How each station moves, × 16"]
  tab.type("Slope, leg 4", "")
  expect key_to_lines(tab) == ["typed: As corrected"]
}

test "a correction is drawn just as the loop is once it's accepted, from above and from the side" {
  set_time_limit(120s)
  tab = open_tab("/")
  open_example(tab, "A reversed bearing")
  tab.click("Accept 168 as the bearing of B6 → B7")

  // The fourth and seventh legs were measured backward.
  (field, leg, text) = each(("Slope", 7, "-15"), ("Bearing", 4, "138"), ("Length", 3, "41.98"))
  tab.type("{field}, leg {leg}", text)
  tab.type("Facing", "30")
  expect tab.count(css(".typed-gap.is-ordinary")) == 0 and tab.count(css(".is-blunder")) == 1
  for rank in [4, 1] {
    tab.click(css(".suspects li:nth-child({rank}) .pick"))
    wait(1s)
    drawn = ["#plan", "#side"].map(panel => (panel, measure(tab, panel, ".remaining-gap")))
    closed_gaps = tab.count(css(".remaining-gap.is-ordinary"))
    expect closed_gaps == if rank == 1 { 2 } else { 0 }

    tab.click(css(".suspects li:nth-child({rank}) > button:last-child"))
    for (panel, remaining) in drawn { expect_line(tab, panel, ".typed-gap", remaining) }
    expect tab.count(css(".typed-gap.is-ordinary")) == closed_gaps
    expect (headline(tab) == "The loop closes") == (rank == 1)
    expect tab.count(css(".verdict.is-ordinary")) == if rank == 1 { 1 } else { 0 }
    tab.click("Undo")
  }
}

fn name_of_the_line(tab: BrowserTab) -> Text { tab.texts(css(".legend .key-typed")).join("") }

test "the key doesn't call a corrected loop as typed" {
  tab = open_tab("/")
  import_legs(tab, dropped_zero_legs)
  tab.click("Accept 2.09 as the length of A → B")
  expect name_of_the_line(tab) == "As corrected"
  tab.click("Undo")
  expect name_of_the_line(tab) == "As typed"
}

type Sequel = nothing | reload | unfinish | accept_another | type_over | remove_the_leg | new_loop

test "the key says that the loop is corrected just while a reading is crossed out" {
  set_time_limit(120s)
  tab = open_tab("/")
  (example, suspect, column, leg) = each(
    ("Swapped digits", "12.17 as the length of A1 → A2", "Length", 1),
    ("Swapped digits", "330 as the bearing of A10 → A1", "Bearing", 10),
    ("Two slips at once", "-26 as the slope of B5 → B6", "Slope", 5),
  )
  open_example(tab, example)
  tab.click("Accept {suspect}")
  sequel = Sequel.all[each(0..Sequel.all.size)]
  match sequel {
    :nothing => {}
    :reload => tab.reload()
    :unfinish => tab.type("Length, leg 2", "")
    :accept_another => {
      wait(1s)
      tab.click(css(".suspects li:first-child > button:last-child"))
      tab.type("{column}, leg {leg}", "12")
    }
    :type_over => tab.type("{column}, leg {leg}", "12")
    :remove_the_leg => act_on_leg(tab, leg, "Remove this leg")
    :new_loop => tab.click("New loop")
  }

  is_corrected = sequel is :nothing | :reload | :unfinish | :accept_another
  expect tab.count(css(".entry del")) == if is_corrected { 1 } else { 0 }
  expect name_of_the_line(tab) == if is_corrected { "As corrected" } else { "As typed" }
}

test "an unfinished loop is drawn to true north" {
  tab = open_tab("/")
  import_legs(tab, ["A B 10 000 0", "B C 10 090 0"])
  enter_declination(tab, "90")
  expect headline(tab) == "Not a loop yet" and tab.texts(css("#plan .north")) == ["N"]
  expect_line(tab, "#plan", ".typed", [(0.0, 0.0), (10.0, 0.0), (10.0, -10.0)])
}

// At 90 east, the compass's north is true east, and its east is true south.
test "the side view faces a true bearing, and the loop's heights stay" {
  tab = open_tab("/")
  enter_declination(tab, "90")
  expect tab.is_visible("Facing 000°")
  expect_line(tab, "#side", ".typed", cascade.map(place => (place.1, place.2)))
  tab.type("Facing", "90")
  expect_line(tab, "#side", ".typed", cascade.map(place => (place.0, place.2)))
}

test "the gap and a suspect's correction are turned with the loop" {
  tab = open_tab("/")
  enter_declination(tab, "90")
  tab.click(css(".suspects li:nth-child(2) .pick"))
  wait(1s)
  expect tab.texts(css(".legend .key-trial")) == ["With 330 for 303"]
  expect_line(tab, "#plan", ".typed", cascade.map(place => (place.1, -place.0)))
  expect_line(tab, "#plan", ".typed-gap", [(-4.06, 3.28), (0.0, 0.0)])
  expect_line(tab, "#plan", ".suspect", [(-11.92, -8.82), (-4.06, 3.28)])
  expect_line(tab, "#plan", ".trial", [(-11.92, -8.82), (0.57, -1.60)])
  expect_line(tab, "#side", ".remaining-gap", [(0.57, -0.03), (0.0, 0.0)])
}

test "a best fit is drawn to true north, but is still a compass reading" {
  tab = open_tab("/")
  import_legs(tab, square_with(["A B 10 000 0", "C B 10 310 0"]))
  enter_declination(tab, "-90")
  pick_best_fit(tab, 1)
  wait(1s)
  expect tab.texts(css(".legend .key-trial")) == ["With a best fit of 270.0 for 310"]
  expect_line(tab, "#plan", ".trial", [(-10.0, 0.0), (-10.0, 10.0), (0.0, 10.0), (0.0, 0.0)])
}

test "the stations' moves are turned with the loop" {
  tab = open_tab("/")
  open_example(tab, "A clean survey")
  enter_declination(tab, "90")
  expect tab.texts(css(".legend .key-shift")) == ["How each station moves, × 16"]
  expect_line(tab, "#plan", ".shifts > :last-child", [(-7.86, -11.93), (-7.78, -14.31)])
}
