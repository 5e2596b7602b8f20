// The figures here were worked out by a separate program.
import test_tabs { css, open_tab }
import ../steps { detail, gap, headline, import_legs, open_example, to_resurvey }

with test_tabs

test "the page opens on a loop with one slip in it" {
  tab = open_tab("/")
  expect headline(tab) == "Suspect the bearing of A6 → A7"
  expect tab.has_text(
    css(".verdict"),
    "Of 62 corrections tried, just one closes the loop: 114 in place of 141.",
  )
  expect tab.texts(css(".figure > *")) == ["5.22 m", "gap in 115.42 m, or 4.52%"]
}

test "each example gets its own verdict" {
  tab = open_tab("/")
  open_example(tab, "A reversed bearing")
  expect headline(tab) == "Suspect the bearing of B6 → B7"
  open_example(tab, "A wrong sign")
  expect headline(tab) == "2 slips could each explain it"
  open_example(tab, "Two slips at once")
  expect headline(tab) == "No single slip explains it"
  open_example(tab, "A misread compass")
  expect headline(tab) == "2 readings are worth resurveying"
  open_example(tab, "A clean survey")
  expect headline(tab) == "The loop closes"
  expect tab.texts(css(".figure > *")) == ["0.17 m", "gap in 115.42 m, or 0.15%"]
}

test "From and To copied the wrong way round isn't tried" {
  tab = open_tab("/")
  import_legs(tab, ["B A 10 000 +10", "B C 10 090 0", "C D 10 180 -10", "D A 10 270 0"])
  expect headline(tab) == "No single slip explains it" and gap(tab) == "20.00 m"
  expect detail(tab).contains("Of 15 corrections tried") and to_resurvey(tab) == []
  expect tab.texts(css(".suspects .remaining strong"))[0] == "3.47 m left"
}
