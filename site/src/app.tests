// The figures here were worked out by a separate program.
import test_tabs { css, open_tab }
import ./steps { headline, open_example }

with test_tabs

test "the page opens on a loop with one slip in it" {
  tab = open_tab("/")
  expect headline(tab) == "Suspect the bearing of A5 → A6"
  expect tab.has_text(
    css(".verdict"),
    "Of 63 corrections tried, just one closes the loop: 155 in place of 335.",
  )
  expect tab.texts(css(".figure > *")) == ["16.55 m", "gap in 115.42 m, or 14.34%"]
}

test "each example gets its own verdict" {
  tab = open_tab("/")
  open_example(tab, "Swapped digits")
  expect headline(tab) == "Suspect the bearing of B6 → B7"
  open_example(tab, "A wrong sign")
  expect headline(tab) == "2 slips could each explain it"
  open_example(tab, "Two slips at once")
  expect headline(tab) == "No single slip explains it"
  open_example(tab, "A clean survey")
  expect headline(tab) == "The loop closes"
  expect tab.texts(css(".figure > *")) == ["0.17 m", "gap in 115.42 m, or 0.15%"]
}
