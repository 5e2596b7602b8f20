import test_tabs { css, open_tab }
import ../steps { enter_declination, import_legs, open_example, square_with }

with test_tabs

test "each view says how its part of the gap compares with the expected error" {
  tab = open_tab("/")
  expect tab.texts(css("#plan figcaption div > *"))
    == ["5.22 m off, toward 219°", "Beyond the 1.54 m expected"]
  expect tab.texts(css("#side figcaption div > *"))
    == ["0.03 m too low", "Within the 0.98 m expected"]
  open_example(tab, "Two slips at once")
  expect tab.texts(css("#side figcaption div > *"))
    == ["12.43 m too high", "Beyond the 1.14 m expected"]
}

test "a close-up draws a small gap to scale, and points toward a wide one" {
  tab = open_tab("/")
  open_example(tab, "A wrong sign")
  expect tab.attribute(css("#plan .loop-end"), "transform") == "rotate(236)"
  reach = tab.attribute(css("#plan .loop-end circle"), "cy")?.to_float() else panic("there's a dot")
  expect reach.is_near(-24.0 * 0.46 / 1.40, 0.01)
  expect tab.attribute(css("#side .loop-end"), "transform") == "rotate(180)"
  expect tab.count(css("#side .loop-end path")) == 1
}

test "the gap's direction is to true north" {
  tab = open_tab("/")
  import_legs(tab, square_with(["A B 10.3 000 0"]))
  enter_declination(tab, "-12,2")
  expect tab.texts(css("figcaption strong")) == ["0.30 m off, toward 348°", "No gap"]
  expect tab.attribute(css("#plan .loop-end"), "transform") == "rotate(348)"
}
