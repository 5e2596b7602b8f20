import csv
import test_tabs { css, open_tab }
import ../steps { entries, open_example }

with test_tabs

test "an ordinary gap is spread over the stations, and not over the readings" {
  tab = open_tab("/")
  expect tab.count(css(".adjustment")) == 0
  open_example(tab, "A clean survey")
  expect tab.texts(css(".adjustment tbody :is(td, th)"))
      .filter(text => text != "")
      .chunks(5)
      .map(row => row.join(" "))
    == [
      "A1 0.00 0.00 0.00 0.00",
      "A2 6.73 8.91 -1.57 0.02",
      "A3 4.17 17.34 -4.09 0.03",
      "A4 13.00 23.99 -5.64 0.05",
      "A5 24.45 21.97 -10.33 0.07",
      "A6 27.95 14.51 -14.89 0.08",
      "A7 37.97 10.05 -13.15 0.10",
      "A8 33.09 -0.95 -8.53 0.12",
      "A9 21.08 -4.40 -6.54 0.14",
      "A10 12.08 -7.86 -2.03 0.15",
    ]
  expect entries(tab, 1) == ["A1", "A2", "11.27", "037", "-08"]
}

test "the stations can be downloaded" {
  tab = open_tab("/")
  open_example(tab, "A clean survey")
  (unit, headings) = each(
    ("meters", "name,east (m),north (m),up (m),moved (m)"),
    ("feet", "name,east (ft),north (ft),up (ft),moved (ft)"),
  )
  tab.type("Unit of length", unit)
  tab.click("Download CSV")
  lines = csv.rows(tab.downloads()[0].text(), ',').map(cells => cells.join(","))
  expect lines.size == 11 and lines[0] == headings
  expect lines[7] == "A7,37.97,10.05,-13.15,0.10"
}

test "a wide gap that's expected is spread in every direction" {
  tab = open_tab("/")
  tab.type("Compass error", "3")
  tab.press("enter")

  // A10 is 100.85 m round the 115.42 m, so it takes back 87% of 3.283 west, 4.063 south and 0.032
  // down.
  cells = tab.texts(css(".adjustment tbody :is(td, th)")).filter(text => text != "")
  expect cells[45..] == ["A10", "11.69", "-8.37", "-2.03", "4.56"]
}

test "each download says that it's UTF-8, so that a spreadsheet keeps its accents and degree signs" {
  tab = open_tab("/")
  open_example(tab, "A clean survey")
  tab.click(each("Download", "Download CSV"))
  expect tab.downloads()[0].body.starts_with("\u{feff}")
}
