import test_tabs { css, open_tab }
import ../steps {
  download, download_cells, download_lines, enter_declination, enter_error, entries, gap, headline,
  import_legs, open_example, square, square_with, stations,
}

with test_tabs

test "an ordinary gap is spread over the stations, and not over the readings" {
  tab = open_tab("/")
  expect tab.count(css(".adjustment")) == 0
  open_example(tab, "A clean survey")
  expect stations(tab) == [
    "A1 0.00 0.00 0.00 0.00",
    "A2 6.73 8.91 -1.57 0.02",
    "A3 4.17 17.34 -4.09 0.03",
    "A4 13.00 23.99 -5.64 0.05",
    "A5 24.45 21.97 -10.33 0.07",
    "A6 27.95 14.51 -14.89 0.08",
    "A7 37.97 10.05 -13.15 0.10",
    "A8 33.09 -0.95 -8.53 0.12",
    "A9 21.08 -4.40 -6.54 0.14",
    "A10 12.08 -7.86 -2.03 0.15",
  ]
  expect entries(tab, 1) == ["A1", "A2", "11.27", "037", "-08"]
}

test "the stations can be downloaded" {
  tab = open_tab("/")
  open_example(tab, "A clean survey")
  (unit, headings) = each(
    ("meters", "name|east (m)|north (m)|up (m)|moved (m)"),
    ("feet", "name|east (ft)|north (ft)|up (ft)|moved (ft)"),
  )
  tab.type("Unit of length", unit)
  lines = download_lines(tab, "Download CSV")
  expect lines.size == 11 and lines[0] == headings
  expect lines[7] == "A7|37.97|10.05|-13.15|0.10"
}

test "a wide gap that's expected is spread in every direction" {
  tab = open_tab("/")
  enter_error(tab, "Compass", "3")

  // A10 is 100.85 m round the 115.42 m, so it takes back 87% of 3.283 west, 4.063 south and 0.032
  // down.
  expect stations(tab)[9..] == ["A10 11.69 -8.37 -2.03 4.56"]
}

test "each download says that it's UTF-8, so that a spreadsheet keeps its accents and degree signs" {
  tab = open_tab("/")
  open_example(tab, "A clean survey")
  expect download(tab, each("Download", "Download CSV")).body.starts_with("\u{feff}")
}

test "the stations and their download are to true north" {
  tab = open_tab("/")
  import_legs(tab, square)
  enter_declination(tab, "30")
  expect headline(tab) == "The loop closes" and gap(tab) == "0.00 m"
  turned: List<Text> = [
    "A 0.00 0.00 0.00 0.00",
    "B 5.00 8.66 0.00 0.00",
    "C 13.66 3.66 0.00 0.00",
    "D 8.66 -5.00 0.00 0.00",
  ]
  expect stations(tab) == turned
  lines = download_cells(tab, "Download CSV").map(cells => cells.join(" "))
  expect lines[0] == "name east (m) north (m) up (m) moved (m)" and lines[1..] == turned

  tab.click("Undo")
  expect stations(tab)[1] == "B 0.00 10.00 0.00 0.00"
  tab.click("Redo")
  tab.reload()
  expect tab.value("Declination") == "30" and stations(tab) == turned
}

test "a gap is spread round the turned loop" {
  tab = open_tab("/")
  import_legs(tab, square_with(["A B 10.3 000 0"]))
  enter_declination(tab, "-12,2")
  expect headline(tab) == "The loop closes"
  expect stations(tab)[1..]
    == ["B -2.16 9.99 0.00 0.08", "C 7.63 12.03 0.00 0.15", "D 9.76 2.19 0.00 0.23"]
}

test "a plumbed leg stays plumb, and a backward one is turned the same way as the rest" {
  tab = open_tab("/")
  enter_declination(tab, "20")
  import_legs(tab, ["A B 10 350 30", "C B 5 000 +90", "C A 8.66 170 0"])
  expect tab.value("Declination") == "20"
  expect stations(tab)[1..] == ["B 1.50 8.53 5.00 0.00", "C 1.50 8.53 0.00 0.00"]
}

test "a refused declination leaves the stations, and a blank one turns them back" {
  tab = open_tab("/")
  import_legs(tab, square)
  for text in ["-180", "180.001", "2 W", "1.2345"] {
    enter_declination(tab, text)
    expect stations(tab)[1] == "B 0.00 -10.00 0.00 0.00"
    expect tab.count(css(".declination [role=alert]")) == if text == "-180" { 0 } else { 1 }
  }

  enter_declination(tab, "")
  expect stations(tab)[1] == "B 0.00 10.00 0.00 0.00"
}

test "all of the stations' columns are in view on a phone" {
  tab = open_tab("/")
  tab.resize(360, 800)
  open_example(tab, "A clean survey")
  enter_declination(tab, "-12.2")
  table = tab.bounding_box(css(".adjustment table"))
  expect table.x >= 0.0 and table.x + table.width <= 360.0
}

test "a station's name is downloaded as it was typed, unless it would run as a formula" {
  tab = open_tab("/")
  import_legs(tab, ["1.1 1.10 10 000 0", "1.10 01 10 090 0", "01 =A1 10 180 0", "=A1 1.1 10 270 0"])
  expect download_cells(tab, "Download CSV")[1..].map(cells => cells[..4].join(" "))
    == ["1.1 0.00 0.00 0.00", "1.10 0.00 10.00 0.00", "01 10.00 10.00 0.00", "'=A1 10.00 0.00 0.00"]
  expect download_cells(tab, "Download")[1..].map(cells => cells[0])
    == ["1.1", "1.10", "01", "'=A1"]
}

test "each leg keeps its spelling of a name, and the stations' download has the first" {
  tab = open_tab("/")
  import_legs(tab, ["a1 B 10 000 0", "b C 10 090 0", "C D 10 180 0", "D A1 10 270 0"])
  expect headline(tab) == "The loop closes"
  expect download_cells(tab, "Download CSV")[1..].map(cells => cells[0]) == ["a1", "B", "C", "D"]
  expect download_cells(tab, "Download")[1..].map(cells => cells[..2].join(" "))
    == ["a1 B", "b C", "C D", "D A1"]
}
