// Steps and questions that the page tests share.
import csv
import test_tabs { BrowserTab, TestFile, css, role }

// The first length is really 2.09. It was miscopied as 2.90, and a spreadsheet dropped the zero.
pub const dropped_zero_legs: List<Text> = [
  "A B 2.9 072 2", "B C 7.67 082 -10", "C D 4.71 172 4", "D A 10.51 286 5",
]

pub const square: List<Text> = ["A B 10 000 0", "B C 10 090 0", "C D 10 180 0", "D A 10 270 0"]

// The square, with these in place of its first legs.
pub fn square_with(first_legs: [Text]) -> List<Text> { first_legs + square[first_legs.size..] }

pub fn headline(tab: BrowserTab) -> Text { tab.texts(css(".verdict h2")).join("") }

pub fn open_example(tab: BrowserTab, label: Str) {
  tab.click("Examples")
  tab.click(role(:menuitem, label))
}

pub fn gap(tab: BrowserTab) -> Text { tab.texts(css(".figure strong")).join("") }

pub fn detail(tab: BrowserTab) -> Text { tab.texts(css(".verdict [role=status] p")).join("") }

// What's in each field of the first legs, a row at a time.
pub fn entries(tab: BrowserTab, legs: Int) -> List<Text> {
  columns = ["From", "To", "Length", "Bearing", "Slope"]
  List.filled_by(legs * 5, i => tab.value("{columns[i % 5]}, leg {i / 5 + 1}"))
}

pub fn type_leg(tab: BrowserTab, leg: Int, length: Str, bearing: Str, slope: Str) {
  for (column, text) in [("Length", length), ("Bearing", bearing), ("Slope", slope)] {
    tab.type("{column}, leg {leg}", text)
    tab.press("enter")
  }
}

pub fn act_on_leg(tab: BrowserTab, leg: Int, action: Str) {
  tab.click("Actions for leg {leg}")
  tab.click(role(:menuitem, action))
}

pub fn import_legs(tab: BrowserTab, lines: [Text]) {
  tab.click("Import")
  tab.paste("Legs", lines.join("\n"))
  tab.click("Use these legs")
}

pub fn enter_declination(tab: BrowserTab, text: Str) {
  tab.type("Declination", text)
  tab.press("enter")
}

pub fn enter_error(tab: BrowserTab, instrument: Str, text: Str) {
  tab.type("{instrument} error", text)
  tab.press("enter")
}

// Presses a download's button, which has to give just one file.
pub fn download(tab: BrowserTab, button: Str) -> TestFile {
  earlier = tab.downloads().size
  tab.click(button)
  [file] = tab.downloads()[earlier..] else panic("{button} should give one file")
  file
}

// The cells of each line of a download, beginning with its headings.
pub fn download_cells(tab: BrowserTab, button: Str) -> List<List<Text>> {
  file = download(tab, button)
  expect file.body.starts_with("\u{feff}")
  csv.rows(file.text(), ',')
}

// The same, with a bar between the cells, since a cell may have a comma.
pub fn download_lines(tab: BrowserTab, button: Str) -> List<Text> {
  download_cells(tab, button).map(cells => cells.join("|"))
}

pub fn mark_leg(tab: BrowserTab, leg: Int) {
  act_on_leg(tab, leg, "Mark all three as matching the notes")
}

pub fn toggle_mark(tab: BrowserTab, column: Str, leg: Int) {
  tab.click("Actions for leg {leg}")
  tab.click(role(:menuitemcheckbox, "{column} matches the notes"))
  tab.press("escape")
}

// The labels of the fields that have a tick, in the first legs. No other field may have one.
pub fn marks(tab: BrowserTab, legs: Int) -> List<Text> {
  labels = List.filled_by(legs * 3, i => "{["Length", "Bearing", "Slope"][i % 3]}, leg {i / 3 + 1}")
  ticked =
    labels.filter(label => tab.count(css("[aria-label='{label}'][aria-description] + .tick")) == 1)
  expect ticked.size == tab.count(css(".tick"))
    and ticked.size == tab.count(css("[aria-description]"))
  ticked
}

pub fn mark_suspect(tab: BrowserTab, rank: Int) {
  tab.click(css(".suspects li:nth-child({rank}) > button", text: "Matches notes"))
}

// Each line that's shown of the readings to resurvey.
pub fn to_resurvey(tab: BrowserTab) -> List<Text> {
  [names, now, best, left] = [
    ".what strong",
    ".change > :first-child",
    ".change > :last-child",
    ".remaining strong",
  ].map(part => tab.texts(css(".resurvey {part}"))) else panic("a line has four parts")
  List.filled_by(names.size, i => "{names[i]}: {now[i]}, {best[i]}, {left[i]}")
}

pub fn pick_best_fit(tab: BrowserTab, rank: Int) {
  tab.click(css(".resurvey li:nth-child({rank}) .pick"))
}

// Each row of the adjusted stations.
pub fn stations(tab: BrowserTab) -> List<Text> {
  tab.texts(css(".adjustment tbody :is(td, th)"))
    .filter(text => text != "")
    .chunks(5)
    .map(row => row.join(" "))
}
