// Cuts text into five cells: from, to, length, bearing and slope.
import csv
import unicode
import ../rules/reading { parse_thousandths }

// This is how Survex has them.
pub fn five_words(text: Str) -> List<Text>? {
  words = unicode.trim(text).words().list()
  if words.size == 5 { words.map(word => Text(word)) } else { none }
}

pub fn cells_between(line: Str, separator: csv.Separator) -> List<Text>? {
  // A spreadsheet puts an inch mark on the clipboard without quoting its cell.
  quoted = csv.repair(line, separator, csv.Leniency { quotes: :allow_bare })
  cells = try (csv.rows(quoted, separator) catch _ { return none }).first()
  if cells.size != 5 { return none }
  cells.map(cell => Text(unicode.trim(csv.unescape_formula(cell))))
}

pub fn are_blank(cells: [Text]) -> Bool { cells.all(cell => cell.is_empty()) }

// The rest look only at the readings' columns.
pub fn are_words(cells: [Text]) -> Bool {
  cells[2..].all(cell => not cell.is_empty() and parse_thousandths(cell) is none)
}

pub fn numbers_in(cells: [Text]) -> Int {
  cells[2..].count(cell => parse_thousandths(cell) is not none)
}

pub fn has_a_length(cells: [Text]) -> Bool { parse_thousandths(cells[2]) is not none }
