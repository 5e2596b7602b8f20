// Legs as lines of text, for pasting in.
import csv
import unicode
import ../rules/closure { most_legs }
import ../rules/reading { Unit, parse_thousandths }
import ../rules/row { Row }
import ./cells { are_blank, are_words, cells_between, five_words, has_a_length, numbers_in }
import ./headings { are_usual_headings, check_unit }
import ./unreadable { Unreadable }

// Each line has from, to, length, bearing and slope. The readings are taken just as they're
// written, and a bad one is left for the notebook to point out. Lengths will be read in `unit`.
pub fn read_rows(text: Str, unit: Unit) -> List<Row> {
  var rows = List<Row>()
  plain = text.replace("\r\n", "\n").replace("\r", "\n")
  lines = plain.lines()
  has_semicolons = has_semicolon_columns(lines)
  for index, line in lines {
    cells = if has_semicolons and semicolon_row(line) is some(row) {
      row
    } else {
      if unicode.trim(line).is_empty() or is_a_comment(line) { continue }
      if is_a_command(line) { fail Unreadable.survex_command(index + 1) }
      five_cells(line) else fail Unreadable.not_five_columns(index + 1)
    }

    if are_blank(cells) { continue }
    are_headings = rows.is_empty() and are_words(cells)
    if are_headings and not are_usual_headings(cells) {
      fail Unreadable.strange_headings(index + 1)
    }

    // Headings that have a blank or come further down are kept as a bad leg, but their units count.
    if numbers_in(cells) == 0 {
      for heading in cells[2..] { check_unit(heading, index + 1, unit) }
    }

    if are_headings { continue }
    if rows.size == most_legs { fail Unreadable.too_many_legs }
    rows.push(Row(cells[0], cells[1], cells[2], cells[3], cells[4]))
  }

  if rows.is_empty() { fail Unreadable.no_legs }
  rows
}

// A semicolon also begins a Survex comment, so a line with four of them may be read in two ways.
// The legs settle it. Semicolons separate the columns if a leg can only be read so, or if no leg
// is plainly written in another way.
fn has_semicolon_columns(lines: [Str]) -> Bool {
  var has_other_legs = false
  for line in lines {
    if is_a_comment(line) or is_a_command(line) { continue }
    cells = five_cells(line) else continue
    if are_blank(cells) or are_words(cells) { continue }
    between = cells_between(line, ';')
    if between == cells { return true }
    if between is none or numbers_in(cells) == 3 or ends_in_a_space(line.cut(';').0) {
      has_other_legs = true
    }
  }

  not has_other_legs
}

// Even among such rows, a whole Survex leg that's set apart from its comment isn't a station's
// name.
fn semicolon_row(line: Str) -> List<Text>? {
  before = line.cut(';').0
  if ends_in_a_space(before) and five_words(before) is some(words) and numbers_in(words) == 3 {
    return none
  }

  cells_between(line, ';')
}

fn is_a_comment(line: Str) -> Bool { unicode.trim(line).starts_with(";") }

const survex_commands: List<Text> = [
  "alias", "begin", "calibrate", "cartesian", "case", "copyright", "cs", "data", "date",
  "declination", "default", "end", "entrance", "equate", "export", "fix", "flags", "include",
  "infer", "instrument", "prefix", "ref", "require", "sd", "set", "solve", "team", "title",
  "truncate", "units",
]

// In a sheet, a station's name may begin with a star. But Survex has tabs too, so with those only
// the word after the star can tell.
fn is_a_command(line: Str) -> Bool {
  command = unicode.trim(line).strip_prefix("*") else return false
  before = line.cut(';').0
  if cells_between(before, ',') is not none { return false }
  word = unicode.split_prefix_where(command.trim(), unicode.is_letter).0
  cells_between(before, '\t') is none or survex_commands.has(word.lower_ascii())
}

fn ends_in_a_space(text: Str) -> Bool { text.ends_with(" ") or text.ends_with("\t") }

fn five_cells(line: Str) -> List<Text>? {
  whole = split_in_five(line)
  (before, some(_)) = line.cut(';') else return whole
  leg = leg_before_comment(before) else return whole
  row = whole else return leg

  // The semicolon may instead be part of a heading, a mistyped number or a long name.
  if are_usual_headings(row) { return row }
  if ends_in_a_space(before) { return leg }
  is_in_a_name = numbers_in(leg) == 0 and has_a_length(row)
  if is_in_a_name or has_a_mistyped_number(row) { row } else { leg }
}

// Whether the first semicolon stands for a decimal mark, as in 5;5.
fn has_a_mistyped_number(cells: [Text]) -> Bool {
  slip = cells.first_where(cell => cell.has(';')) else return false
  not slip.ends_with(";") and parse_thousandths(slip.replace(";", ".")) is not none
}

// `before` is what a line has before its first semicolon, which may be inside a quoted cell.
fn leg_before_comment(before: Str) -> List<Text>? {
  parts = unicode.split_where(before, c => c is ',' | '\t')
  if parts.any(part => unicode.trim(part).starts_with("\"")) { return none }
  words = five_words(before) else return split_in_five(before)

  // A sheet may have a space after each comma, and a Survex leg may have decimal commas.
  cells = cells_between(before, ',') else return words
  if numbers_in(cells) >= numbers_in(words) { cells } else { words }
}

// A comma may be a decimal mark, so it's tried after the separators that can't be.
fn split_in_five(line: Str) -> List<Text>? {
  for separator in [csv.Separator('\t'), ';', ','] {
    if cells_between(line, separator) is some(cells) { return cells }
  }

  five_words(line.cut(';').0)
}
