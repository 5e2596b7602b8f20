// Legs as lines of text, for pasting in.
import csv
import unicode
import ./closure { most_legs }
import ./reading { Field, Unit, parse_thousandths }
import ./row { Row }

// A Size is a line's number, from 1, and a Text is a heading.
pub type Unreadable =
  | not_five_columns(Size)
  | survex_command(Size)
  | strange_headings(Size)
  | other_unit(Size, Text, Unit)
  | strange_unit(Size, Text, Field)
  | no_legs
  | too_many_legs

// Each line has from, to, length, bearing and slope. The readings are taken just as they're
// written, and a bad one is left for the notebook to point out. Lengths will be read in `unit`.
pub fn read_rows(text: Str, unit: Unit) -> List<Row> {
  var rows = List<Row>()
  plain = text.replace("\r\n", "\n").replace("\r", "\n")
  lines = plain.lines()
  has_semicolons = has_semicolon_columns(lines)
  for index, line in lines {
    cells = if has_semicolons and semicolon_row(line) is some(row) {
      row
    } else {
      if unicode.trim(line).is_empty() or is_a_comment(line) { continue }
      if is_a_command(line) { fail Unreadable.survex_command(index + 1) }
      five_cells(line) else fail Unreadable.not_five_columns(index + 1)
    }

    if are_blank(cells) { continue }
    are_headings = rows.is_empty() and are_words(cells)
    if are_headings and not are_usual_headings(cells) {
      fail Unreadable.strange_headings(index + 1)
    }

    // Headings that have a blank or come further down are kept as a bad leg, but their units count.
    if numbers_in(cells) == 0 {
      for heading in cells[2..] { check_unit(heading, index + 1, unit) }
    }

    if are_headings { continue }
    if rows.size == most_legs { fail Unreadable.too_many_legs }
    rows.push(Row(cells[0], cells[1], cells[2], cells[3], cells[4]))
  }

  if rows.is_empty() { fail Unreadable.no_legs }
  rows
}

// A semicolon also begins a Survex comment, so a line with four of them may be read in two ways.
// The legs settle it. Semicolons separate the columns if a leg can only be read so, or if no leg
// is plainly written in another way.
fn has_semicolon_columns(lines: [Str]) -> Bool {
  var has_other_legs = false
  for line in lines {
    if is_a_comment(line) or is_a_command(line) { continue }
    cells = five_cells(line) else continue
    if are_blank(cells) or are_words(cells) { continue }
    between = cells_between(line, ';')
    if between == cells { return true }
    if between is none or numbers_in(cells) == 3 or ends_in_a_space(line.cut(';').0) {
      has_other_legs = true
    }
  }

  not has_other_legs
}

// Even among such rows, a whole Survex leg that's set apart from its comment isn't a station's
// name.
fn semicolon_row(line: Str) -> List<Text>? {
  before = line.cut(';').0
  if ends_in_a_space(before) and five_words(before) is some(words) and numbers_in(words) == 3 {
    return none
  }

  cells_between(line, ';')
}

fn is_a_comment(line: Str) -> Bool { unicode.trim(line).starts_with(";") }

const survex_commands: List<Text> = [
  "alias", "begin", "calibrate", "cartesian", "case", "copyright", "cs", "data", "date",
  "declination", "default", "end", "entrance", "equate", "export", "fix", "flags", "include",
  "infer", "instrument", "prefix", "ref", "require", "sd", "set", "solve", "team", "title",
  "truncate", "units",
]

// In a sheet, a station's name may begin with a star. But Survex has tabs too, so with those only
// the word after the star can tell.
fn is_a_command(line: Str) -> Bool {
  command = unicode.trim(line).strip_prefix("*") else return false
  before = line.cut(';').0
  if cells_between(before, ',') is not none { return false }
  word = unicode.split_prefix_where(command.trim(), unicode.is_letter).0
  cells_between(before, '\t') is none or survex_commands.has(word.lower_ascii())
}

fn ends_in_a_space(text: Str) -> Bool { text.ends_with(" ") or text.ends_with("\t") }

fn are_blank(cells: [Text]) -> Bool { cells.all(cell => cell.is_empty()) }

// These two look only at the readings' columns.
fn are_words(cells: [Text]) -> Bool { cells[2..].all(cell => is_a_word(cell)) }

fn numbers_in(cells: [Text]) -> Int {
  cells[2..].count(cell => parse_thousandths(cell) is not none)
}

fn has_a_length(cells: [Text]) -> Bool { parse_thousandths(cells[2]) is not none }

fn five_cells(line: Str) -> List<Text>? {
  whole = split_in_five(line)
  (before, some(_)) = line.cut(';') else return whole
  leg = leg_before_comment(before) else return whole
  row = whole else return leg

  // The semicolon may instead be part of a heading, a mistyped number or a long name.
  if are_usual_headings(row) { return row }
  if ends_in_a_space(before) { return leg }
  is_in_a_name = numbers_in(leg) == 0 and has_a_length(row)
  if is_in_a_name or has_a_mistyped_number(row) { row } else { leg }
}

// Whether the first semicolon stands for a decimal mark, as in 5;5.
fn has_a_mistyped_number(cells: [Text]) -> Bool {
  slip = cells.first_where(cell => cell.has(';')) else return false
  not slip.ends_with(";") and parse_thousandths(slip.replace(";", ".")) is not none
}

// `before` is what a line has before its first semicolon, which may be inside a quoted cell.
fn leg_before_comment(before: Str) -> List<Text>? {
  parts = unicode.split_where(before, c => c is ',' | '\t')
  if parts.any(part => unicode.trim(part).starts_with("\"")) { return none }
  words = five_words(before) else return split_in_five(before)

  // A sheet may have a space after each comma, and a Survex leg may have decimal commas.
  cells = cells_between(before, ',') else return words
  if numbers_in(cells) >= numbers_in(words) { cells } else { words }
}

// A comma may be a decimal mark, so it's tried after the separators that can't be.
fn split_in_five(line: Str) -> List<Text>? {
  for separator in [csv.Separator('\t'), ';', ','] {
    if cells_between(line, separator) is some(cells) { return cells }
  }

  five_words(line.cut(';').0)
}

// This is how Survex has them.
fn five_words(text: Str) -> List<Text>? {
  words = unicode.trim(text).words().list()
  if words.size == 5 { words.map(word => Text(word)) } else { none }
}

fn cells_between(line: Str, separator: csv.Separator) -> List<Text>? {
  // A spreadsheet puts an inch mark on the clipboard without quoting its cell.
  quoted = csv.repair(line, separator, csv.Leniency { quotes: :allow_bare })
  cells = try (csv.rows(quoted, separator) catch _ { return none }).first()
  if cells.size != 5 { return none }
  cells.map(cell => Text(unicode.trim(csv.unescape_formula(cell))))
}

fn is_a_word(cell: Str) -> Bool { not cell.is_empty() and parse_thousandths(cell) is none }

// Columns in another order would be taken for blunders, so headings have to show that they aren't.
fn are_usual_headings(cells: [Text]) -> Bool {
  is_called(cells[0], ["from", "start"])
    and is_called(cells[1], ["to", "end"])
    and field_called(cells[2]) == :length
    and field_called(cells[3]) == :bearing
    and field_called(cells[4]) == :slope
}

fn field_called(heading: Str) -> Field? {
  if is_called(heading, ["len", "tape", "dist"]) { return :length }
  if is_called(heading, ["bear", "comp", "azi"]) { return :bearing }
  if is_called(heading, ["slope", "clino", "inc", "grad"]) { return :slope }
  none
}

fn is_called(heading: Str, beginnings: [Str]) -> Bool {
  beginnings.any(beginning => heading.lower_ascii().starts_with(beginning))
}

// Fails unless all that a reading's heading has in brackets is the unit that it would be read in.
fn check_unit(heading: Str, line: Size, unit: Unit) {
  field = field_called(heading) else return
  names = names_in_brackets(heading)
  if field == :length {
    if names.all(name => unit_called(name) == unit) { return }
    if unit_called(names[0]) is some(other) and names.all(name => unit_called(name) == other) {
      fail Unreadable.other_unit(line, heading, other)
    }
  } else if names.all(name => name is "°" | "deg" | "degrees") {
    return
  }

  fail Unreadable.strange_unit(line, heading, field)
}

table unit_called(name: Str) -> Unit? {
  "m" or "meters" or "metres" => :meters
  "ft" or "feet"              => :feet
  else                        => none
}

// Full-width brackets count too. One that's left open gives an empty name, which is no unit's.
fn names_in_brackets(heading: Str) -> List<Text> {
  plain = unicode.nfkc(heading).replace("[", "(").replace("]", ")")
  plain.split('(').list()[1..].map(part => {
    if part.cut(')') is (name, some(_)) { unicode.name_key(name) } else { "" }
  })
}
