// Decides what a line of imported text holds. A semicolon may separate columns, begin a Survex
// comment or be part of a cell, and only this file says which.
import unicode
import ../rules/reading { parse_thousandths }
import ./cells { are_blank, are_words, cells_between, five_words, has_a_length, numbers_in }
import ./headings { are_usual_headings }

// `before` is what the line has before its first semicolon, or all of it if it has none.
pub type Line { text: Str, before: Str }

pub fn Line.new(text: Str) -> Line { Line { text, before: text.cut(';').0 } }

// There are always five cells.
pub type Content = nothing | command | cells(List<Text>) | not_five_columns

// The first rule that applies wins.
pub fn Line.content(self, has_semicolon_columns: Bool) -> Content {
  // 1. Among rows with semicolons, five cells between semicolons are another, even if the first is
  // blank. But a whole Survex leg that's set apart from its comment isn't a station's name.
  if has_semicolon_columns and not @is_plainly_survex() and cells_between(@text, ';') is some(row) {
    return :cells(row)
  }

  // 2. A line that's blank, or that begins with a semicolon, holds nothing.
  if unicode.trim(@before).is_empty() { return :nothing }

  // 3. A Survex command is never a leg.
  if @is_a_command() { return :command }

  // 4. The line may be five cells as a whole, or five cells and a comment. If just one of those
  // fits, it's taken.
  (whole, commented) = (@cells_of_the_whole(), @cells_before_a_comment())
  leg = commented else return :cells(whole else return :not_five_columns)
  row = whole else return :cells(leg)

  // 5. Both fit. Among the usual headings, the semicolon is part of one.
  if are_usual_headings(row) { return :cells(row) }

  // 6. After a space or a tab, it begins a comment.
  if @has_space_before_semicolon() { return :cells(leg) }

  // 7. It's part of a long name, if the readings come after it.
  if numbers_in(leg) == 0 and has_a_length(row) { return :cells(row) }

  // 8. It's a slip, if it stands for a decimal mark, as in 5;5.
  if has_a_mistyped_number(row) { return :cells(row) }

  // 9. Otherwise it begins a comment.
  :cells(leg)
}

// Whether rule 1 applies to these lines, which is settled by reading each without it. Semicolons
// separate the columns if a leg can only be read so, or if no leg is plainly written in another
// way.
pub fn have_semicolon_columns(lines: [Str]) -> Bool {
  var has_other_legs = false
  for text in lines {
    line = Line(text)
    :cells(cells) = line.content(false) else continue
    if are_blank(cells) or are_words(cells) { continue }
    between = cells_between(text, ';')
    if between == cells { return true }
    if between is none or numbers_in(cells) == 3 or line.has_space_before_semicolon() {
      has_other_legs = true
    }
  }

  not has_other_legs
}

fn Line.has_semicolon(self) -> Bool { @before.size < @text.size }

fn Line.has_space_before_semicolon(self) -> Bool {
  @has_semicolon() and (@before.ends_with(" ") or @before.ends_with("\t"))
}

fn Line.is_plainly_survex(self) -> Bool {
  @has_space_before_semicolon() and five_words(@before) is some(words) and numbers_in(words) == 3
}

const survex_commands: List<Text> = [
  "alias", "begin", "calibrate", "cartesian", "case", "copyright", "cs", "data", "date",
  "declination", "default", "end", "entrance", "equate", "export", "fix", "flags", "include",
  "infer", "instrument", "prefix", "ref", "require", "sd", "set", "solve", "team", "title",
  "truncate", "units",
]

// In a sheet, a station's name may begin with a star. But Survex has tabs too, so with those only
// the word after the star can tell.
fn Line.is_a_command(self) -> Bool {
  command = unicode.trim(@before).strip_prefix("*") else return false
  if cells_between(@before, ',') is not none { return false }
  word = unicode.split_prefix_where(command.trim(), unicode.is_letter).0
  cells_between(@before, '\t') is none or survex_commands.has(word.lower_ascii())
}

// A comma may be a decimal mark, so it's tried after the separators that can't be. Survex's words
// come last, and never take in a semicolon.
fn Line.cells_of_the_whole(self) -> List<Text>? {
  if cells_between(@text, '\t') is some(cells) { return cells }
  if cells_between(@text, ';') is some(cells) { return cells }
  if cells_between(@text, ',') is some(cells) { return cells }
  five_words(@before)
}

fn Line.cells_before_a_comment(self) -> List<Text>? {
  if not @has_semicolon() { return none }

  // After an opening quote, the semicolon may be inside a cell.
  parts = unicode.split_where(@before, c => c is ',' | '\t')
  if parts.any(part => unicode.trim(part).starts_with("\"")) { return none }

  // A sheet may have a space after each comma, and a Survex leg may have decimal commas.
  if five_words(@before) is some(words) {
    cells = cells_between(@before, ',') else return words
    return if numbers_in(cells) >= numbers_in(words) { cells } else { words }
  }

  cells_between(@before, '\t') else try cells_between(@before, ',')
}

fn has_a_mistyped_number(cells: [Text]) -> Bool {
  slip = cells.first_where(cell => cell.has(';')) else return false
  not slip.ends_with(";") and parse_thousandths(slip.replace(";", ".")) is not none
}
