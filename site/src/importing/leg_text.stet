// Reads the text that's given to Import as the rows of a notebook.
import ../rules/closure { most_legs }
import ../rules/reading { Unit }
import ../rules/row { Row }
import ./cells { are_blank, are_words, numbers_in }
import ./headings { are_usual_headings, check_unit }
import ./line { Line, have_semicolon_columns }
import ./unreadable { Unreadable }

// Each line has from, to, length, bearing and slope. The readings are taken just as they're
// written, and a bad one is left for the notebook to point out. Lengths will be read in `unit`.
pub fn read_rows(text: Str, unit: Unit) -> List<Row> {
  var rows = List<Row>()
  plain = text.replace("\r\n", "\n").replace("\r", "\n")
  lines = plain.lines()
  has_semicolon_columns = have_semicolon_columns(lines)
  for index, line in lines {
    cells = match Line(line).content(has_semicolon_columns) {
      :nothing => continue
      :command => fail Unreadable.survex_command(index + 1)
      :not_five_columns => fail Unreadable.not_five_columns(index + 1)
      :cells(five) => five
    }

    if are_blank(cells) { continue }
    are_headings = rows.is_empty() and are_words(cells)
    if are_headings and not are_usual_headings(cells) {
      fail Unreadable.strange_headings(index + 1)
    }

    // Headings that have a blank or come further down are kept as a bad leg, but their units count.
    if numbers_in(cells) == 0 {
      for heading in cells[2..] { check_unit(heading, index + 1, unit) }
    }

    if are_headings { continue }
    if rows.size == most_legs { fail Unreadable.too_many_legs }
    rows.push(Row(cells[0], cells[1], cells[2], cells[3], cells[4]))
  }

  if rows.is_empty() { fail Unreadable.no_legs }
  rows
}
