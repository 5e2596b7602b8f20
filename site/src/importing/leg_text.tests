// Whole texts. What one line holds is tested in line.tests, and headings in headings.tests.
import ./samples { Piece, SheetLine, cells_of, comment_of, refusal_of }

test "legs are read from a spreadsheet, a CSV file or Survex's data lines" {
  text = each(
    "A\tB\t12,3\t047\t-05\n",
    "From;To;Length (m);Bearing;Slope\r\nA;B;12,3;047;-05\r\n",
    "A, B,\"12,3\", 047, -05",
    "; Entrance series\n\n  A   B\t12,3 047 -05 ; wet",
  )
  expect read_rows(text, :meters) == [Row("A", "B", "12,3", "047", "-05")]
}

test "a bad or missing reading is kept for the notebook to point out" {
  expect read_rows("A,B,12.3,,up", :meters) == [Row("A", "B", "12.3", "", "up")]
  expect read_rows("A\tB\t12.3\t047\t5;5", :meters) == [Row("A", "B", "12.3", "047", "5;5")]
}

test "text that can't be trusted is refused, with its line" {
  expect read_rows("A B 1 2 3\n\nB C 1 2", :meters) fails :not_five_columns(3)
  expect read_rows("*units tape feet\nA B 1 2 3", :meters) fails :survex_command(1)
  expect read_rows("from to compass clino tape\nA B 1 2 3", :meters) fails :strange_headings(1)
  expect read_rows(" \n; nothing", :meters) fails :no_legs
  expect read_rows("A B 1 2 3\n".repeat(501), :meters) fails :too_many_legs
  expect read_rows("A B 1 2 3\n".repeat(500), :meters).size == 500
}

test "no text makes the reader panic" (text: Text) {
  _ = read_rows(text, :meters) catch _ { return }
}

type Layout = tabs | semicolons | commas | survex_spaces | survex_tabs | survex_columns

fn line_of(row: Row, layout: Layout, comment: Str) -> Text {
  cells = [row.from, row.to, row.length.text, row.bearing.text, row.slope.text]
  match layout {
    :tabs => cells.join("\t")
    :semicolons => cells.join(";")
    :commas => cells.map(cell => if cell.has(',') { "\"{cell}\"" } else { cell }).join(",")
    :survex_spaces => "{cells.join(" ")} {comment}"
    :survex_tabs => "{cells.join("\t")} {comment}"
    :survex_columns => "\t{cells.join("\t\t")}\t{comment}"
  }
}

test "every leg is read as it was written, in any layout and with any comment" (
  layout: Layout,
  comment: List<Piece>,
) {
  var rows: List<Row> = [
    Row("1.1", "2", "12.3", "047", "-05"),
    Row("2", "C", "12,3", "047,5", "-5,5"),
    Row("C", "D", "8", "-", "down"),
  ]

  // Only a spreadsheet's cells can be blank, or have spaces in them.
  if layout is :tabs | :semicolons | :commas {
    rows += [Row("", "Big Room", "9", "", "-90"), Row("Top of the first pitch", "E", "1", "2", "3")]
  }

  lines = rows.map(row => line_of(row, layout, comment_of(comment)))
  text = ([Text("; Entrance series"), ";A;B;1;2;3"] + lines).join(each("\n", "\r\n", "\r"))
  expect read_rows(text, :meters) == rows
}

// As a spreadsheet would save it, with quotes only where they're needed.
fn sheet_of(lines: [SheetLine], separator: Str) -> Text {
  lines
    .map(line => {
      cells_of(line)
        .map(cell => if cell.contains(separator) { "\"{cell}\"" } else { cell })
        .join(separator)
    })
    .join("\n")
}

test "a sheet gets the same legs or the same refusal, whatever separates its columns" (
  lines: List<SheetLine>,
  unit: Unit,
) {
  // Most long sheets are refused, so each of its beginnings is tried too.
  for size in 0..=min(lines.size, 8) {
    with_commas = sheet_of(lines[..size], ",")
    for separator in [";", "\t"] {
      text = sheet_of(lines[..size], separator)
      expect refusal_of(text, unit) == refusal_of(with_commas, unit)
      if refusal_of(text, unit) is none {
        expect read_rows(text, unit) == read_rows(with_commas, unit)
      }
    }
  }
}

test "after a sheet's first leg, no line is lost or changed unless it's blank" (
  lines: List<SheetLine>,
) {
  separator = each(";", ",", "\t")
  kept = lines.filter(line => not cells_of(line).has("Length (ft)"))
  text = "{["A", "B", "1", "2", "3"].join(separator)}\n{sheet_of(kept, separator)}"
  expected = kept
    .map(line => cells_of(line).map(cell => Text(cell.trim())))
    .filter(cells => cells.join("") != "")
    .map(cells => Row(cells[0], cells[1], cells[2], cells[3], cells[4]))
  expect read_rows(text, :meters) == [Row("A", "B", "1", "2", "3")] + expected
}
