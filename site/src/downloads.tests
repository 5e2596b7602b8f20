import ./importing/samples { Piece, text_of }
import ./importing/leg_text { read_rows }
import ./rules/diagnosis { diagnose }
import ./rules/examples { Example }
import ./rules/helpers { usual_errors }
import ./rules/traverse { follow }
import ./station_list { stations_of }

const name_pieces: List<Text> = [
  "1", "0", ".", "-", "+", "=", "@", "'", "E", "true", " ", ",", ";", "\"", "/", "ö", "א",
]

// A square from A, whose second station is `name`.
fn square_through(name: Str, first_length: Str) -> List<Row> {
  [
    Row("A", name, first_length, "000", "0"),
    Row(name, "C", "10", "090", "0"),
    Row("C", "D", "10", "180", "0"),
    Row("D", "A", "10", "270", "0"),
  ]
}

test "a station has the same name in all three downloads, which is the one that was typed" (
  pieces: List<u8>,
) {
  name = pieces.map(pick => name_pieces[Int(pick) % name_pieces.size]).join("")
  if name.is_blank() { return }
  (rows, misread) = (square_through(name, "10"), square_through(name, "13"))
  :blunder(inquiry) = diagnose(misread, usual_errors).verdict else panic("3 m is too wide")

  readings = csv.rows(readings_csv(rows, :meters), ',')
  stations = csv.rows(stations_csv(stations_of(follow(rows), 0), rows, :meters), ',')
  resurvey = csv.rows(resurvey_csv(inquiry.best_fits, misread, :meters), ',')
  written = readings[2][0]
  expect [readings[1][1], stations[2][0], resurvey[1][1], resurvey[3][0]] == List.filled(4, written)
  expect csv.unescape_formula(written) == name
  if not name.bytes.any(byte => "=@+-'".bytes.has(byte)) { expect written == name }
  if name.bytes[0] is '=' | '@' { expect written.starts_with("'") }
}

test "a station is downloaded as the loop first comes to it, whichever way its legs were measured" {
  var rows = [
    Row(" a", "b ", "10", "000", "0"), Row("B", " c ", "10", "090", "0"),
    Row("C", "d  ", "10", "180", "0"), Row("D", "A", "10", "270", "0"),
  ]
  for edit row in rows {
    if each(false, true) { row = Row { ..row, from: row.to, to: row.from } }
  }

  stations = csv.rows(stations_csv(stations_of(follow(rows), 0), rows, :meters), ',')
  expect stations[1..].map(cells => cells[0]) == [" a", "b ", " c ", "d  "]
}

test "what's downloaded can be read again" (example: Example) {
  rows = example.notebook().rows
    + [Row("=Main, \"wet\"", "a;b", "1,5", "", "+05"), Row("", "12 , 12 wet ,;", "", "", "")]
  expect read_rows(readings_csv(rows, :meters), :meters) == rows
}

test "whatever is typed in a row is read back from a download" (cells: [List<Piece>; 5]) {
  [from, to, length, bearing, slope] =
    cells.map(pieces => Text(text_of(pieces).trim())) else panic("there are five")
  rows = [Row("A", "B", "1", "2", "3"), Row(from, to, length, bearing, slope)]
  is_blank = [from, to, length, bearing, slope].all(cell => cell.is_empty())
  expect read_rows(readings_csv(rows, :meters), :meters) == rows[..if is_blank { 1 } else { 2 }]
}

test "a download is read back in its own unit, and in no other" (written_in: Unit, unit: Unit) {
  rows = Example.clean.notebook().rows
  text = readings_csv(rows, written_in)
  if unit == written_in {
    expect read_rows(text, unit) == rows
  } else {
    expect read_rows(text, unit) fails :other_unit(1, _, _)
  }
}

test "an earlier download, which names no unit, is read in either" (unit: Unit) {
  expect read_rows("\u{feff}from,to,length,bearing,slope\r\nA,B,2.9,072,-10\r\n", unit)
    == [Row("A", "B", "2.9", "072", "-10")]
}
