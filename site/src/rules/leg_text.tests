import ./examples { Example }

test "legs are read from a spreadsheet, a CSV file or Survex's data lines" {
  text = each(
    "A\tB\t12,3\t047\t-05\n",
    "From;To;Length (m);Bearing;Slope\r\nA;B;12,3;047;-05\r\n",
    "A, B,\"12,3\", 047, -05",
    "; Entrance series\n\n  A   B\t12,3 047 -05 ; wet",
  )
  expect read_rows(text) == [Row("A", "B", "12,3", "047", "-05")]
}

test "a bad or missing reading is kept for the notebook to point out" {
  expect read_rows("A,B,12.3,,up") == [Row("A", "B", "12.3", "", "up")]
}

test "text that can't be trusted is refused, with its line" {
  expect read_rows("A B 1 2 3\n\nB C 1 2") fails :not_five_columns(3)
  expect read_rows("*units tape feet\nA B 1 2 3") fails :not_five_columns(1)
  expect read_rows("from to compass clino tape\nA B 1 2 3") fails :strange_headings(1)
  expect read_rows(" \n; nothing") fails :no_legs
  expect read_rows("A B 1 2 3\n".repeat(501)) fails :too_many_legs
  expect read_rows("A B 1 2 3\n".repeat(500)).size == 500
}

test "what's downloaded can be read again" (example: Example) {
  rows = example.notebook().rows + [Row("=Main, \"wet\"", "a;b", "1,5", "", "+05")]
  expect read_rows(write_rows(rows)) == rows
}

test "no text makes the reader panic" (text: Text) {
  _ = read_rows(text) catch _ { return }
}

test "a Survex comment isn't taken for readings" {
  line = each("A\tB\t12.3\t047\t-05 ; wet", "A B 12.3 047 -05 ; LRUD, 1, 2, 3, 4")
  expect read_rows(line) == [Row("A", "B", "12.3", "047", "-05")]
}

test "no leg is passed over as a comment" {
  expect read_rows("A;B;1;2;3\n;C;4;5;6").size == 2
  expect read_rows("A B 1 2 3 ; wet\rB C 4 5 6\r").size == 2
}
