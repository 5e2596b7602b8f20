fn two_rows() -> List<Row> {
  [Row("A", "B", "12.30", "047", "+05"), Row("B", "C", "8.00", "047", "-12")]
}

const reversal = Correction { index: 1, field: :bearing, was: "047", text: "227" }

test "accepting changes one reading, and remembers what was typed" {
  var rows = two_rows()
  expect accept(edit rows, reversal)
  expect rows == [two_rows()[0], Row { ..two_rows()[1], bearing: Cell { text: "227", was: "047" } }]
}

test "a correction can't be accepted twice, or once its row has gone" {
  var rows = two_rows()
  expect accept(edit rows, reversal)
  expect not accept(edit rows, reversal)
  rows.pop()
  expect not accept(edit rows, reversal)
}

test "a reading that's corrected again still shows what was first typed" {
  var rows = two_rows()
  expect accept(edit rows, reversal)
  expect accept(edit rows, Correction { ..reversal, was: "227", text: "272" })
  expect rows[1].bearing == Cell { text: "272", was: "047" }
  expect accept(edit rows, Correction { ..reversal, was: "272", text: "047" })
  expect rows == two_rows()
}

test "a correction can't be accepted once its reading has been marked" {
  var rows = two_rows()
  rows[1].bearing.is_marked = true
  expect not accept(edit rows, reversal) and rows[1].bearing.text == "047"
}
