import ./helpers { triangle }

test "a station's name is counted on" {
  names = ["1", "A9", "b-07", "Dôme", "é9"]
  expect names.map(name => next_name(name)) == ["2", "A10", "b-08", "Dôme.1", "é10"]
}

test "a new leg leads on from the last, even if that was measured backward" {
  var notebook = Notebook { rows: [Row { from: "A3", to: "A1" }, Row { from: "A2", to: "A1" }] }
  notebook.add_leg()
  expect notebook.rows[2] == Row { from: "A2", to: "A4" }
}

test "a missed leg starts where the one before it ends" {
  var notebook = Notebook { rows: triangle() }
  notebook.insert_leg_after(0)
  expect notebook.rows == [triangle()[0], Row { from: "B", to: "" }, triangle()[1], triangle()[2]]
}

test "writing changes one cell, and keeps just what was typed" (text: Text) {
  column = columns[each(0..5)]
  var notebook = Notebook { rows: triangle() }
  notebook.write(1, column, text)
  for i, row in notebook.rows {
    for other in columns {
      expect other.text_in(row)
        == if i == 1 and other == column { text } else { other.text_in(triangle()[i]) }
    }
  }
}
