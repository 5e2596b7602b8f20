import ./helpers { triangle }
import ./instruments { Instrument, UsualError }

test "a station's name is counted on" {
  names = ["1", "A9", "b-07", "Dôme", "é9"]
  expect names.map(name => next_name(name)) == ["2", "A10", "b-08", "Dôme.1", "é10"]
}

test "a new leg leads on from the last, even if that was measured backward" {
  var notebook = Notebook { rows: [Row { from: "A3", to: "A1" }, Row { from: "A2", to: "A1" }] }
  notebook.add_leg()
  expect notebook.rows[2] == Row { from: "A2", to: "A4" }
}

test "a missed leg starts where the one before it ends" {
  var notebook = Notebook { rows: triangle() }
  notebook.insert_leg_after(0)
  expect notebook.rows == [triangle()[0], Row { from: "B", to: "" }, triangle()[1], triangle()[2]]
}

test "writing changes one cell, and keeps just what was typed" (text: Text) {
  column = columns[each(0..5)]
  var notebook = Notebook { rows: triangle() }
  notebook.write(1, column, text)
  for i, row in notebook.rows {
    for other in columns {
      expect other.text_in(row)
        == if i == 1 and other == column { text } else { other.text_in(triangle()[i]) }
    }
  }
}

test "it makes no difference whether the unit is chosen before or after an angle's error" (
  kit: Kit,
  old_unit: Unit,
  unit: Unit,
  error: UsualError,
) {
  instrument = each(Instrument.compass, Instrument.clino)
  var notebook = Notebook {
    unit: old_unit,
    errors: kit.errors(old_unit).with_error(instrument, error),
  }

  notebook.apply(:set_unit(unit))
  expect notebook.errors == kit.errors(unit).with_error(instrument, error)
}

test "an error is converted only if a kit gives that number to that instrument in the old unit" {
  // Each has a number in thousandths, and what it becomes as the tape's error and as the station's.
  (old_unit, unit, numbers) = each(
    (
      Unit.meters,
      Unit.feet,
      [(10, 30, 10), (30, 30, 100), (50, 160, 160), (250, 820, 820), (160, 160, 160)],
    ),
    (
      Unit.feet,
      Unit.meters,
      [(30, 10, 30), (100, 100, 30), (160, 50, 50), (820, 250, 250), (50, 50, 50)],
    ),
  )
  for (tape, new_tape, _) in numbers {
    for (station, _, new_station) in numbers {
      errors = Errors { tape, compass: tape, clino: station, station }
      var notebook = Notebook { unit: old_unit, errors }
      notebook.apply(:set_unit(unit))
      expect notebook.errors == Errors { ..errors, tape: new_tape, station: new_station }
    }
  }
}

fn marks_in(notebook: Notebook) -> List<(Int, Field)> {
  var marks = List<(Int, Field)>()
  for index, row in notebook.rows {
    for field in Field.all {
      if row.cell(field).is_marked { marks.push((index, field)) }
    }
  }

  marks
}

test "a bad reading can be marked, but not a blank one" {
  var notebook = Notebook { rows: [Row("A", "B", "1o.5", each("", " ", "\u{a0}"), "0")] }
  notebook.apply(:mark(0, Field.all, true))
  expect marks_in(notebook) == [(0, :length), (0, :slope)]
  notebook.apply(:mark(0, [:slope], false))
  expect marks_in(notebook) == [(0, :length)]
}

test "a mark goes with any change to its reading's text, and with no other typing" {
  var notebook = Notebook { rows: triangle() }
  notebook.apply(:mark(1, [:length], true))
  for column in columns { notebook.apply(:write(1, column, "40.0")) }
  expect marks_in(notebook) == [(1, :length)]
  notebook.apply(:write(1, :reading(:length), "40.00"))
  notebook.apply(:write(1, :reading(:length), "40.0"))
  expect marks_in(notebook) == []
}
