import ./helpers { rows_named }
import ./row { Cell }

test "a loop is followed back to its first station" {
  traverse = follow(rows_named("A-B B-C C-A"))
  expect traverse.hitch is none and traverse.stations == ["A", "B", "C", "A"]
  expect traverse.legs[2] == Leg { length: 10_000, bearing: 90_000, slope: 0 }
}

test "any of the legs may have been measured backward" (backward: [Bool; 4]) {
  var rows = rows_named("A-B B-C C-D D-A")
  for i in 0..4 {
    if backward[i] {
      rows[i] = Row { ..rows[i], from: rows[i].to, to: rows[i].from }
    }
  }

  traverse = follow(rows)
  expect traverse.hitch is none and traverse.stations == ["A", "B", "C", "D", "A"]
  expect every i in 0..4 { traverse.legs[i].is_backward == backward[i] }
}

test "capitals and spaces don't make a different station" {
  var rows = rows_named("É1-b B-C C-é1")
  rows[1].to = " c "
  expect follow(rows).hitch is none
}

test "rows that aren't one loop are stopped where they go wrong" {
  expect follow([]).hitch == :no_legs
  expect follow(rows_named("A-B B-")).hitch == :unnamed(1)
  expect follow(rows_named("A-A")).hitch == :going_nowhere(0)
  expect follow(rows_named("A-B B-C D-A")).hitch == :detached(2)
  expect follow(rows_named("A-B B-C B-A")).hitch == :detached(2)
  expect follow(rows_named("A-B B-C C-D D-B")).hitch == :revisiting(3)
  expect follow(rows_named("A-B B-C C-A A-D")).hitch == :past_the_end(3)
  expect follow(rows_named("A-B B-C C-D")).hitch == :still_open
  expect follow(rows_named("A-B B-A")).hitch == :too_few_legs
  expect follow(rows_named("A-B ".repeat(501))).hitch == :too_many_legs
}

test "the legs before a bad reading are kept, so that they can be drawn" {
  var rows = rows_named("A-B B-C C-A")
  rows[1].slope.text = "95"
  traverse = follow(rows)
  expect traverse.hitch == :unreadable(1, :slope)
  expect traverse.stations == ["A", "B"] and traverse.legs.size == 1
}

// The claims are about calls that return, and this is where `follow` could panic.
test "whatever is typed as a reading, it's followed or else complained of" (text: Text, n: Int) {
  field = Field.all[each(0..3)]
  typed = each(text, "{n}", "{n % 400}.{n.floor_mod(10_000)}")
  var rows = rows_named("A-B B-C C-A")
  rows[1] = rows[1].with_cell(field, Cell { text: typed })
  expect follow(rows).hitch
    == if field.complaint(typed) is none { none } else { some(Hitch.unreadable(1, field)) }
}
