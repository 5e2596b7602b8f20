// Follows the notebook's rows from station to station, for as far as they make sense.
import unicode
import ./closure { most_legs }
import ./leg { Leg }
import ./reading { Bearing, Field, Length, Slope, parse_thousandths }
import ./row { Row }

part proofs/traverse

pub const fewest_legs = 3

// Why the rows aren't a loop. A Size is the index of the row that's in the way.
pub type Hitch =
  | no_legs
  | unnamed(Size)
  | going_nowhere(Size)
  | detached(Size)
  | unreadable(Size, Field)
  | revisiting(Size)
  | past_the_end(Size)
  | still_open
  | too_few_legs
  | too_many_legs

// The legs that could be followed. `stations` has where the first begins, and where each one ends.
pub data Traverse { stations: List<Text> = [], legs: List<Leg> = [], hitch: Hitch? = none }

pub fn is_same_station(a: Str, b: Str) -> Bool { unicode.name_key(a) == unicode.name_key(b) }

pub fn touches(row: Row, station: Str) -> Bool {
  is_same_station(row.from, station) or is_same_station(row.to, station)
}

// Surveyors often leapfrog, and measure every other leg backward. A leg's neighbor tells which of
// its ends comes first.
pub fn is_backward(rows: [Row], index: Size) -> Bool {
  claim result == seems_backward(rows, index)

  if index > 0 { return not touches(rows[index - 1], rows[index].from) }
  rows.size > 1 and touches(rows[1], rows[0].from) and not touches(rows[1], rows[0].to)
}

// The limits are README.md's, in thousandths.
spec fn has_good_readings(row: Row) -> Bool {
  reads_between(row.length.text, 1, 2_000_000)
    and reads_between(row.bearing.text, 0, 360_000)
    and reads_between(row.slope.text, -90_000, 90_000)
}

spec fn reads_between(text: Str, low: Int, high: Int) -> Bool {
  parse_thousandths(text) is some(value) and low <= value <= high
}

pub fn read_leg(row: Row, is_backward: Bool) -> Leg? {
  claim (result is not none) == has_good_readings(row)

  // What's judged is what was typed.
  claim if result is some(leg) {
    parse_thousandths(row.length.text) == Int(leg.length)
      and parse_thousandths(row.bearing.text) == Int(leg.bearing)
      and parse_thousandths(row.slope.text) == Int(leg.slope)
  }

  Leg {
    length: try Length.of(try parse_thousandths(row.length.text)),
    bearing: try Bearing.of(try parse_thousandths(row.bearing.text)),
    slope: try Slope.of(try parse_thousandths(row.slope.text)),
    is_backward,
  }
}

// Whether `legs` are the readings in `rows`, all of them and in order.
pub spec fn are_read_from(legs: [Leg], rows: [Row]) -> Bool {
  legs.size == rows.size and every i, leg in legs { read_leg(rows[i], is_backward(rows, i)) == leg }
}

// The names at the two ends of a row, in the order that the loop comes to them.
pub fn typed_ends_of(rows: [Row], index: Size) -> (Str, Str) {
  (from, to) = (rows[index].from[..], rows[index].to[..])
  if is_backward(rows, index) { (to, from) } else { (from, to) }
}

// The same, without any spaces that were typed round them.
pub fn ends_of(rows: [Row], index: Size) -> (Text, Text) {
  claim key(result.0) == start_key(rows, index)
  claim key(result.1) == end_key(rows, index)

  (start, end) = typed_ends_of(rows, index)
  (unicode.trim(start), unicode.trim(end))
}

spec fn key(name: Str) -> [u8] { unicode.name_key(name) }

// Whether the row was measured from `start` to `end`.
spec fn runs(row: Row, start: Str, end: Str) -> Bool {
  key(row.from) == key(start) and key(row.to) == key(end)
}

// What README.md means by a loop: 3 to 500 legs with good readings, each of which joins one of
// `stations` to the next in either direction. It ends at its first station, and visits no other
// twice.
pub spec fn is_loop_through(rows: [Row], stations: [Text]) -> Bool {
  3 <= rows.size <= 500
    and stations.size == rows.size + 1
    and key(stations[rows.size]) == key(stations[0])
    and (every later in 0..rows.size {
      every earlier in 0..later { key(stations[earlier]) != key(stations[later]) }
    })
    and every i, row in rows {
      (runs(row, stations[i], stations[i + 1]) or runs(row, stations[i + 1], stations[i]))
        and is_filled_in(row)
    }
}

spec fn is_filled_in(row: Row) -> Bool {
  unicode.trim(row.from) != "" and unicode.trim(row.to) != "" and has_good_readings(row)
}

// Whether the rows are a loop through these stations, and these legs are their readings. A leg
// counts as backward just if it was measured against the loop.
pub spec fn Traverse.is_round(self, rows: [Row]) -> Bool {
  is_loop_through(rows, @stations) and are_read_from(@legs, rows) and every i, leg in @legs {
    leg.is_backward == runs(rows[i], @stations[i + 1], @stations[i])
  }
}

pub fn follow(rows: [Row]) -> Traverse {
  // There's no hitch just if the rows are a loop.
  claim if result.hitch is none { result.is_round(rows) }
  claim every stations: List<Text> {
    if is_loop_through(rows, stations) { result.hitch is none }
  }

  // A loop passes every check below.
  prove every stations: List<Text> {
    if is_loop_through(rows, stations) { passes_every_check(rows) }
  } by {
    a_loop_passes(rows, stations)
  }

  if rows.is_empty() { return Traverse { hitch: :no_legs } }
  if rows.size > most_legs { return Traverse { hitch: :too_many_legs } }

  var stations: List<Text> = [ends_of(rows, 0).0], legs = List<Leg>()
  var reached = Set<Text>()
  for index, row in rows {
    invariant are_passed(stations, rows, index) and legs.size == index
    invariant every i in 0..index { leads_on(rows, i) }
    invariant every i in 0..index { read_leg(rows[i], is_backward(rows, i)) == legs[i] }
    invariant every i in 0..index { legs[i].is_backward == seems_backward(rows, i) }
    invariant every end: Text {
      reached.has(end) == any i in 0..index { end_key(rows, i) == end }
    }

    if naming_hitch(rows, index, stations, reached) is some(hitch) {
      return Traverse { stations, legs, hitch }
    }

    leg = read_leg(row, is_backward(rows, index))
      else return Traverse { stations, legs, hitch: :unreadable(index, unreadable_field(row)) }
    prove leg.is_backward == seems_backward(rows, index)
    legs.push(leg)
    stations.push(ends_of(rows, index).1)
    reached.add(unicode.name_key(stations[index + 1]))
  }

  hitch = closing_hitch(stations)

  // Rows that have passed every check are a loop.
  prove if hitch is none {
    is_loop_through(rows, stations) and every i, row in rows {
      seems_backward(rows, i) == runs(row, stations[i + 1], stations[i])
    }
  } by {
    what_passes_is_a_loop(rows, stations)
  }

  Traverse { stations, legs, hitch }
}

// What's wrong with going on from `stations` by the row at `index`, if anything is. `reached` has
// the key of each station that a leg has ended at.
fn naming_hitch(rows: [Row], index: Size, stations: [Text], reached: Set<Text>) -> Hitch? {
  proved require index < rows.size and are_passed(stations, rows, index)
  proved require every end: Text {
    reached.has(end) == any i in 0..index { end_key(rows, i) == end }
  }

  claim (result is none) == leads_on(rows, index)

  (start, end) = ends_of(rows, index)
  if index > 0 and is_same_station(stations[index], stations[0]) { return :past_the_end(index) }
  if start.is_empty() or end.is_empty() { return :unnamed(index) }
  if is_same_station(start, end) { return :going_nowhere(index) }
  if not is_same_station(start, stations[index]) { return :detached(index) }
  if reached.has(unicode.name_key(end)) { return :revisiting(index) }
  none
}

fn closing_hitch(stations: [Text]) -> Hitch? {
  leg_count = stations.size - 1
  if not is_same_station(stations[leg_count], stations[0]) { return :still_open }
  if leg_count < fewest_legs { :too_few_legs } else { none }
}

fn unreadable_field(row: Row) -> Field {
  Field.all.first_where(field => field.complaint(row.cell(field).text) is not none)
    else panic("a row that isn't a leg has a bad reading")
}
