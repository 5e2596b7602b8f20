// Follows the notebook's rows from station to station, for as far as they make sense.
import unicode
import ./closure { most_legs }
import ./leg { Leg }
import ./reading { Bearing, Field, Length, Slope, parse_thousandths }
import ./row { Row }

pub const fewest_legs = 3

// Why the rows aren't a loop. A Size is the index of the row that's in the way.
pub type Hitch =
  | no_legs
  | unnamed(Size)
  | going_nowhere(Size)
  | detached(Size)
  | unreadable(Size, Field)
  | revisiting(Size)
  | past_the_end(Size)
  | still_open
  | too_few_legs
  | too_many_legs

// The legs that could be followed. `stations` has where the first begins, and where each one ends.
pub data Traverse { stations: List<Text> = [], legs: List<Leg> = [], hitch: Hitch? = none }

pub fn is_same_station(a: Str, b: Str) -> Bool { unicode.name_key(a) == unicode.name_key(b) }

pub fn touches(row: Row, station: Str) -> Bool {
  is_same_station(row.from, station) or is_same_station(row.to, station)
}

// Surveyors often leapfrog, and measure every other leg backward. A leg's neighbor tells which of
// its ends comes first.
pub fn is_backward(rows: [Row], index: Size) -> Bool {
  if index > 0 { return not touches(rows[index - 1], rows[index].from) }
  rows.size > 1 and touches(rows[1], rows[0].from) and not touches(rows[1], rows[0].to)
}

pub fn read_leg(row: Row, is_backward: Bool) -> Leg? {
  Leg {
    length: try Length.of(try parse_thousandths(row.length.text)),
    bearing: try Bearing.of(try parse_thousandths(row.bearing.text)),
    slope: try Slope.of(try parse_thousandths(row.slope.text)),
    is_backward,
  }
}

// Whether `legs` are the readings in `rows`, all of them and in order.
pub spec fn are_read_from(legs: [Leg], rows: [Row]) -> Bool {
  legs.size == rows.size and every i, leg in legs { read_leg(rows[i], is_backward(rows, i)) == leg }
}

// The names at the two ends of a row, in the order that the loop comes to them.
pub fn ends_of(rows: [Row], index: Size) -> (Text, Text) {
  (from, to) = (unicode.trim(rows[index].from), unicode.trim(rows[index].to))
  if is_backward(rows, index) { (to, from) } else { (from, to) }
}

pub fn follow(rows: [Row]) -> Traverse {
  claim if result.hitch is none { are_read_from(result.legs, rows) }

  if rows.is_empty() { return Traverse { hitch: :no_legs } }
  if rows.size > most_legs { return Traverse { hitch: :too_many_legs } }

  var stations: List<Text> = [ends_of(rows, 0).0], legs = List<Leg>()
  var reached = Set<Text>()
  for index, row in rows {
    if naming_hitch(rows, index, stations, reached) is some(hitch) {
      return Traverse { stations, legs, hitch }
    }

    leg = read_leg(row, is_backward(rows, index))
      else return Traverse { stations, legs, hitch: :unreadable(index, unreadable_field(row)) }
    legs.push(leg)
    stations.push(ends_of(rows, index).1)
    reached.add(unicode.name_key(stations[index + 1]))
  }

  hitch = closing_hitch(stations)
  Traverse { stations, legs, hitch }
}

// What's wrong with going on from `stations` by the row at `index`, if anything is. `reached` has
// the key of each station that a leg has ended at.
fn naming_hitch(rows: [Row], index: Size, stations: [Text], reached: Set<Text>) -> Hitch? {
  (start, end) = ends_of(rows, index)
  if index > 0 and is_same_station(stations[index], stations[0]) { return :past_the_end(index) }
  if start.is_empty() or end.is_empty() { return :unnamed(index) }
  if is_same_station(start, end) { return :going_nowhere(index) }
  if not is_same_station(start, stations[index]) { return :detached(index) }
  if reached.has(unicode.name_key(end)) { return :revisiting(index) }
  none
}

fn closing_hitch(stations: [Text]) -> Hitch? {
  leg_count = stations.size - 1
  if not is_same_station(stations[leg_count], stations[0]) { return :still_open }
  if leg_count < fewest_legs { :too_few_legs } else { none }
}

fn unreadable_field(row: Row) -> Field {
  Field.all.first_where(field => field.complaint(row.cell(field).text) is not none)
    else panic("a row that isn't a leg has a bad reading")
}
