// Makes up loops, surveys them and works out where they lead. None of this uses the page's own
// geometry.
import random
import ./instruments { Errors }
import ./leg { Leg }
import ./row { Row }

pub const usual_errors = Errors { tape: 50, compass: 500, clino: 500, station: 0 }

// A place or a move in thousandths, with nothing rounded.
pub data PlainOffset { east: F64, north: F64, up: F64 }

// Where a leg leads. `readings` are its length, bearing and slope, in thousandths.
pub fn plain_offset(readings: [Int], is_backward: Bool) -> PlainOffset {
  along = F64(if is_backward { -readings[0] } else { readings[0] })
  heading = (F64(readings[1]) / 1000.0).to_radians()
  tilt = (F64(readings[2]) / 1000.0).to_radians()
  PlainOffset {
    east: along * tilt.cos() * heading.sin(),
    north: along * tilt.cos() * heading.cos(),
    up: along * tilt.sin(),
  }
}

pub fn readings_of(leg: Leg) -> [Int; 3] { [leg.length, leg.bearing, leg.slope] }

pub fn plain_sum(offsets: [PlainOffset]) -> PlainOffset {
  PlainOffset {
    east: offsets.sum(it => it.east),
    north: offsets.sum(it => it.north),
    up: offsets.sum(it => it.up),
  }
}

// Where the legs lead, one after another.
pub fn plain_end(legs: [Leg]) -> PlainOffset {
  plain_sum(legs.map(leg => plain_offset(readings_of(leg), leg.is_backward)))
}

pub fn PlainOffset.length(self) -> F64 { @east.hypot(@north).hypot(@up) }

// Level legs of 30 north, 40 east and 50 back to the start.
pub fn triangle() -> List<Row> {
  [
    Row("A", "B", "30.0", "000", "0"),
    Row("B", "C", "40.0", "090", "0"),
    Row("C", "A", "50.0", "233", "0"),
  ]
}

// Makes a row of each pair of names, as in "A-B B-C".
pub fn rows_named(pairs: Str) -> List<Row> {
  pairs.words().list().map(pair => Row(pair.cut('-').0, pair.cut('-').1 else "", "10", "090", "0"))
}

// A loop of that many legs, or else of 4 to 20, read by instruments that have `usual_errors` and
// copied without a slip. About a third of the legs are measured backward.
pub fn honest_survey(seed: Int, legs: Int? = none) -> List<Row> {
  var rng = random.new(seed)
  count = legs else rng.between(4, 20)
  var places = List<(F64, F64, F64)>()
  for i in 0..count {
    angle = (360.0 * F64(i) / F64(count)).to_radians()
    radius = F64(min(count, 20)) * (1.0 + rng.float())
    places.push((radius * angle.sin(), radius * angle.cos(), 6.0 * rng.float()))
  }

  var rows = List<Row>()
  for i in 0..count {
    (from, to) = if rng.below(3) == 0 { ((i + 1) % count, i) } else { (i, (i + 1) % count) }
    (a, b) = (places[from], places[to])
    (east, north, up) = (b.0 - a.0, b.1 - a.1, b.2 - a.2)
    length = east.hypot(north).hypot(up) + 0.05 * rng.normal()
    bearing = (east.atan2(north).to_degrees() + 0.5 * rng.normal()).floor_mod(360.0)
    slope = up.atan2(east.hypot(north)).to_degrees() + 0.5 * rng.normal()
    rows.push(Row("S{from}", "S{to}", length.to_fixed(2), bearing.to_fixed(1), slope.to_fixed(1)))
  }

  rows
}
