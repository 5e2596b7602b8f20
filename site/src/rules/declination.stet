// Turns a compass's bearings into true ones.
import unicode
import ./leg { Leg, Offset, positions }
import ./reading { Bearing, full_turn, parse_thousandths }

// How far east of true north a compass points, in thousandths of a degree. West is minus.
pub type Declination = Int where -180_000 <= it <= 180_000

pub fn parse_declination(text: Str) -> Declination? {
  spec number = if unicode.trim(text) == "" { some(0) } else { parse_thousandths(text) }
  claim (result is not none) == (number is some(value) and -180_000 <= value <= 180_000)
  claim if result is some(declination) { number == Int(declination) }

  if unicode.trim(text).is_empty() { return 0 }
  Declination.of(try parse_thousandths(text))
}

// A bearing of 360 is left as it is, so that a declination of 0 changes nothing at all.
fn true_bearing(bearing: Bearing, declination: Declination) -> Bearing {
  sum = bearing + declination
  if sum < 0 { sum + full_turn } else if sum > full_turn { sum - full_turn } else { sum }
}

// The legs as a compass that pointed to true north would have read them. Take places and directions
// from these, but distances from the legs as they were read. Each leg is rounded, and turning it
// could tip a figure that's on the edge.
pub fn true_legs(legs: [Leg], declination: Declination) -> List<Leg> {
  // Every leg is turned by the declination, give or take a whole turn, and nothing else changes.
  claim result.size == legs.size
  claim every i, leg in legs {
    result[i] == Leg { ..leg, bearing: result[i].bearing }
      and (result[i].bearing - leg.bearing - declination) % 360_000 == 0
  }

  claim if declination == 0 { result == legs }

  legs.map(leg => Leg { ..leg, bearing: true_bearing(leg.bearing, declination) })
}

// Where each station is, to true north.
pub fn true_positions(legs: [Leg], declination: Declination) -> List<Offset> {
  positions(true_legs(legs, declination))
}
