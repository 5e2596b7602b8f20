// The geometry of one leg.
import ./reading { Bearing, Length, Slope, longest_leg }

// A place or a move, in millionths of the unit of length. That's far finer than a reading, since
// like legs all round the same way, and hundreds of them would make a gap where there's none.
pub data Offset { east: Int = 0, north: Int = 0, up: Int = 0 }

pub fn Offset.plus(self, other: Offset) -> Offset {
  Offset { east: @east + other.east, north: @north + other.north, up: @up + other.up }
}

pub fn Offset.minus(self, other: Offset) -> Offset {
  Offset { east: @east - other.east, north: @north - other.north, up: @up - other.up }
}

pub fn Offset.times(self, factor: Int) -> Offset {
  Offset { east: @east * factor, north: @north * factor, up: @up * factor }
}

// In square thousandths, since square millionths wouldn't fit in an Int.
pub fn Offset.squared_length(self) -> Int {
  (east, north, up) = (i128(@east), i128(@north), i128(@up))
  Int((east * east + north * north + up * up) / 1_000_000)
}

// In thousandths, as a leg's length is.
pub fn Offset.length(self) -> Int { @squared_length().isqrt() }

// A leg `is_backward` if it was measured against the direction in which the loop is followed.
pub data Leg { length: Length, bearing: Bearing, slope: Slope, is_backward: Bool = false }

pub fn radians(thousandths_of_a_degree: Int) -> F64 {
  (F64(thousandths_of_a_degree) / 1000.0).to_radians()
}

// How far the leg carries someone who is following the loop.
pub fn Leg.offset(self) -> Offset {
  along = 1000.0 * F64(if @is_backward { -@length } else { @length })
  level = along * radians(@slope).cos()

  Offset {
    east: rounded(level * radians(@bearing).sin()),
    north: rounded(level * radians(@bearing).cos()),
    up: rounded(along * radians(@slope).sin()),
  }
}

fn rounded(part_of_a_leg: F64) -> Int {
  part_of_a_leg.round().to_int(-1000 * longest_leg, 1000 * longest_leg)
    else panic("no part of a leg is longer than the leg")
}

// Where each station is, starting from the first. There's one more place than there are legs, and
// the last is where the readings end up.
pub fn positions(legs: [Leg]) -> List<Offset> {
  claim result.size == legs.size + 1 and result[0] == Offset {}
  claim every i, leg in legs { result[i + 1] == result[i].plus(leg.offset()) }

  // So the gap that's drawn and spread is the one that `totals_of` judges.
  claim result[legs.size].east == legs.sum(leg => leg.offset().east)
  claim result[legs.size].north == legs.sum(leg => leg.offset().north)
  claim result[legs.size].up == legs.sum(leg => leg.offset().up)

  var places: List<Offset> = [Offset {}]
  for i, leg in legs { places.push(places[i].plus(leg.offset())) }
  places
}
