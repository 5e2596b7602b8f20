// Spreading an ordinary gap moves the stations too little to see, so their moves are drawn
// enlarged.
import ../rules/declination { Declination, true_legs }
import ../rules/leg { Leg, Offset, positions }
import ../rules/spread { spread, total_length }

// This makes the longest move about a fortieth of the way round the loop.
pub fn enlargement(legs: [Leg]) -> Int {
  gap = positions(legs)[legs.size].length()
  (total_length(legs) / 40 / max(gap, 1)).clamp(1, 100)
}

// For each station, where the readings put it and where its enlarged move ends, to true north.
pub fn enlarged_shifts(legs: [Leg], declination: Declination) -> List<(Offset, Offset)> {
  // In each direction, a move is enlarged just as many times as the key says.
  claim result.size == legs.size
  claim every i, (from, to) in result {
    (shift, factor) = (spread(true_legs(legs, declination))[i].shift, enlargement(legs))
    from == positions(true_legs(legs, declination))[i]
      and to.east - from.east == shift.east * factor
      and to.north - from.north == shift.north * factor
      and to.up - from.up == shift.up * factor
  }

  if legs.is_empty() { return [] }
  turned = true_legs(legs, declination)
  (places, adjusted, factor) = (positions(turned), spread(turned), enlargement(legs))
  List.filled_by(legs.size, i => (places[i], places[i].plus(adjusted[i].shift.times(factor))))
}
