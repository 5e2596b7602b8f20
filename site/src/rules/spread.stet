// Spreads an ordinary gap round the loop by Bowditch's rule, in which each leg takes a share in
// proportion to its length. This moves the stations, and leaves the readings alone.
import ./leg { Leg, Offset, positions }

// `place` is where a station is once it has been moved by `shift`.
pub data Adjusted { place: Offset, shift: Offset }

pub fn total_length(legs: [Leg]) -> Int { legs.sum(leg => leg.length) }

// As with `positions`, the first station is listed again at the end.
pub fn spread(legs: [Leg]) -> List<Adjusted> {
  require not legs.is_empty()

  // The loop closes exactly, and its first station stays where it is.
  claim result.size == legs.size + 1
  claim result[0].place == Offset {} and result[legs.size].place == Offset {}

  // Each station is where the readings put it, but for its share of the gap.
  spec places = positions(legs)
  claim every i, station in result {
    (so_far, in_all) = (legs[..i].sum(leg => leg.length), legs.sum(leg => leg.length))
    station.place == places[i].plus(station.shift)
      and is_share(station.shift, places[legs.size], so_far, in_all)
  }

  as_measured = positions(legs)
  (gap, whole) = (as_measured[legs.size], total_length(legs))
  List.filled_by(as_measured.size, i => {
    shift = share_of(gap, total_length(legs[..i]), whole)
    Adjusted { place: as_measured[i].plus(shift), shift }
  })
}

fn share_of(gap: Offset, part: Int, whole: Int) -> Offset {
  proved require 0 <= part <= whole and whole > 0
  claim is_share(result, gap, part, whole)
  claim if part == 0 { result == Offset {} }
  claim if part == whole { result.plus(gap) == Offset {} }

  Offset {
    east: Int(-i128(gap.east) * part / whole),
    north: Int(-i128(gap.north) * part / whole),
    up: Int(-i128(gap.up) * part / whole),
  }
}

// Whether `shift` takes back that part of the gap, to within a millionth.
spec fn is_share(shift: Offset, gap: Offset, part: Int, whole: Int) -> Bool {
  -whole < shift.east * whole + gap.east * part < whole
    and -whole < shift.north * whole + gap.north * part < whole
    and -whole < shift.up * whole + gap.up * part < whole
}
