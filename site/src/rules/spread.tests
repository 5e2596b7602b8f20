import ./closure { closure_of }
import ./helpers { usual_errors }

test "a longer leg takes a larger share" {
  // These end 0.4 east of the start and 0.2 above it, after 20.2 + 10 + 19.8 + 10 + 0.2 of passage.
  legs = [
    Leg { length: 20_200, bearing: 90_000, slope: 0 },
    Leg { length: 10_000, bearing: 0, slope: 0 },
    Leg { length: 19_800, bearing: 270_000, slope: 0 },
    Leg { length: 10_000, bearing: 180_000, slope: 0 },
    Leg { length: 200, bearing: 0, slope: 90_000 },
  ]
  stations = spread(legs)
  expect stations.map(station => station.shift.east)
    == [0, -134_219, -200_664, -332_225, -398_671, -400_000]
  expect stations[2].place == Offset { east: 19_999_336, north: 10_000_000, up: -100_332 }
}

test "what's spread is the gap that was judged" (first: Leg, rest: List<Leg>) {
  legs = [first] + rest
  expect spread(legs)[legs.size].shift.plus(closure_of(legs, usual_errors).gap) == Offset {}
}

test "the widest gap is spread without overflowing" {
  legs = List.filled(500, Leg { length: 2_000_000, bearing: 90_000, slope: 0 })
  expect spread(legs)[499].shift.length() == 998_000_000
}
