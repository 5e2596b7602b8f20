import ./closure { closure_of }
import ./helpers { usual_errors }

test "a longer leg takes a larger share" {
  // These end 0.4 east of the start and 0.2 above it, after 20.2 + 10 + 19.8 + 10 + 0.2 of passage.
  legs = [
    Leg { length: 20_200, bearing: 90_000, slope: 0 },
    Leg { length: 10_000, bearing: 0, slope: 0 },
    Leg { length: 19_800, bearing: 270_000, slope: 0 },
    Leg { length: 10_000, bearing: 180_000, slope: 0 },
    Leg { length: 200, bearing: 0, slope: 90_000 },
  ]
  stations = spread(legs)
  expect stations.map(station => station.shift.east) == [0, -134, -200, -332, -398, -400]
  expect stations[2].place == Offset { east: 20_000, north: 10_000, up: -100 }
}

test "what's spread is the gap that was judged" (first: Leg, rest: List<Leg>) {
  legs = [first] + rest
  expect spread(legs)[legs.size].shift.plus(closure_of(legs, usual_errors).gap) == Offset {}
}
