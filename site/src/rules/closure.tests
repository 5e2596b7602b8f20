fn closure_with(gap: Offset) -> Closure {
  // These are standard deviations of 0.2 and 0.1.
  Totals { gap, level_variance: 40_000, height_variance: 10_000 }.closure()
}

test "a gap is measured from above, from the side and as a whole" {
  closure = closure_with(Offset { east: 3000, north: -4000, up: -12_000 })
  expect closure.distance == 1300
  expect closure.level == Gauge { gap: 500, allowed: 61 }
  expect closure.height == Gauge { gap: 1200, allowed: 31 }
}

test "a gap is ordinary up to the figure that's shown, and no further" {
  expect closure_with(Offset { east: 614, up: -314 }).is_ordinary()
  expect not closure_with(Offset { east: 615 }).is_ordinary()
  expect not closure_with(Offset { up: -315 }).is_ordinary()
}

test "a 3-4-5 triangle closes, even for perfect instruments" {
  legs = [
    Leg { length: 30_000, bearing: 0, slope: 0 },
    Leg { length: 40_000, bearing: 90_000, slope: 0 },
    Leg { length: 50_000, bearing: 53_130, slope: 0, is_backward: true },
  ]
  closure = closure_of(legs, Errors { tape: 0, compass: 0, clino: 0, station: 0 })
  expect closure.gap == Offset {} and closure.is_ordinary()
}

test "the largest loop with the worst instruments doesn't overflow" {
  legs = List.filled(most_legs, Leg { length: 2_000_000, bearing: 90_000, slope: 0 })
  errors = Errors { tape: 10_000, compass: 10_000, clino: 10_000, station: 10_000 }
  expect closure_of(legs, errors).distance == 100_000_000
}
