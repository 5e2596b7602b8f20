import ./helpers { plain_end }

fn closure_with(gap: Offset) -> Closure {
  // These are standard deviations of 0.2 and 0.1.
  Totals { gap, level_variance: 40_000, height_variance: 10_000 }.closure()
}

test "a gap is measured from above, from the side and as a whole" {
  closure = closure_with(Offset { east: 3_000_000, north: -4_000_000, up: -12_000_000 })
  expect closure.distance == 1300
  expect closure.level == Gauge { gap: 500, allowed: 61 }
  expect closure.height == Gauge { gap: 1200, allowed: 31 }
}

test "a gap is ordinary up to the figure that's shown, and no further" {
  expect closure_with(Offset { east: 614_999, up: -314_999 }).is_ordinary()
  expect not closure_with(Offset { east: 615_000 }).is_ordinary()
  expect not closure_with(Offset { up: -315_000 }).is_ordinary()
}

test "a 3-4-5 triangle closes, even for perfect instruments" {
  legs = [
    Leg { length: 30_000, bearing: 0, slope: 0 },
    Leg { length: 40_000, bearing: 90_000, slope: 0 },
    Leg { length: 50_000, bearing: 53_130, slope: 0, is_backward: true },
  ]
  closure = closure_of(legs, Errors { tape: 0, compass: 0, clino: 0, station: 0 })
  expect closure.gap.length() == 0 and closure.is_ordinary()
}

test "the largest loop with the worst instruments doesn't overflow" {
  legs = List.filled(most_legs, Leg { length: 2_000_000, bearing: 90_000, slope: 0 })
  errors = Errors { tape: 10_000, compass: 10_000, clino: 10_000, station: 10_000 }
  expect closure_of(legs, errors).distance == 100_000_000
}

type Count = Int where 1 <= it <= 166

// Whatever is lost in working out one leg is lost again in each that's like it.
test "the figures are those of the unrounded readings, even for long runs of one leg" (
  runs: [(Leg, Count); 3],
  errors: Errors,
) {
  legs = runs.flat_map(((leg, count)) => List.filled(count, leg))
  gap = plain_end(legs)
  (level, height) = (gap.east.hypot(gap.north) / 10.0, gap.up.abs() / 10.0)
  closure = closure_of(legs, errors)

  // The allowance is rounded up, so with figures this near, no loop that's within it is accused.
  expect F64(closure.level.gap).is_near(level, 0.55)
  expect F64(closure.height.gap).is_near(height, 0.55)
  expect F64(closure.distance).is_near(level.hypot(height), 0.55)
}
