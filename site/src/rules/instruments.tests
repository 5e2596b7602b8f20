import random

const errors = Errors { tape: 50, compass: 1000, clino: 500, station: 30 }

test parse_usual_error {
  "0"      => 0
  "0,25"   => 250
  "10"     => 10_000
  "10.001" => none
  "-0.001" => none
  "0.0005" => none
  ""       => none
}

test "a level leg's height depends on the clino, and its place on the tape and compass" {
  // 50² + (10,000 × 1°)² + ⅔ × 30² is 33,561.7, and (10,000 × 0.5°)² + ⅓ × 30² is 7,915.4.
  expect errors.variance_of(Leg { length: 10_000, bearing: 77_000, slope: 0 })
    == Variance { level: 33_562, height: 7916 }
}

test "the compass makes no difference to a plumbed leg" {
  pitch = Leg { length: 10_000, bearing: 0, slope: -90_000 }
  expect errors.variance_of(pitch) == Errors { ..errors, compass: 0 }.variance_of(pitch)
}

test "the variance matches what noisy instruments really do" {
  leg = Leg { length: 20_000, bearing: 130_000, slope: each(-70_000, 0, 35_000) }
  var rng = random.new(1), level = 0, height = 0
  for _ in 0..5000 {
    noisy = Leg {
      length: leg.length + (50.0 * rng.normal()).to_int_clamped(),
      bearing: leg.bearing + (1000.0 * rng.normal()).to_int_clamped(),
      slope: leg.slope + (500.0 * rng.normal()).to_int_clamped(),
    }

    miss = noisy.offset().minus(leg.offset())
    level += (miss.east * miss.east + miss.north * miss.north) / 1_000_000
    height += miss.up * miss.up / 1_000_000
  }

  expected = Errors { ..errors, station: 0 }.variance_of(leg)
  expect (F64(level) / 5000.0 / F64(expected.level)).is_near(1.0, 0.06)
  expect (F64(height) / 5000.0 / F64(expected.height)).is_near(1.0, 0.06)
}
