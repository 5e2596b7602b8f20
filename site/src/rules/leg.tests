fn ten_meters(bearing: Bearing, slope: Slope) -> Leg { Leg { length: 10_000, bearing, slope } }

test "bearings run clockwise from north" {
  expect ten_meters(0, 0).offset() == Offset { north: 10_000_000 }
  expect ten_meters(90_000, 0).offset() == Offset { east: 10_000_000 }
  expect ten_meters(210_000, 0).offset() == Offset { east: -5_000_000, north: -8_660_254 }
  expect ten_meters(360_000, 0).offset() == Offset { north: 10_000_000 }
}

test "a slope trades level distance for height" {
  expect ten_meters(90_000, 30_000).offset() == Offset { east: 8_660_254, up: 5_000_000 }
  expect ten_meters(123_000, -90_000).offset() == Offset { up: -10_000_000 }
}

test "a leg that was measured backward undoes the same leg forward" (leg: Leg) {
  opposite = Leg { ..leg, is_backward: not leg.is_backward }
  expect leg.offset().plus(opposite.offset()) == Offset {}
}

test "an offset is as long as its leg" (leg: Leg) {
  offset = leg.offset()
  length = F64(offset.east).hypot(F64(offset.north)).hypot(F64(offset.up))
  expect length.is_near(1000.0 * F64(leg.length), 1.0)
}

test "each station follows from the one before" {
  expect positions([ten_meters(0, 0), ten_meters(90_000, 30_000)]) == [
    Offset {},
    Offset { north: 10_000_000 },
    Offset { east: 8_660_254, north: 10_000_000, up: 5_000_000 },
  ]
}
