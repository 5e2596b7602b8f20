test "a declination is read as a reading is, and a blank one is 0" {
  expect ["30", "-12,2", "+0.125", "−4°", "180", "-180.000"].map(text => parse_declination(text))
    == [30_000, -12_200, 125, -4000, 180_000, -180_000]
  expect parse_declination(each("", " ", "\u{a0}", "-0")) == 0
}

test "anything else isn't a declination" {
  expect parse_declination(each("180.001", "-180.001", "2 W", "1.2345", "-", "°", "1e1")) is none
}

test "a true bearing is brought round into 0 to 360" {
  expect true_bearing(90_000, -12_200) == 77_800
  expect true_bearing(350_000, 20_000) == 10_000
  expect true_bearing(0, -1) == 359_999
  expect true_bearing(360_000, 180_000) == 180_000
}

// Every station is swung clockwise about the first. Each leg is rounded by up to half a millionth
// in each direction, both as it was read and as it's turned.
fn expect_turned(legs: [Leg], declination: Declination) {
  angle = (F64(declination) / 1000.0).to_radians()
  turned = true_positions(legs, declination)
  for i, place in positions(legs) {
    (east, north, rounding) = (F64(place.east), F64(place.north), 1.25 * F64(i))
    expect F64(turned[i].east).is_near(east * angle.cos() + north * angle.sin(), rounding)
    expect F64(turned[i].north).is_near(north * angle.cos() - east * angle.sin(), rounding)
    expect turned[i].up == place.up
  }
}

test "the declination turns the whole loop about its first station" (
  legs: List<Leg>,
  declination: Declination,
) {
  expect_turned(legs, declination)
}

test "the longest run of legs is turned as one" (leg: Leg, declination: Declination) {
  expect_turned(List.filled(500, leg), declination)
}

test "an east declination turns north toward east" {
  legs = true_legs([Leg { length: 10_000, bearing: 0, slope: 0 }], 30_000)
  expect positions(legs)[1] == Offset { east: 5_000_000, north: 8_660_254 }
}
