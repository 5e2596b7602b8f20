const corner = Offset { east: 20_000_000, north: 10_000_000, up: 4_000_000 }

fn drawn(viewpoint: Viewpoint) -> Text {
  places = [Offset {}, corner]
  polyline(fit(viewpoint, places).points_of(places))
}

test "from above, north is up and east is to the right" {
  expect drawn(:above) == "46.0,297.0 474.0,83.0"
}

test "from the side, what's to the right depends on the way that the viewer faces" {
  expect drawn(:side(0)) == "46.0,232.8 474.0,147.2"
  expect drawn(:side(90)) == "474.0,275.6 46.0,104.4"
}

test "every place is inside the picture" (places: List<(i32, i32, i32)>, facing: u8) {
  offsets = places.map(place => Offset { east: place.0, north: place.1, up: place.2 }.times(1000))
  for point in fit(each(Viewpoint.above, Viewpoint.side(facing)), offsets).points_of(offsets) {
    expect 45.0 < point.x < width - 45.0 and 45.0 < point.y < height - 45.0
  }
}

test "the scale bar is a round distance" {
  expect fit(:above, [Offset {}, corner]).scale_bar() == 2000
  expect fit(:above, []).scale_bar() == 200
}

test "the side view faces the loop, and not its edge" {
  expect clearer_facing([Offset {}, Offset { east: 900 }, Offset { up: 500 }]) == 0
  expect clearer_facing([Offset {}, Offset { north: 900 }, Offset { up: 500 }]) == 90
}
