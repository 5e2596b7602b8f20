// Turns places in the cave into points of a picture.
import ../rules/leg { Offset }

pub const width = 520.0
pub const height = 380.0

// This leaves room for the stations' names, and for the scale bar.
const margin = 46.0

// As in SVG, y runs down the picture.
pub data Point { x: F64, y: F64 }

pub fn Point.distance_to(self, other: Point) -> F64 { (other.x - @x).hypot(other.y - @y) }

pub fn Point.toward(self, other: Point, part: F64) -> Point {
  Point { x: @x + (other.x - @x) * part, y: @y + (other.y - @y) * part }
}

pub fn polyline(points: [Point]) -> Text {
  points.map(point => "{point.x.to_fixed(1)},{point.y.to_fixed(1)}").join(" ")
}

// From the side, the viewer is facing a bearing in whole degrees.
pub type Viewpoint = above | side(facing: Int)

// The point is in thousandths of the unit of length.
pub fn Viewpoint.project(self, place: Offset) -> Point {
  (east, north, up) = (F64(place.east) / 1000.0, F64(place.north) / 1000.0, F64(place.up) / 1000.0)
  match self {
    :above => Point { x: east, y: -north }
    :side(facing) => {
      angle = F64(facing).to_radians()
      Point { x: east * angle.cos() - north * angle.sin(), y: -up }
    }
  }
}

// Of north and east, the way to face in which the loop looks more open from the side.
pub fn clearer_facing(places: [Offset]) -> Int {
  if area_seen(:side(90), places) > area_seen(:side(0), places) { 90 } else { 0 }
}

fn area_seen(viewpoint: Viewpoint, places: [Offset]) -> F64 {
  var doubled = 0.0
  for i in 1..places.size {
    (from, to) = (viewpoint.project(places[i - 1]), viewpoint.project(places[i]))
    doubled += from.x * to.y - to.x * from.y
  }

  doubled.abs() / 2.0
}

// `scale` is in pixels to the thousandth, and is the same across the picture as up it.
pub data Frame { viewpoint: Viewpoint, middle: Point, scale: F64 }

// The largest frame that shows all the places, though it never spans less than one unit of length.
pub fn fit(viewpoint: Viewpoint, places: [Offset]) -> Frame {
  points = places.map(place => viewpoint.project(place))
  (left, right) = bounds(points.map(point => point.x))
  (top, bottom) = bounds(points.map(point => point.y))
  scale = min(
    (width - 2.0 * margin) / max(right - left, 1000.0),
    (height - 2.0 * margin) / max(bottom - top, 1000.0),
  )

  Frame { viewpoint, middle: Point { x: (left + right) / 2.0, y: (top + bottom) / 2.0 }, scale }
}

fn bounds(values: [F64]) -> (F64, F64) { (values.min() else 0.0, values.max() else 0.0) }

pub fn Frame.point_of(self, place: Offset) -> Point {
  seen = @viewpoint.project(place)
  Point {
    x: width / 2.0 + (seen.x - @middle.x) * @scale,
    y: height / 2.0 + (seen.y - @middle.y) * @scale,
  }
}

pub fn Frame.points_of(self, places: [Offset]) -> List<Point> {
  places.map(place => @point_of(place))
}

// A round distance, in thousandths, that's drawn at least 40 pixels long.
pub fn Frame.scale_bar(self) -> Int {
  var power_of_ten = 10
  loop {
    for multiple in [1, 2, 5] {
      if F64(multiple * power_of_ten) * @scale >= 40.0 { return multiple * power_of_ten }
    }

    power_of_ten *= 10
  }
}
