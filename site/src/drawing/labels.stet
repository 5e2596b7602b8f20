// Finds room for the stations' names.
import ./frame { Point }

const letter_width = 8.0
const line_height = 15.0

// `at` is the middle of the name.
pub data Label { name: Text, at: Point }

// Puts each name on the outside of its station's bend, and leaves out one that would overlap
// another.
pub fn place_labels(names: [Text], points: [Point]) -> List<Label> {
  var labels = List<Label>()
  for i, name in names {
    away = outward(points, i)
    at = Point {
      x: points[i].x + away.x * (10.0 + half_width(name)),
      y: points[i].y + away.y * (10.0 + line_height / 2.0),
    }

    label = Label { name, at }
    if not labels.any(other => overlap(label, other)) { labels.push(label) }
  }

  labels
}

fn half_width(name: Str) -> F64 { F64(name.char_count()) * letter_width / 2.0 }

fn overlap(a: Label, b: Label) -> Bool {
  (a.at.x - b.at.x).abs() < half_width(a.name) + half_width(b.name) + 2.0
    and (a.at.y - b.at.y).abs() < line_height
}

// The direction that leads away from both of a point's neighbors. On a straight, that's to one
// side.
fn outward(points: [Point], index: Size) -> Point {
  from_before = direction(points[max(index - 1, 0)], points[index])
  from_after = direction(points[min(index + 1, points.size - 1)], points[index])
  origin = Point { x: 0.0, y: 0.0 }
  sum = Point { x: from_before.x + from_after.x, y: from_before.y + from_after.y }
  if origin.distance_to(sum) > 0.1 { return direction(origin, sum) }
  if from_before == origin {
    Point { x: 0.0, y: -1.0 }
  } else {
    Point { x: from_before.y, y: -from_before.x }
  }
}

// This has a length of 1, unless the two points are in the same spot.
fn direction(from: Point, to: Point) -> Point {
  length = from.distance_to(to)
  if length < 0.01 { return Point { x: 0.0, y: 0.0 } }
  Point { x: (to.x - from.x) / length, y: (to.y - from.y) / length }
}

test "a name goes outside its bend, and gives way to one that's there already" {
  (left, peak, right) =
    (Point { x: 0.0, y: 90.0 }, Point { x: 50.0, y: 40.0 }, Point { x: 100.0, y: 90.0 })
  expect place_labels(["A", "B", "C"], [left, peak, right])[1].at == Point { x: 50.0, y: 22.5 }
  expect place_labels(["A", "B"], [peak, peak]).map(label => label.name) == ["A"]
}
