// Finds room for the stations' names.
import ./frame { Point }

const letter_width = 9.0
const line_height = 15.0

// How far round its station a name may be moved, in degrees, from the best place to the worst.
const turns = [0.0, 45.0, -45.0, 90.0, -90.0, 135.0, -135.0, 180.0]

// `at` is the middle of the name.
pub data Label { name: Text, at: Point }

// Puts each name outside its station's bend, or else somewhere round it that no line crosses. A
// name is left out if it would cover another. The last point is taken to be joined to the first.
pub fn place_labels(names: [Text], points: [Point], other_line: [Point] = []) -> List<Label> {
  var labels = List<Label>()
  for i, name in names {
    outside = outward(points[..names.size], i)
    choices = turns
      .map(turn => label_beside(points[i], name, outside + turn.to_radians()))
      .filter(label => not labels.any(other => label.overlaps(other)))
    best = choices.first_where(
      label => not label.is_crossed(points) and not label.is_crossed(other_line)
    ) else (choices.first() else continue)
    labels.push(best)
  }

  labels
}

fn label_beside(station: Point, name: Str, angle: F64) -> Label {
  x = station.x + angle.cos() * (10.0 + half_width(name))
  y = station.y + angle.sin() * (10.0 + line_height / 2.0)
  Label { name, at: Point { x, y } }
}

fn half_width(name: Str) -> F64 { F64(name.char_count()) * letter_width / 2.0 }

fn Label.overlaps(self, other: Label) -> Bool {
  (@at.y - other.at.y).abs() < line_height
    and (@at.x - other.at.x).abs() < half_width(@name) + half_width(other.name) + 2.0
}

fn Label.is_crossed(self, points: [Point]) -> Bool {
  reach = half_width(@name)
  for i, from in points {
    near = nearest_between(from, points[(i + 1) % points.size], @at)
    if (near.x - @at.x).abs() < reach + 2.0 and (near.y - @at.y).abs() < line_height / 2.0 {
      return true
    }
  }

  false
}

// The point of the line from `from` to `to` that's nearest to `target`.
fn nearest_between(from: Point, to: Point, target: Point) -> Point {
  (across, down) = (to.x - from.x, to.y - from.y)
  along = (target.x - from.x) * across + (target.y - from.y) * down
  from.toward(to, (along / max(across * across + down * down, 0.01)).clamp(0.0, 1.0))
}

// The angle that leads away from both of a point's neighbors.
fn outward(points: [Point], index: Size) -> F64 {
  from_before = angle_between(points[(index - 1).floor_mod(points.size)], points[index])
  from_after = angle_between(points[(index + 1) % points.size], points[index])
  (from_before.sin() + from_after.sin()).atan2(from_before.cos() + from_after.cos())
}

fn angle_between(from: Point, to: Point) -> F64 { (to.y - from.y).atan2(to.x - from.x) }
