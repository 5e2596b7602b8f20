const left = Point { x: 0.0, y: 90.0 }
const peak = Point { x: 50.0, y: 40.0 }
const right = Point { x: 100.0, y: 90.0 }

test "a name goes outside its bend" {
  label = place_labels(["A", "B", "C"], [left, peak, right])[1]
  expect label.at.distance_to(Point { x: 50.0, y: 22.5 }) < 0.01
}

test "a name moves aside for a line" {
  points = [left, peak, right, Point { x: 100.0, y: 20.0 }, Point { x: 0.0, y: 20.0 }]
  label = place_labels(["A", "B", "C", "D", "E"], points)[1]
  expect label.name == "B" and label.at.y - line_height / 2.0 > 20.0
}

test "crowded names are left out, and never overlap" {
  labels = place_labels(List.filled_by(20, i => "S{i}"), List.filled(20, peak))
  expect labels[0].name == "S0" and labels.size <= 8
  expect every i in 0..labels.size {
    every j in 0..i { not labels[i].overlaps(labels[j]) }
  }
}
