import ./rules/helpers { honest_survey }
import ./rules/reading { parse_thousandths }
import ./rules/row { Cell, Row }
import ./rules/traverse { follow }
import ./words { plain_number }

// What a surveyor could do without a declination: add it to every bearing in the notes.
fn turned_by_hand(rows: [Row], declination: Declination) -> List<Row> {
  rows.map(row => {
    bearing = parse_thousandths(row.bearing.text) else panic("a made-up bearing is a number")
    Row { ..row, bearing: Cell { text: plain_number((bearing + declination).floor_mod(360_000)) } }
  })
}

test "a station is where true bearings would put it, and its height and its move are unchanged" (
  seed: u16,
  declination: Declination,
) {
  rows = honest_survey(seed)
  by_hand = stations_of(follow(turned_by_hand(rows, declination)), 0)
  as_read = stations_of(follow(rows), 0)
  expect stations_of(follow(rows), declination) == List.filled_by(rows.size, i => Station {
    ..as_read[i],
    east: by_hand[i].east,
    north: by_hand[i].north,
  })
}

test "a move that's on the edge of being rounded up is the same for any declination" (
  declination: Declination,
) {
  // The gap is 0.3 in 40, so B moves by just 0.075.
  rows = [
    Row("A", "B", "10", "000", "0"),
    Row("B", "C", "10.15", "090", "0"),
    Row("C", "D", "10", "180", "0"),
    Row("D", "A", "9.85", "270", "0"),
  ]
  expect stations_of(follow(rows), declination)[1].moved.text() == "0.08"
}
