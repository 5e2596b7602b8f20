// Shows that checking the rows one at a time, as `follow` does, finds just the loops.
part of traverse

// This is `is_backward` for proofs, which can't suppose that code returns.
spec fn seems_backward(rows: [Row], index: Size) -> Bool {
  if index > 0 { return not has_end(rows[index - 1], rows[index].from) }
  rows.size > 1 and has_end(rows[1], rows[0].from) and not has_end(rows[1], rows[0].to)
}

spec fn has_end(row: Row, station: Str) -> Bool {
  key(row.from) == key(station) or key(row.to) == key(station)
}

// The keys of the stations that `follow` takes a row to start and end at.
spec fn start_key(rows: [Row], index: Size) -> [u8] {
  key(if seems_backward(rows, index) { rows[index].to } else { rows[index].from })
}

spec fn end_key(rows: [Row], index: Size) -> [u8] {
  key(if seems_backward(rows, index) { rows[index].from } else { rows[index].to })
}

// Whether the row at `index` goes on from those before it to a station that no leg has ended at.
spec fn leads_on(rows: [Row], index: Size) -> Bool {
  opaque

  unicode.trim(rows[index].from) != ""
    and unicode.trim(rows[index].to) != ""
    and start_key(rows, index) != end_key(rows, index)
    and (index == 0 or start_key(rows, index) == end_key(rows, index - 1))
    and (index == 0 or end_key(rows, index - 1) != start_key(rows, 0))
    and every earlier in 0..index { end_key(rows, earlier) != end_key(rows, index) }
}

// Whether `stations` are those that the first `count` rows pass through.
spec fn are_passed(stations: [Text], rows: [Row], count: Size) -> Bool {
  count <= rows.size
    and rows.size > 0
    and stations.size == count + 1
    and key(stations[0]) == start_key(rows, 0)
    and every i in 0..count { key(stations[i + 1]) == end_key(rows, i) }
}

spec fn passes_every_check(rows: [Row]) -> Bool {
  3 <= rows.size <= 500
    and end_key(rows, rows.size - 1) == start_key(rows, 0)
    and every i in 0..rows.size { leads_on(rows, i) and has_good_readings(rows[i]) }
}

proof fn what_passes_is_a_loop(rows: [Row], stations: [Text]) {
  require passes_every_check(rows) and are_passed(stations, rows, rows.size)
  claim is_loop_through(rows, stations)
  claim every i, row in rows {
    seems_backward(rows, i) == runs(row, stations[i + 1], stations[i])
  }
}

// With three stations or more, a leg's neighbor shares just one of its ends.
proof fn is_taken_the_right_way(rows: [Row], stations: [Text], index: Size) {
  require is_loop_through(rows, stations) and index < rows.size
  claim start_key(rows, index) == key(stations[index])
  claim end_key(rows, index) == key(stations[index + 1])
}

proof fn each_leg_leads_on(rows: [Row], stations: [Text], index: Size) {
  require is_loop_through(rows, stations) and index < rows.size
  claim leads_on(rows, index)

  is_taken_the_right_way(rows, stations, 0)
  is_taken_the_right_way(rows, stations, index)
  if index > 0 { is_taken_the_right_way(rows, stations, index - 1) }
  prove every earlier in 0..index { end_key(rows, earlier) != end_key(rows, index) } by {
    is_taken_the_right_way(rows, stations, earlier)
  }
}

proof fn a_loop_passes(rows: [Row], stations: [Text]) {
  require is_loop_through(rows, stations)
  claim passes_every_check(rows)

  prove every i in 0..rows.size { leads_on(rows, i) } by { each_leg_leads_on(rows, stations, i) }
}
