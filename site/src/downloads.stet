// The three CSV files that can be downloaded.
import csv
import ./rules/best_fits { BestFit }
import ./rules/reading { Hundredths, Unit }
import ./rules/row { Row }
import ./rules/traverse { typed_ends_of }
import ./station_list { Station }

// Every cell is written as it's given, with an apostrophe only where a spreadsheet would run it as
// a formula. Names come straight from the rows, so each is as it was typed in all three files.
fn as_csv(headings: [Text], lines: [List<Text>]) -> Text {
  var writer = csv.Writer.for_people(',')
  writer.write_row(headings)
  for cells in lines { writer.write_row(cells) }

  // Without a byte-order mark, Excel garbles accents and degree signs.
  "\u{feff}{writer.take_text()}"
}

fn in_unit(heading: Str, unit: Unit) -> Text { "{heading} ({unit.symbol})" }

// Import can read this one back.
pub fn readings_csv(rows: [Row], unit: Unit) -> Text {
  as_csv(["from", "to", in_unit("length", unit), "bearing", "slope"], rows.map(row => [
    row.from,
    row.to,
    row.length.text,
    row.bearing.text,
    row.slope.text,
  ]))
}

// The readings to resurvey, for the next trip.
pub fn resurvey_csv(fits: [BestFit], rows: [Row], unit: Unit) -> Text {
  as_csv(
    ["from", "to", "reading", "unit", "now", "best fit", in_unit("gap left", unit)],
    fits.map(fit => {
      row = rows[fit.index]
      [
        row.from,
        row.to,
        fit.field.name,
        if fit.field == :length { unit.symbol } else { "deg" },
        row.cell(fit.field).text.trim(),
        fit.text,
        Hundredths.units(fit.remaining.distance).text(),
      ]
    }),
  )
}

// `stations` are those of the loop in `rows`, in order.
pub fn stations_csv(stations: [Station], rows: [Row], unit: Unit) -> Text {
  as_csv(
    [Text("name")] + ["east", "north", "up", "moved"].map(heading => in_unit(heading, unit)),
    List.filled_by(stations.size, i => {
      // The loop begins at its first station, and comes to each other by the leg before it.
      name = if i == 0 { typed_ends_of(rows, 0).0 } else { typed_ends_of(rows, i - 1).1 }
      Station { east, north, up, moved, .. } = stations[i]
      [name, east.text(), north.text(), up.text(), moved.text()]
    }),
  )
}
