// The readings to resurvey, as they're downloaded for the next trip.
import csv
import ./rules/best_fits { BestFit }
import ./rules/leg_text { for_a_spreadsheet }
import ./rules/reading { Unit }
import ./rules/row { Row }
import ./words { Hundredths }

pub fn as_csv(fits: [BestFit], rows: [Row], unit: Unit) -> Text {
  var writer = csv.Writer.for_people(',')
  writer.write_row(["from", "to", "reading", "unit", "now", "best fit", "gap left ({unit.symbol})"])
  for fit in fits {
    row = rows[fit.index]
    writer.write_row([
      row.from,
      row.to,
      fit.field.name,
      if fit.field == :length { unit.symbol } else { "deg" },
      row.cell(fit.field).text.trim(),
      fit.text,
      Hundredths.units(fit.remaining.distance).text(),
    ])
  }

  for_a_spreadsheet(writer.take_text())
}
