// The stations of a loop whose gap has been spread, as they're listed and downloaded.
import csv
import fields
import ./rules/declination { Declination, true_legs }
import ./rules/leg_text { for_a_spreadsheet }
import ./rules/reading { Unit }
import ./rules/spread { spread }
import ./rules/traverse { Traverse }
import ./words { Hundredths, to_hundredths }

pub data Station {
  name: Text,
  east: Hundredths,
  north: Hundredths,
  up: Hundredths,
  moved: Hundredths,
}

pub Station is fields.Fields
Station is csv.Csv

// A station's place is to true north. How far it moved is a distance, so that's taken as it was
// read.
pub fn stations_of(traverse: Traverse, declination: Declination) -> List<Station> {
  (turned, as_read) = (spread(true_legs(traverse.legs, declination)), spread(traverse.legs))
  List.filled_by(traverse.legs.size, i => {
    (place, shift) = (turned[i].place, as_read[i].shift)
    Station {
      name: traverse.stations[i],
      east: shown(place.east / 1000),
      north: shown(place.north / 1000),
      up: shown(place.up / 1000),
      moved: shown(shift.length()),
    }
  })
}

fn shown(thousandths: Int) -> Hundredths { Hundredths.units(to_hundredths(thousandths)) }

pub fn as_csv(stations: [Station], unit: Unit) -> Text {
  var writer = csv.Writer.for_people(',')
  names = csv.column_names<Station>()
  writer.write_row(names.map(name => if name == "name" { name } else { "{name} ({unit.symbol})" }))
  writer.use_header(names)
  for station in stations {
    writer.write_record(station) catch e { panic("a station is only a name and some numbers: {e}") }
  }

  for_a_spreadsheet(writer.take_text())
}
