// The stations of a loop whose gap has been spread, as they're listed and downloaded.
import fields
import ./rules/declination { Declination, true_legs }
import ./rules/reading { Hundredths }
import ./rules/spread { spread }
import ./rules/traverse { Traverse }
import ./words { to_hundredths }

pub data Station {
  name: Text,
  east: Hundredths,
  north: Hundredths,
  up: Hundredths,
  moved: Hundredths,
}

pub Station is fields.Fields

// East and north are true. A station's height and its move come from the legs as they were read.
pub fn stations_of(traverse: Traverse, declination: Declination) -> List<Station> {
  // The declination changes no name, height or move, and doesn't move the first station. If it's
  // 0, it changes nothing.
  claim result.size == traverse.legs.size
  claim every i, station in result {
    before = spread(traverse.legs)[i]
    station.name == traverse.stations[i]
      and station.up == shown(before.place.up / 1000)
      and station.moved == shown(before.shift.length())
      and if declination == 0 or i == 0 {
        station.east == shown(before.place.east / 1000)
          and station.north == shown(before.place.north / 1000)
      }
  }

  (turned, as_read) = (spread(true_legs(traverse.legs, declination)), spread(traverse.legs))
  List.filled_by(traverse.legs.size, i => Station {
    name: traverse.stations[i],
    east: shown(turned[i].place.east / 1000),
    north: shown(turned[i].place.north / 1000),
    up: shown(as_read[i].place.up / 1000),
    moved: shown(as_read[i].shift.length()),
  })
}

fn shown(thousandths: Int) -> Hundredths { Hundredths.units(to_hundredths(thousandths)) }
