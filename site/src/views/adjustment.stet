import browser
import icons { Icon }
import extra/data_table
import ../downloads { stations_csv }
import ../station_list { Station, stations_of }
import ../survey
import ../words

pub view Adjustment() {
  live stations = if survey.diagnosis.verdict is :ordinary(_) {
    stations_of(survey.diagnosis.traverse, survey.declination)
  } else {
    []
  }

  live columns = [
    data_table.column("name", "Station", sortable: false),
    data_table.column("east", "East ({survey.unit.symbol})", sortable: false),
    data_table.column("north", "North ({survey.unit.symbol})", sortable: false),
    data_table.column("up", "Up ({survey.unit.symbol})", sortable: false),
    data_table.column("moved", "Moved ({survey.unit.symbol})", sortable: false),
  ]
  live table = data_table.table(@stations, station => station.name, @columns, is_paged: false)

  <section class="adjustment" aria-label="Adjusted stations">
    <header class="heading">
      <h2>"Adjusted stations"</h2>
      <p>"Each leg takes a share of the gap by its length. Your readings stay as they are."</p>
      <button class="small" on.click={download_stations(@stations)}>
        <Icon name={icons.download}/>
        "Download CSV"
      </button>
    </header>
    if words.true_north(survey.declination) is some(note) { <p class="hint true-north">{note}</p> }
    <data_table.Table table={@table} label="Stations" cards={false}/>
  </section>
}

fn download_stations(stations: [Station]) {
  Files.download(File([stations_csv(stations, survey.notebook.rows, survey.unit)], "stations.csv"))
}
