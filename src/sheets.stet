// Reads the network's records from CSV text.
import csv
import unicode
import ./criteria { Intensity }
import ./grading { Shaking }
import ./matching { Estimate, Latitude, Longitude, Source }
import ./records { Problem, Records, RevisionId, is_blank_city }

// These are in the order that they have to be added, since each refers to those above it.
pub type Sheet = cities | earthquakes | revisions | forecasts | deliveries | shaking

type Id = Text where not unicode.trim(it).is_empty(), "can't be blank"
type CityName = Text where not is_blank_city(it), "can't be blank"

data CityRow is csv.Csv { city: CityName, population: u32 }

data EarthquakeRow is csv.Csv {
  earthquake: Id,
  origin: Moment,
  latitude: Latitude,
  longitude: Longitude,
}

data RevisionRow is csv.Csv {
  alert: Id,
  revision: Int,
  issued: Moment,
  origin: Moment,
  latitude: Latitude,
  longitude: Longitude,
}

data ForecastRow is csv.Csv { alert: Id, revision: Int, city: CityName, intensity: Intensity }
data DeliveryRow is csv.Csv { alert: Id, revision: Int, city: CityName, delivered: Moment? }

data ShakingRow is csv.Csv { earthquake: Id, city: CityName, intensity: Intensity?, onset: Moment? }
  where intensity is not none or onset is none, "has an onset but no intensity"

// A row that's well formed, but contradicts the rest of the records.
pub data BadRow { line: Int, problem: Problem }

pub BadRow is Shown {
  fn text(self) -> Text { "{@problem.message}, on line {@line}" }
}

pub data MissingColumn { name: Text }

pub MissingColumn is Shown {
  fn text(self) -> Text { "the header has no column {@name}" }
}

// `line` is where the cell's row begins.
pub data LineBreak { line: Int }

pub LineBreak is Shown {
  fn text(self) -> Text {
    "a cell holds a line break, on line {@line} (a stray quote may be the reason)"
  }
}

fn Sheet.columns(self) -> List<Text> {
  match self {
    :cities => csv.column_names<CityRow>()
    :earthquakes => csv.column_names<EarthquakeRow>()
    :revisions => csv.column_names<RevisionRow>()
    :forecasts => csv.column_names<ForecastRow>()
    :deliveries => csv.column_names<DeliveryRow>()
    :shaking => csv.column_names<ShakingRow>()
  }
}

// Two stray quotes make one cell of all that's between them, which would hide those rows.
fn refuse_line_breaks(text: Str) {
  // Only a quoted cell can hold a line break. Outside quotes an LF ends the row, and a bare CR is
  // invalid CSV, which is refused when the rows are added.
  if not text.has('"') { return }

  // Without names, the reader gives the header too, and rows of any length.
  var reader = csv.reader(text, ',')
  loop {
    // A stray quote can also make its row invalid, so look at what was read even then. Invalid CSV
    // is refused when the rows are added.
    has_row = reader.next() catch _ { false }
    if reader.row.any(cell => cell.has('\n') or cell.has('\r')) {
      fail LineBreak { line: reader.line }
    }

    if not has_row { return }
  }
}

// If this fails, rows above the bad one may have been added.
pub fn add(edit records: Records, sheet: Sheet, text: Str) {
  refuse_line_breaks(text)
  var reader = csv.named_reader(text, ',')

  // Without this, an export that came out empty would read as if no warning had been delivered.
  for name in sheet.columns() {
    if not reader.names.any(heading => heading.trim() == name) { fail MissingColumn { name } }
  }

  while reader.next() {
    add_row(edit records, sheet, reader) catch Problem(problem) {
      fail BadRow { line: reader.line, problem }
    }
  }
}

fn add_row(edit records: Records, sheet: Sheet, reader: csv.Reader) {
  options = csv.RecordOptions { trim_cells: true }
  match sheet {
    :cities => {
      row = reader.decode<CityRow>(options)
      records.add_city(row.city, row.population)
    }
    :earthquakes => {
      row = reader.decode<EarthquakeRow>(options)
      source = Source { origin: row.origin, latitude: row.latitude, longitude: row.longitude }
      records.add_earthquake(row.earthquake, source)
    }
    :revisions => {
      row = reader.decode<RevisionRow>(options)
      id = RevisionId { alert: row.alert, number: row.revision }
      source = Source { origin: row.origin, latitude: row.latitude, longitude: row.longitude }
      records.add_revision(id, Estimate { issued: row.issued, source })
    }
    :forecasts => {
      row = reader.decode<ForecastRow>(options)
      id = RevisionId { alert: row.alert, number: row.revision }
      records.add_forecast(id, row.city, row.intensity)
    }
    :deliveries => {
      row = reader.decode<DeliveryRow>(options)
      id = RevisionId { alert: row.alert, number: row.revision }
      records.add_delivery(id, row.city, row.delivered)
    }
    :shaking => {
      row = reader.decode<ShakingRow>(options)

      // An empty cell is a station that recorded nothing. As a zero, it could make a false alarm.
      shaking = row.intensity.map(peak => Shaking { peak, onset: row.onset })
      records.add_shaking(row.earthquake, row.city, shaking)
    }
  }
}
