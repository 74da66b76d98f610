// Small folders of records, for the tests that run the real main. Each field has a default, so a
// test gives only the sheets that it's about.
import server/scenarios { CommandResult, run_command, write_file }
import ../main { with_machine }

pub const every_command = [
  "report records",
  "explain records Puebla",
  "what-if records 4",
  "verdict records",
]

// Each value is spelled as in criteria.json, which leaves out one that's none.
pub data OptionalCriteria {
  min_timely_percent: Text? = "80",
  max_false_alarm_percent: Text? = "10",
  max_underestimate: Text? = none,
  blind_zone_seconds: Text? = none,
}

// Returns a whole criteria.json. Its required criteria are the same as the example's.
pub fn OptionalCriteria.file(self) -> Text {
  members: List<(Text, Text?)> = [
    ("alert_threshold", "4.5"),
    ("strong_shaking", "5"),
    ("min_lead_seconds", "5"),
    ("match_seconds", "15"),
    ("match_km", "100"),
    ("default_delivery_seconds", "3"),
    ("min_timely_percent", @min_timely_percent),
    ("max_false_alarm_percent", @max_false_alarm_percent),
    ("max_underestimate", @max_underestimate),
    ("blind_zone_seconds", @blind_zone_seconds),
  ]
  "\{{members.filter_map(((name, value)) => "\"{name}\": {try value}").join(", ")}}"
}

// Each sheet is given without its header. By default there's one earthquake, at noon, and one
// revision, issued 6 s later, which warns both cities in time.
pub data Archive {
  criteria: OptionalCriteria = OptionalCriteria {},
  cities: Text = """
    Acapulco,780000
    Puebla,1692000
    """,
  earthquakes: Text = "san-marcos,2026-03-01T12:00:00Z,16.8,-99.6",
  revisions: Text = "A,1,2026-03-01T12:00:06Z,2026-03-01T12:00:00Z,16.8,-99.6",
  forecasts: Text = """
    A,1,Acapulco,6
    A,1,Puebla,6
    """,
  deliveries: Text = """
    A,1,Acapulco,2026-03-01T12:00:08Z
    A,1,Puebla,2026-03-01T12:00:08Z
    """,
  shaking: Text = """
    san-marcos,Acapulco,6,2026-03-01T12:00:30Z
    san-marcos,Puebla,6,2026-03-01T12:01:10Z
    """,
}

// Runs the scene on a machine that has the archive in the folder "records".
pub fn with_archive(archive: Archive, scene: fn()) {
  with_machine(() => {
    write_file("records/criteria.json", archive.criteria.file())
    write_sheet("cities", "city,population", archive.cities)
    write_sheet("earthquakes", "earthquake,origin,latitude,longitude", archive.earthquakes)
    write_sheet("revisions", "alert,revision,issued,origin,latitude,longitude", archive.revisions)
    write_sheet("forecasts", "alert,revision,city,intensity", archive.forecasts)
    write_sheet("deliveries", "alert,revision,city,delivered", archive.deliveries)
    write_sheet("shaking", "earthquake,city,intensity,onset", archive.shaking)
    scene()
  })
}

fn write_sheet(name: Str, header: Str, rows: Str) {
  write_file("records/{name}.csv", "{header}\n{rows}")
}

// Runs one command, on a machine of its own.
pub fn Archive.run(self, command: Str) -> CommandResult {
  var outcome = CommandResult {}
  with_archive(self, () => { outcome = run_command(command) })
  outcome
}
