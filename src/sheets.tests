import random
import ./helpers { at, coast, doublet, notice, send, shook }

fn refusal(sheet: Sheet, text: Str) -> Text {
  var records = doublet()
  send(edit records, "A", 0s, "Puebla", notice(1, 5s, 5, none))
  add(edit records, sheet, text) catch e { return "{e}" }
  "accepted"
}

test "every sheet is read, with its columns in any order and its times in any zone" {
  var records = Records.new()
  add(
    edit records,
    :cities,
    "\u{feff}population,city,note\r\n700,Acapulco,\r\n20, Puebla,\r\n3,Toluca,x",
  )
  add(edit records, :earthquakes, """
    earthquake,origin,latitude,longitude
    first,2026-03-01T12:00:00Z,16.8,-99.9
    second,2026-03-01T06:00:10-06:00,16.8,-99.9
    """)
  add(edit records, :revisions, """
    alert,revision,issued,origin,latitude,longitude
    A,1,2026-03-01T12:00:05Z,2026-03-01T12:00:01Z,16.8,-99.9
    """)
  add(edit records, :forecasts, "alert,revision,city,intensity\nA,1,Puebla,4.5")
  add(
    edit records,
    :deliveries,
    "alert,revision,city,delivered\nA,1,Puebla,2026-03-01T12:00:06.25Z",
  )
  add(
    edit records,
    :shaking,
    "earthquake,city,intensity,onset\nfirst,Puebla,6,2026-03-01T12:00:30Z",
  )

  var expected = doublet()
  send(edit expected, "A", 1s, "Puebla", notice(1, 5s, 4.5, 6.25s))
  expected.add_shaking("first", "Puebla", shook(6, 30s))
  expect records == expected
}

test "an empty intensity is no data, and not a zero" {
  var records = doublet()
  add(edit records, :shaking, "earthquake,city,intensity,onset\nfirst,Puebla,,")
  expect records == doublet()
}

test "an empty delivery time is a revision that didn't arrive" {
  var records = doublet()
  send(edit records, "A", 0s, "Puebla", notice(1, 5s, 5, none))
  before = copy records
  add(edit records, :deliveries, "alert,revision,city,delivered\nA,1,Puebla,")
  expect records == before
}

test "a row of shaking names what's listed, even if it has no data" {
  header = "earthquake,city,intensity,onset"
  rest = each(",", "6,")
  expect refusal(:shaking, "{header}\nnosuch,Nowhere,{rest}") == "this city isn't listed, on line 2"
  expect refusal(:shaking, "{header}\nnosuch,Puebla,{rest}")
    == "this earthquake isn't listed, on line 2"
}

test "a delivery names what's listed, even if it has no time" {
  header = "alert,revision,city,delivered"
  time = each("", "2026-03-01T12:00:06Z")
  expect refusal(:deliveries, "{header}\nZ,9,Nowhere,{time}") == "this city isn't listed, on line 2"
  expect refusal(:deliveries, "{header}\nZ,9,Puebla,{time}")
    == "this revision isn't listed, on line 2"
}

test "a delivery only needs a forecast if it has a time" {
  start = "alert,revision,city,delivered\nA,1,Toluca,"
  expect refusal(:deliveries, start) == "accepted"
  expect refusal(:deliveries, "{start}2026-03-01T12:00:06Z")
    == "this revision has no forecast for this city, on line 2"
}

test "spaces around a heading don't hide its column" {
  var records = doublet()
  add(
    edit records,
    :shaking,
    "earthquake, city, intensity, onset\nfirst, Puebla, 6, 2026-03-01T12:00:30Z",
  )
  expect records.earthquakes["first"].stations.values() == [[shook(6, 30s)]]
}

test "ids are exact, and a city's accents count" {
  expect refusal(:shaking, "earthquake,city,intensity,onset\nFirst,Puebla,6,")
    == "this earthquake isn't listed, on line 2"
  expect refusal(
    :earthquakes,
    "earthquake,origin,latitude,longitude\nFirst,2026-03-01T12:00:00Z,0,0",
  ) == "accepted"
  expect refusal(:forecasts, "alert,revision,city,intensity\na,1,Toluca,4")
    == "this revision isn't listed, on line 2"
  expect refusal(:cities, "city,population\nPuébla,1") == "accepted"
}

test "a number at its limit is kept exactly" {
  var records = doublet()
  add(edit records, :cities, "city,population\nLeón,4294967295")
  add(edit records, :shaking, "earthquake,city,intensity,onset\nfirst,León,4.999999999,")
  expect records.cities.values().last()?.population == 4_294_967_295
  expect records.earthquakes["first"].stations.values() == [[shook(4.999999999)]]
}

test "a number past its limit is refused, and not rounded" {
  expect refusal(:cities, "city,population\nLeón,4294967296")
    == "population: must be from 0 to 4294967295, on line 2"
  expect refusal(:shaking, "earthquake,city,intensity,onset\nfirst,Puebla,4.9999999999,")
    == "intensity: must be a number with at most 9 decimal places, on line 2"
  expect refusal(
    :earthquakes,
    "earthquake,origin,latitude,longitude\nE,2026-03-01T12:00:00Z,0,180.1",
  ) == "longitude: must be from -180 to 180, on line 2"
}

test "a sheet needs its header, but no rows" {
  expect refusal(:cities, "city,population") == "accepted"
  expect refusal(:cities, each("", "León,5")) == "the header has no column city"
}

test "a refusal says where and why" {
  expect refusal(:cities, "city,population\nLeón,1\npuebla,2")
    == "this city is already listed, on line 3"
  expect refusal(:cities, "city,population\n ,1") == "city: can't be blank, on line 2"
  expect refusal(:earthquakes, "earthquake,origin,latitude,longitude\nE,2026-03-01T12:00:00Z,NaN,0")
    == "latitude: must be from -90 to 90, on line 2"

  start = "earthquake,city,intensity,onset\nfirst,Puebla"
  expect refusal(:shaking, "{start},-1,") == "intensity: must be at least 0, on line 2"
  expect refusal(:shaking, "{start},,2026-03-01T12:00:30Z")
    == "has an onset but no intensity, on line 2"
  expect refusal(:shaking, "{start},6,2026-03-01T12:00:30")
    == "onset: must be a date and time, such as 2026-01-02T03:04:05Z, on line 2"
}

// Notes as a person or an export might write them.
const good_notes: List<Text> = [
  "",
  "radio",
  `""`,
  `""""`,
  `"radio, and the 5"" horn"`,
  "\"a\u{2028}b\"",
]

// Each of these has a stray quote or a line break.
const bad_notes: List<Text> = [
  `"`,
  `"radio`,
  `horn"`,
  "\"two\nlines\"",
  "\"two\r\nlines\"",
  "\"two\rlines\"",
]

// Returns a sheet with a header and three rows, each of which adds one fact to `start()`.
fn plain_lines(sheet: Sheet) -> List<Text> {
  noon = "2026-03-01T12:00:05Z"
  rows = ["Acapulco", "Puebla", "Toluca"].map(city => match sheet {
    :cities => "New {city},1"
    :earthquakes => "{city},{noon},0,0"
    :revisions => "{city},1,{noon},{noon},0,0"
    :forecasts => "B,1,{city},5"
    :deliveries => "A,1,{city},{noon}"
    :shaking => "first,{city},6,{noon}"
  })

  [sheet.columns().join(",")] + rows
}

fn start() -> Records {
  var records = doublet()
  for alert in ["A", "B"] {
    records.add_revision(
      RevisionId { alert, number: 1 },
      Estimate { issued: at(5s), source: coast(0s) },
    )
  }

  for city in ["Acapulco", "Puebla", "Toluca"] {
    records.add_forecast(RevisionId { alert: "A", number: 1 }, city, 5)
  }

  records
}

test "whatever the notes, a sheet is refused or every row of it is read" (sheet: Sheet, seed: Int) {
  var rng = random.new(seed), expected = start()
  notes = good_notes + bad_notes
  lines = plain_lines(sheet)
  add(edit expected, sheet, lines.join("\n"))

  for _ in 0..100 {
    picks = lines.map(_ => notes[rng.below(notes.size)])
    column = rng.below(sheet.columns().size + 1)
    noted = List.filled_by(lines.size, index => {
      var cells = lines[index].split(',').map(cell => "{cell}")
      cells.insert(column, picks[index])
      cells.join(",")
    })

    var records = start()
    first_bad = picks.find_where(pick => bad_notes.has(pick))
    add(edit records, sheet, noted.join(["\n", "\r\n"][rng.below(2)])) catch e {
      expect first_bad is some(index) and "{e}".contains("on line {index + 1}")
      continue
    }

    expect records == expected and first_bad is none
  }
}

test "a line break is refused where its row begins, even if that row is invalid too" {
  (text, line) = each(
    ("city,population\n\nLeón,1\n\"San\nLuis\",2", 4),
    ("\n\ncity,\"population\nLeón,1\"", 3),
    ("city,population,\"\nLeón,1,\"radio\"", 1),
    ("city,population,note\nLeón,1,\"\nTepic,2,\"radio\"", 2),
    ("city,population\nLeón,1,\"\nTepic,2,\"", 2),
  )
  expect refusal(:cities, text)
    == "a cell holds a line break, on line {line} (a stray quote may be the reason)"
}

test "a bare CR outside quotes is refused, whether or not the sheet has any quotes" {
  expect refusal(:cities, "city,population,note\nLeón,1,two\rlines\nTepic,2,{each("x", `"x"`)}")
    == "a CR isn't followed by an LF, on line 2 (a line has to end in LF or CRLF)"
}

test "a quote that's never closed is refused as that" {
  expect refusal(:cities, "city,population,note\nLeón,1,\"\nTepic,2,\n")
    == "a quote isn't closed, on line 2"
}

test "a city with nothing to see is blank, in every sheet" {
  blank = " \u{200b}\u{a0}\u{ad}"
  (sheet, row) = each(
    (Sheet.cities, "{blank},1"),
    (Sheet.forecasts, "A,1,{blank},5"),
    (Sheet.deliveries, "A,1,{blank},"),
    (Sheet.shaking, "first,{blank},,"),
  )
  expect refusal(sheet, "{sheet.columns().join(",")}\n{row}") == "city: can't be blank, on line 2"
}

test "an invisible character counts in an id" {
  expect refusal(:shaking, "earthquake,city,intensity,onset\nfirst\u{200b},Puebla,6,")
    == "this earthquake isn't listed, on line 2"
  expect refusal(:forecasts, "alert,revision,city,intensity\n\u{200b},1,Toluca,4")
    == "this revision isn't listed, on line 2"
}
