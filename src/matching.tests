import ./helpers { at, usual }

// These are all on the equator, where a degree is 111.2 km.
fn source(origin: Duration, longitude: Longitude) -> Source {
  Source { origin: at(origin), latitude: 0.0, longitude }
}

fn estimate(issued: Duration, origin: Duration, longitude: Longitude) -> Estimate {
  Estimate { issued: at(issued), source: source(origin, longitude) }
}

fn matched(revisions: [Estimate], sources: [Source]) -> List<Size?> {
  match_alert(revisions, Catalog(sources), usual).map(found => found.earthquake)
}

test "distances" {
  mexico_city = Source { origin: at(0s), latitude: 19.4326, longitude: -99.1332 }
  guadalajara = Source { origin: at(0s), latitude: 20.6597, longitude: -103.3496 }
  expect distance_km(mexico_city, guadalajara).round() == 461.0
  expect distance_km(source(0s, 179.5), source(0s, -179.5)).round() == 111.0
  expect distance_km(source(0s, 0.0), source(0s, 180.0)).round() == 20015.0
}

test "an estimate has to be close in both time and place" {
  sources = [source(0s, 0.0)]
  expect matched([estimate(20s, each(-15s, 15s), 0.89)], sources) == [0]
  expect matched([estimate(20s, each(-15001ms, 15001ms), 0.0)], sources) == [none]
  expect matched([estimate(20s, 0s, 0.9)], sources) == [none]
  expect matched([estimate(20s, 0s, 0.0)], []) == [none]
}

test "two earthquakes seconds apart each get their own alert" {
  sources = [source(0s, 0.0), source(8s, 0.2)]
  expect match_alert([estimate(10s, 1s, 0.1)], Catalog(sources), usual)
    == [Match { earthquake: 0, candidates: [0, 1] }]
  expect matched([estimate(14s, 7s, 0.1)], sources) == [1]
  expect matched([estimate(14s, 4s, 0.19)], sources) == [1]
}

test "a revision's candidates are all that it fits, in the catalog's own order" (
  origins: List<Step>,
  guess: Step,
) {
  sources = origins.map(origin => source(origin * 1s, 0.0))
  revision = estimate(1m, guess * 1s, 0.0)
  expected = List
    .filled_by(origins.size, index => Size(index))
    .filter(index => (origins[index] - guess).abs() <= 15)
  expect match_alert([revision], Catalog(sources), usual)[0].candidates == expected
}

test "each error counts as a share of its own limit" {
  // The first is 6 s off, and the second is 55.6 km off.
  sources = [source(0s, 0.0), source(6s, 0.5)]
  (match_window, match_km, best) = each((15s, 100.0, 0), (15s, 200.0, 1), (10s, 100.0, 1))
  criteria = Criteria { ..usual, match_window, match_km }
  expect match_alert([estimate(10s, 6s, 0.0)], Catalog(sources), criteria)[0].earthquake
    == Size(best)
}

test "a tie goes to the earlier earthquake, whatever the catalog's order" {
  expect matched([estimate(10s, 4s, 0.0)], [source(0s, 0.0), source(8s, 0.0)]) == [0]
  expect matched([estimate(10s, 4s, 0.0)], [source(8s, 0.0), source(0s, 0.0)]) == [1]
}

test "an estimate halfway between two earthquakes is a tie, in tenths of a degree too" {
  (earlier, later) = each((-99.6, -99.8), (-99.8, -99.6))
  sources = [source(0s, earlier), source(10s, later)]
  expect matched([estimate(20s, 5s, -99.7)], sources) == [0]
}

// These are in hundredths of a degree. A longitude past 180 goes on from -180.
type North = Int where -8900 <= it <= 8900
type East = Int where -18_000 <= it <= 18_000
type Step = Int where -50 <= it <= 50

fn place(origin: Duration, north: Int, east: Int) -> Source {
  wrapped = (east + 18_000).floor_mod(36_000) - 18_000
  Source { origin: at(origin), latitude: F64(north) / 100.0, longitude: F64(wrapped) / 100.0 }
}

test "mirror images tie anywhere" (north: North, east: East, up: Step, across: Step) {
  halfway = Estimate { issued: at(20s), source: place(5s, north, east) }
  side_by_side = [place(0s, north + up, east + across), place(10s, north + up, east - across)]
  in_line = [place(0s, north + up, east), place(10s, north - up, east)]
  expect matched([halfway], side_by_side) == [0]
  expect matched([halfway], in_line) == [0]
}

test "a rough first estimate stays with its alert" {
  sources = [source(0s, 0.0), source(8s, 0.2)]
  rough = each(estimate(9s, 6s, 0.2), estimate(9s, 0s, 3.0))
  expect matched([rough, estimate(12s, 0s, 0.0)], sources) == [0, 0]
}

test "an alert can move from a foreshock to the main shock" {
  sources = [source(0s, 0.0), source(20s, 0.0)]
  revisions = [estimate(5s, 0s, 0.0), estimate(21s, 0s, 0.0), estimate(26s, 19s, 0.0)]
  expect matched(revisions, sources) == [0, 0, 1]
}

test "a revision gets no credit for an earthquake that hadn't begun" {
  expect matched([estimate(-1s, -4s, 0.0), estimate(5s, 0s, 0.0)], [source(0s, 0.0)]) == [none, 0]
}

// This is 333 km from the earthquakes, so it fits none of them.
fn stray(issued: Duration) -> Estimate { estimate(issued, 0s, 3.0) }

test "a revision that fits nothing follows one up to 120 seconds before or after it" {
  sources = [source(0s, 0.0)]
  fitting = estimate(200s, 0s, 0.0)
  expect matched([fitting, stray(each(80s, 200s, 320s))], sources) == [0, 0]
  expect matched([fitting, stray(each(80s - 1us, 320s + 1us))], sources) == [0, none]
}

test "a revision that only follows isn't followed in turn" {
  expect matched([estimate(5s, 0s, 0.0), stray(100s), stray(200s)], [source(0s, 0.0)])
    == [0, 0, none]
}

test "of two revisions that are equally near, the lower number is followed" {
  sources = [source(0s, 0.0), source(20s, 0.0)]
  (one, other) = each((30s, 50s), (50s, 30s), (30s, 30s), (50s, 50s))
  first = estimate(one, 0s, 0.0)
  second = estimate(other, 20s, 0.0)
  expect matched([first, second, stray(40s)], sources) == [0, 1, 0]
  expect matched([second, first, stray(40s)], sources) == [1, 0, 1]
}

test "a nearer revision is passed over if its earthquake hadn't begun" {
  sources = [source(0s, 0.0), source(20s, 0.0)]
  later = [estimate(21s, 20s, 0.0), estimate(60s, 0s, 0.0)]
  expect matched([stray(20s - 1us)] + later, sources) == [0, 1, 0]
  expect matched([stray(20s)] + later, sources) == [1, 1, 0]
}

test "a revision is followed to where it's filed, and not to its own best fit" {
  sources = [source(0s, 0.0), source(8s, 0.0)]
  expect matched([stray(9s), estimate(10s, 7s, 0.0), estimate(20s, 0s, 0.0)], sources) == [0, 0, 0]
}
