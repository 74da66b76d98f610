// A small model of just the outcomes, under fixed criteria, and the tests that compare the library
// with it. It's told which earthquake each revision was about, and its records are the tests' own
// parameters, so a failure shrinks to a few rows. It shares no rule with the full model.
import ./card { Card }
import ./criteria { Criteria, Level }
import ./helpers { at, shook, usual }
import ./matching { Estimate, Longitude, Source }
import ./records { Records, RevisionId }
import ./review { Review }
import ./trial { Trial }
import ./worlds { Alert, Strength, Town }

// The earthquakes begin together, far apart.
table Quake | longitude: Longitude {
  east      | -95.0
  west      | -103.0
}

type Second = Int where 0 <= it <= 6

data Sent {
  alert: Alert,
  quake: Quake,
  town: Town,
  issued: Second,
  forecast: Strength,
  delay: Second?,
}

data Station { quake: Quake, town: Town, peak: Strength, onset: Second? }

const rules = Criteria { ..usual, min_lead: 2s, max_underestimate: 1 }

fn source(quake: Quake) -> Source {
  Source { origin: at(0s), latitude: 16.0, longitude: quake.longitude }
}

fn review_of(sent: [Sent], stations: [Station]) -> Review {
  var records = Records.new()
  for town in Town.all { records.add_city(town.name, town.population) }
  for quake in Quake.all { records.add_earthquake(quake.name, source(quake)) }
  for number, one in sent {
    id = RevisionId { alert: one.alert.name, number }
    issued = at(one.issued * 1s)
    records.add_revision(id, Estimate { issued, source: source(one.quake) })
    records.add_forecast(id, one.town.name, Level(one.forecast))
    if one.delay is some(delay) { records.add_delivery(id, one.town.name, issued + delay * 1s) }
  }

  for station in stations {
    shaking = shook(Level(station.peak), station.onset.map(second => second * 1s))
    records.add_shaking(station.quake.name, station.town.name, shaking)
  }

  Review(records, rules)
}

fn model_outcome(sent: [Sent], stations: [Station], threshold: Int) -> Str {
  peak = stations.map(station => station.peak).max() else return "unverified"
  warnings = sent.filter(one => one.forecast >= threshold and one.delay is not none)
  if peak < 5 {
    return if warnings.is_empty() { "quiet" } else { "unnecessary" }
  }

  adequate = warnings.filter(one => one.forecast >= peak - 1)
  if adequate.is_empty() { return "missed" }
  strong = stations.filter(station => station.peak >= 5)
  onset = strong.filter_map(station => station.onset).min() else return "unverified"
  is_timely = adequate.any(one => one.delay is some(delay) and one.issued + delay + 2 <= onset)
  if is_timely { "timely" } else { "late" }
}

fn model(sent: [Sent], stations: [Station], threshold: Int) -> List<(Text, u32)> {
  var outcomes = List<(Text, u32)>()
  for quake in Quake.all {
    for town in Town.all {
      its_sent = sent.filter(one => one.quake == quake and one.town == town)
      its_stations = stations.filter(one => one.quake == quake and one.town == town)
      outcomes.push((model_outcome(its_sent, its_stations, threshold), town.population))
    }
  }

  outcomes
}

test "the cards match the model" (sent: List<Sent>, stations: List<Station>) {
  review = review_of(sent, stations)
  grades = review.events.flat_map(event => Card(review, event).grades)
  expect grades.map(grade => ("{grade.outcome}", grade.city.population)) == model(sent, stations, 4)
  expect review.events.sum(event => event.entries.size) == sent.size
}

test "a higher threshold's totals match the model" (sent: List<Sent>, stations: List<Station>) {
  trial = Trial(review_of(sent, stations), 5)
  for (totals, threshold) in [(trial.actual, 4), (trial.tried, 5)] {
    for outcome, tally in totals.by_outcome {
      expected = model(sent, stations, threshold).filter(((name, _)) => name == outcome.name)
      expect tally.cities == expected.size
      expect tally.people == expected.sum(((_, people)) => Int(people))
    }
  }
}
