// The verdict on the network over all of its earthquakes, and the counts behind it.
import ./card { Tally }
import ./criteria { Intensity, Targets }
import ./delays { Cause }
import ./findings { Finding }
import ./grading { Outcome }
import ./judgment { Judgment }
import ./records { City }
import ./review { Review }
import ./shares

pub data Counts { by_outcome: Map<Outcome, Tally>, unmatched: Tally, by_cause: Map<Cause, Tally> }

// This counts earthquakes and unmatched alerts, and not people.
pub data CityRow { city: City, by_outcome: Map<Outcome, Int>, unmatched: Int, judgment: Judgment }

pub data ThresholdRow { threshold: Intensity, judgment: Judgment, is_estimate: Bool }

pub data Assessment {
  network: Judgment,
  totals: Counts,
  cities: List<CityRow>,
  thresholds: List<ThresholdRow>,
}

pub fn Assessment.new(
  review: Review,
  targets: Targets,
  thresholds: [Intensity] = [],
) -> Assessment {
  found = findings.recorded(review)
  by_city = found.group_by(one => one.city)
  Assessment {
    network: Judgment(found, targets),
    totals: Counts(found),
    cities: review.cities.map((key, city) => CityRow(city, by_city.get(key) else [], targets)),
    thresholds: thresholds.map(threshold => ThresholdRow(review, threshold, targets)),
  }
}

fn CityRow.new(city: City, found: [Finding], targets: Targets) -> CityRow {
  counts = Counts(found)
  CityRow {
    city,
    by_outcome: Map.of(Outcome.all, outcome => (outcome, counts.by_outcome[outcome].cities)),
    unmatched: counts.unmatched.cities,
    judgment: Judgment(found.map(one => Finding { ..one, people: 1 }), targets),
  }
}

fn ThresholdRow.new(review: Review, threshold: Intensity, targets: Targets) -> ThresholdRow {
  ThresholdRow {
    threshold,
    judgment: Judgment(findings.tried(review, threshold), targets),
    is_estimate: threshold < review.criteria.alert_threshold,
  }
}

fn Counts.new(found: [Finding]) -> Counts {
  Counts {
    by_outcome: Map.of(
      Outcome.all,
      outcome => (outcome, tally(found, one => one.outcome == outcome and not one.is_unmatched)),
    ),
    unmatched: tally(found, one => one.is_unmatched),
    by_cause: Map.of(Cause.all, cause => (cause, tally(found, one => one.cause == cause))),
  }
}

fn tally(found: [Finding], is_counted: fn(Finding) -> Bool) -> Tally {
  Tally { cities: found.count(is_counted), people: shares.people(found, is_counted) }
}
