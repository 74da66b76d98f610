// Lists what a verdict counts: each city in each earthquake, and in each unmatched alert that
// warned it.
import ./criteria { Criteria, Intensity }
import ./delays { Cause }
import ./grading { Evidence, Outcome }
import ./records { City, CityKey, Earthquake }
import ./review { Review }
import ./what_if
import ./trial

pub data Finding {
  city: CityKey,
  people: u32,
  outcome: Outcome,
  cause: Cause? = none,
  is_warned: Bool,  // A warning reached the city, even a late or inadequate one.
  has_shaking: Bool,
  lacks_onset: Bool = false,  // A station that shook strongly has none.
  is_unmatched: Bool = false,
}

pub fn recorded(review: Review) -> List<Finding> {
  graded = review.events.flat_map(event => review.cities.map((key, city) => {
    evidence = event.evidence(key, review.criteria)
    in_earthquake(event.earthquake, key, city, evidence, review.criteria)
  }))

  graded + in_unmatched_alerts(review, review.criteria.alert_threshold)
}

// Returns the findings as if the network had used `threshold`, with a what-if's assumed deliveries.
pub fn tried(review: Review, threshold: Intensity) -> List<Finding> {
  usual = trial.usual_delays(review)
  other = Criteria { ..review.criteria, alert_threshold: threshold }
  graded = review.events.flat_map(event => review.cities.map((key, city) => {
    delay = usual.get(key) else review.criteria.default_delivery
    evidence = what_if.with_delay(event.evidence(key, review.criteria), review.criteria, delay)
    in_earthquake(event.earthquake, key, city, evidence, other)
  }))

  graded + in_unmatched_alerts(review, threshold)
}

fn in_earthquake(
  earthquake: Earthquake,
  key: CityKey,
  city: City,
  evidence: Evidence,
  criteria: Criteria,
) -> Finding {
  Finding {
    city: key,
    people: city.population,
    outcome: evidence.outcome(criteria),
    cause: delays.cause(evidence, criteria),
    is_warned: what_if.has_warned(evidence.notices, criteria.alert_threshold),
    has_shaking: evidence.shaking is not none,
    lacks_onset: earthquake.lacks_onset(key, criteria),
  }
}

fn in_unmatched_alerts(review: Review, threshold: Intensity) -> List<Finding> {
  trial.unmatched_warnings(review, threshold).map(warning => Finding {
    city: warning.city,
    people: review.cities[warning.city].population,
    outcome: :unverified,
    is_warned: true,
    has_shaking: false,
    is_unmatched: true,
  })
}
