// Lists what a verdict counts: each city in each earthquake, and in each unmatched alert that
// warned it.
import ./card { Card, Grade }
import ./criteria { Criteria, Intensity, Span }
import ./delays { Cause }
import ./grading { Evidence, Outcome }
import ./records { City, CityKey, Earthquake }
import ./review { Event, Review }
import ./unmatched_alerts
import ./usual_delays { UsualDelays }
import ./what_if

// Whether the blind zone takes a late or missed city out of the share in time.
pub type Excuse =
  | unexcused
  | excused
  | possible  // It isn't excused, but a missing onset could turn out to be inside the zone.

pub data Finding {
  city: CityKey,
  people: u32,
  outcome: Outcome,
  cause: Cause? = none,
  is_warned: Bool,  // A warning reached the city, even a late or inadequate one.
  has_shaking: Bool,
  lacks_onset: Bool = false,  // A station that shook strongly has none.
  is_unmatched: Bool = false,
  excuse: Excuse = :unexcused,
}

pub fn recorded(review: Review) -> List<Finding> {
  claim identical(
    result,
    review.events.flat_map(event => recorded_in(review, event))
      + in_unmatched_alerts(review, review.criteria.alert_threshold),
  )
  claim every one in result { one.has_cause_if_due() }
  claim every outcome: Outcome { add_up_to_cards(result, review, review.events, outcome) } by {
    cards_add_up(review, review.events, outcome)
  }

  review.events.flat_map(event => recorded_in(review, event))
    + in_unmatched_alerts(review, review.criteria.alert_threshold)
}

pub fn recorded_in(review: Review, event: Event) -> List<Finding> {
  claim result.size == review.cities.size
  claim every at, key in review.cities.keys() {
    result[at] == in_earthquake(
      event.earthquake,
      key,
      review.cities[key],
      event.evidence(key, review.criteria),
      review.criteria,
    )
  }

  claim every one in result { one.has_cause_if_due() }

  review.cities.map((key, city) => {
    evidence = event.evidence(key, review.criteria)
    in_earthquake(event.earthquake, key, city, evidence, review.criteria)
  })
}

// Returns the findings as if the network had used `threshold`, with a what-if's assumed deliveries.
pub fn tried(review: Review, threshold: Intensity) -> List<Finding> {
  claim if recorded(review) returns real {
    if threshold == review.criteria.alert_threshold { result == real }
  }

  usual = UsualDelays(review)
  graded = review.events.flat_map(event => tried_in(review, event, threshold, usual))
  prove if threshold == review.criteria.alert_threshold {
    identical(graded, review.events.flat_map(event => recorded_in(review, event)))
  }

  graded + in_unmatched_alerts(review, threshold)
}

fn tried_in(
  review: Review,
  event: Event,
  threshold: Intensity,
  usual: UsualDelays,
) -> List<Finding> {
  claim if threshold == review.criteria.alert_threshold { result == recorded_in(review, event) }

  other = Criteria { ..review.criteria, alert_threshold: threshold }
  review.cities.map((key, city) => {
    real = event.evidence(key, review.criteria)
    delay = usual.for_city(key)
    proof unsent_notices_change_nothing(event.earthquake, key, city, real, review.criteria, delay)
    in_earthquake(
      event.earthquake,
      key,
      city,
      what_if.with_delay(real, review.criteria, delay),
      other,
    )
  })
}

pub fn in_earthquake(
  earthquake: Earthquake,
  key: CityKey,
  city: City,
  evidence: Evidence,
  criteria: Criteria,
) -> Finding {
  claim result.is_warned == any notice in evidence.notices {
    notice.forecast >= criteria.alert_threshold and notice.delivered is not none
  }

  // Only a city that was warned, and has shaking data, is ever a recorded false alarm.
  claim if result.outcome is :unnecessary { result.is_warned and result.has_shaking }

  outcome = evidence.outcome(criteria)
  lacks_onset = earthquake.lacks_onset(key, criteria)
  Finding {
    city: key,
    people: city.population,
    outcome,
    cause: delays.cause(evidence, criteria),
    is_warned: evidence.notices.any(notice => notice.has_warned(criteria.alert_threshold)),
    has_shaking: evidence.shaking is not none,
    lacks_onset,
    excuse: excuse(outcome, evidence, lacks_onset, criteria),
  }
}

fn excuse(outcome: Outcome, evidence: Evidence, lacks_onset: Bool, criteria: Criteria) -> Excuse {
  zone = criteria.blind_zone else return :unexcused

  // No shaking begins before its origin, so not even a missing onset can be inside a zone of 0.
  if zone == 0s or outcome is not :late | :missed { return :unexcused }
  if evidence.shaking?.onset is some(onset) and onset - evidence.origin < zone { return :excused }
  if lacks_onset { :possible } else { :unexcused }
}

pub fn in_unmatched_alerts(review: Review, threshold: Intensity) -> List<Finding> {
  claim every one in result { one.is_unmatched and one.cause is none }

  unmatched_alerts.warnings(review, threshold).map(warning => Finding {
    city: warning.city,
    people: review.cities[warning.city].population,
    outcome: :unverified,
    is_warned: true,
    has_shaking: false,
    is_unmatched: true,
  })
}

// The rest is only for the claims.

// An unmatched alert's cities are unverified, but no card has them.
spec fn Finding.is_graded(self, outcome: Outcome) -> Bool {
  @outcome == outcome and not @is_unmatched
}

pub spec fn Finding.has_cause_if_due(self) -> Bool {
  (@cause is not none) == (@is_graded(:late) or @is_graded(:missed))
}

pub spec fn cities_graded(found: [Finding], outcome: Outcome) -> Int {
  found.count(one => one.is_graded(outcome))
}

pub spec fn people_graded(found: [Finding], outcome: Outcome) -> Int {
  found.sum(one => if one.is_graded(outcome) { Int(one.people) } else { 0 })
}

spec fn add_up_to_cards(
  found: [Finding],
  review: Review,
  events: [Event],
  outcome: Outcome,
) -> Bool {
  cities_graded(found, outcome)
      == events.sum(event => card.cities_graded(Card(review, event).grades, outcome))
    and people_graded(found, outcome)
      == events.sum(event => card.people_graded(Card(review, event).grades, outcome))
}

proof fn grades_add_up(found: [Finding], grades: [Grade], outcome: Outcome) {
  require found.size == grades.size
  require every at, one in found {
    one.is_graded(grades[at].outcome) and one.people == grades[at].city.population
  }

  claim cities_graded(found, outcome) == card.cities_graded(grades, outcome)
  claim people_graded(found, outcome) == card.people_graded(grades, outcome)

  if found.size > 0 {
    grades_add_up(found[..found.size - 1], grades[..found.size - 1], outcome)
  }
}

proof fn cards_add_up(review: Review, events: [Event], outcome: Outcome) {
  claim add_up_to_cards(
    events.flat_map(event => recorded_in(review, event)),
    review,
    events,
    outcome,
  )

  if events.last() is some(last) {
    cards_add_up(review, events[..events.size - 1], outcome)
    grades_add_up(recorded_in(review, last), Card(review, last).grades, outcome)
  }
}

proof fn unsent_notices_change_nothing(
  earthquake: Earthquake,
  key: CityKey,
  city: City,
  evidence: Evidence,
  criteria: Criteria,
  delay: Span,
) {
  claim in_earthquake(
    earthquake,
    key,
    city,
    what_if.with_delay(evidence, criteria, delay),
    criteria,
  ) == in_earthquake(earthquake, key, city, evidence, criteria)
}
