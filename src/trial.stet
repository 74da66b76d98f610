// Tries another alert threshold on every city in every earthquake.
import ./criteria { Intensity, Span }
import ./grading { Outcome }
import ./records { City, CityKey }
import ./review { Event, Review }
import ./tally { Tally }
import ./unmatched_alerts
import ./usual_delays { UsualDelays }
import ./what_if { Replay }

// An outcome that would have changed, or that only stays the same by an estimate.
pub data Change { earthquake: Text, city: City, actual: Outcome, replay: Replay }

// The totals under one threshold. A city counts once for each earthquake in `by_outcome`, and in
// `unmatched` once for each alert that warned it of no known earthquake.
pub data TrialTotals {
  by_outcome: Map<Outcome, Tally>,
  unmatched: Tally,
  is_unmatched_estimate: Bool,
}

pub data Trial {
  threshold: Intensity,
  changes: List<Change>,
  actual: TrialTotals,
  tried: TrialTotals,
}

pub fn Trial.new(review: Review, threshold: Intensity) -> Trial {
  claim if threshold == review.criteria.alert_threshold { result.changes.is_empty() }
  claim if threshold == review.criteria.alert_threshold { result.tried == result.actual }

  // A lower threshold never takes a timely warning away.
  claim if threshold <= review.criteria.alert_threshold {
    (every change in result.changes { change.actual is not :timely })
      and result.tried.people(:timely) >= result.actual.people(:timely)
  }

  // The totals differ by exactly the changes that are listed.
  claim every outcome: Outcome {
    result.tried.people(outcome)
      == result.actual.people(outcome) + people_gained(result.changes, outcome)
  }

  // Either way, everyone is counted once for each earthquake.
  claim result.actual.all_people() == review.events.size * population(review.cities.values())
  claim result.tried.all_people() == result.actual.all_people()

  // It lists just the outcomes that would have changed or are estimates, each once and in order.
  claim result.changes == review.events.flat_map(
    event => changes_in(event, review.cities.keys(), review, UsualDelays(review).medians, threshold)
  )

  usual = UsualDelays(review)
  var trial = Trial {
    threshold,
    changes: [],
    actual: starting_totals(review, review.criteria.alert_threshold),
    tried: starting_totals(review, threshold),
  }

  for done, event in review.events {
    invariant trial.is_consistent(review.criteria.alert_threshold, threshold)
    invariant trial.actual.all_people() == done * population(review.cities.values())

    invariant trial.changes == review.events[..done].flat_map(
      earlier => changes_in(earlier, review.cities.keys(), review, usual.medians, threshold)
    )

    spec earlier_changes = trial.changes
    spec var counted = 0
    for key, city in review.cities {
      invariant trial.is_consistent(review.criteria.alert_threshold, threshold)
      invariant 0 <= counted <= review.cities.size and counted + _rest.size() == review.cities.size
      invariant trial.actual.all_people()
        == done * population(review.cities.values()) + population(review.cities.values()[..counted])

      invariant trial.changes
        == earlier_changes
          + changes_in(event, review.cities.keys()[..counted], review, usual.medians, threshold)

      prove review.cities.keys()[counted] == key and review.cities.get(key) == city
      spec counted += 1
      evidence = event.evidence(key, review.criteria)
      actual = evidence.outcome(review.criteria)
      replay = what_if.replay(evidence, review.criteria, threshold, usual.for_city(key))
      trial.add(event.earthquake.id, city, actual, replay)
    }
  }

  trial
}

fn Trial.add(edit self, earthquake: Str, city: City, actual: Outcome, replay: Replay) {
  claim @threshold == old @threshold
  claim @actual.is_one_more_than(old @actual, actual, city)
  claim @tried.is_one_more_than(old @tried, replay.outcome, city)
  claim if identical(old @actual, old @tried) and replay.outcome == actual {
    identical(@actual, @tried)
  }

  claim @changes
    == if replay.outcome == actual and not replay.is_estimate {
      old @changes
    } else {
      old @changes + [Change { earthquake, city, actual, replay }]
    }

  @actual.by_outcome[actual].add_city(city.population)
  @tried.by_outcome[replay.outcome].add_city(city.population)
  if replay.outcome != actual or replay.is_estimate {
    @changes.push(Change { earthquake, city, actual, replay })
  }
}

fn starting_totals(review: Review, threshold: Intensity) -> TrialTotals {
  claim result.all_people() == 0
  claim every outcome: Outcome { result.people(outcome) == 0 }

  warnings = unmatched_alerts.warnings(review, threshold)
  var unmatched = Tally {}
  for warning in warnings { unmatched.add_city(review.cities[warning.city].population) }

  TrialTotals {
    by_outcome: Map.of(Outcome.all, outcome => (outcome, Tally {})),
    unmatched,
    is_unmatched_estimate: warnings.any(warning => warning.is_estimate),
  }
}

// The rest is only for the claims.

spec fn TrialTotals.is_one_more_than(
  self,
  before: TrialTotals,
  outcome: Outcome,
  city: City,
) -> Bool {
  @all_people() == before.all_people() + city.population and every other: Outcome {
    @people(other) == before.people(other) + if other == outcome { city.population } else { 0 }
  }
}

spec fn changes_in(
  event: Event,
  keys: [CityKey],
  review: Review,
  delays: Map<CityKey, Span>,
  threshold: Intensity,
) -> [Change] {
  keys.filter_map(key => change_for(review, delays, threshold, event, key))
}

spec fn change_for(
  review: Review,
  delays: Map<CityKey, Span>,
  threshold: Intensity,
  event: Event,
  key: CityKey,
) -> Change? {
  city = try review.cities.get(key)
  actual = event.evidence(key, review.criteria).outcome(review.criteria)
  delay = delays.get(key) else review.criteria.default_delivery
  replay = what_if.replay(event.evidence(key, review.criteria), review.criteria, threshold, delay)
  if replay.outcome == actual and not replay.is_estimate { return none }
  Change { earthquake: event.earthquake.id, city, actual, replay }
}

spec fn population(cities: [City]) -> Int { cities.sum(city => city.population) }

spec fn TrialTotals.people(self, outcome: Outcome) -> Int {
  @by_outcome.get(outcome)?.people else 0
}

spec fn TrialTotals.all_people(self) -> Int { @by_outcome.values().sum(tally => tally.people) }

// This is negative if more people left the outcome than joined it.
spec fn people_gained(changes: [Change], outcome: Outcome) -> Int {
  changes.sum(change => if change.replay.outcome == outcome { change.city.population } else { 0 })
    - changes.sum(change => if change.actual == outcome { change.city.population } else { 0 })
}

// What holds of a trial so far, after each city. `real` is the threshold that was really used.
spec fn Trial.is_consistent(self, real: Intensity, threshold: Intensity) -> Bool {
  (threshold != real or (@changes.is_empty() and identical(@tried, @actual)))
    and (threshold > real
      or ((every change in @changes { change.actual is not :timely })
        and @tried.people(:timely) >= @actual.people(:timely)))
    and @tried.all_people() == @actual.all_people()
    and every outcome: Outcome {
      @tried.people(outcome) == @actual.people(outcome) + people_gained(@changes, outcome)
    }
}
