// Tries another alert threshold on every city in every earthquake.
import ./card { Tally }
import ./criteria { Intensity, Span }
import ./grading { Outcome }
import ./records { City, CityKey }
import ./review { Entry, Review }
import ./what_if { Replay }

pub data Change { earthquake: Text, city: City, actual: Outcome, replay: Replay }

// A city counts once for each earthquake in `by_outcome`, and in `unmatched` once for each alert
// that warned it of no known earthquake.
pub data Totals { by_outcome: Map<Outcome, Tally>, unmatched: Tally }

pub data Trial { threshold: Intensity, changes: List<Change>, actual: Totals, tried: Totals }

pub fn Trial.new(review: Review, threshold: Intensity) -> Trial {
  claim if threshold == review.criteria.alert_threshold { result.changes.is_empty() }

  delays = usual_delays(review)
  var trial = Trial {
    threshold,
    changes: [],
    actual: starting_totals(review, review.criteria.alert_threshold),
    tried: starting_totals(review, threshold),
  }

  for event in review.events {
    for key, city in review.cities {
      evidence = event.evidence(key)
      actual = evidence.outcome(review.criteria)
      delay = delays.get(key) else review.criteria.default_delivery
      replay = what_if.replay(evidence, review.criteria, threshold, delay)
      trial.actual.by_outcome[actual].add(city)
      trial.tried.by_outcome[replay.outcome].add(city)
      if replay.outcome != actual {
        trial.changes.push(Change { earthquake: event.earthquake.id, city, actual, replay })
      }
    }
  }

  trial
}

fn starting_totals(review: Review, threshold: Intensity) -> Totals {
  var unmatched = Tally {}
  for _, entries in review.unmatched.group_by(entry => entry.id.alert) {
    for key, city in review.cities {
      notices = entries.filter_map(entry => entry.revision.notices.get(key))
      if what_if.would_warn(notices, review.criteria, threshold) { unmatched.add(city) }
    }
  }

  Totals { by_outcome: Map.of(Outcome.all, outcome => (outcome, Tally {})), unmatched }
}

// Returns the median delivery delay of each city that has any, or the slower of the middle two.
fn usual_delays(review: Review) -> Map<CityKey, Span> {
  var recorded = Map<CityKey, List<Span>>()
  for event in review.events { collect_delays(event.entries, edit recorded) }
  collect_delays(review.unmatched, edit recorded)

  var medians = Map<CityKey, Span>()
  for key, delays in recorded { medians[key] = delays.sorted()[delays.size / 2] }
  medians
}

fn collect_delays(entries: [Entry], edit recorded: Map<CityKey, List<Span>>) {
  for entry in entries {
    for key, notice in entry.revision.notices {
      if notice.delivered is some(at) { recorded.get_or_insert(key, []).push(at - notice.issued) }
    }
  }
}
