// The verdict on the network over all of its earthquakes, and the counts behind it.
import ./card { Tally }
import ./criteria { Targets }
import ./delays { Cause }
import ./findings { Finding }
import ./grading { Outcome }
import ./judgment { Judgment }
import ./review { Review }
import ./shares

pub data Counts { by_outcome: Map<Outcome, Tally>, unmatched: Tally, by_cause: Map<Cause, Tally> }
pub data Assessment { network: Judgment, totals: Counts }

pub fn Assessment.new(review: Review, targets: Targets) -> Assessment {
  found = findings.recorded(review)
  Assessment { network: Judgment(found, targets), totals: Counts(found) }
}

fn Counts.new(found: [Finding]) -> Counts {
  Counts {
    by_outcome: Map.of(
      Outcome.all,
      outcome => (outcome, tally(found, one => one.outcome == outcome and not one.is_unmatched)),
    ),
    unmatched: tally(found, one => one.is_unmatched),
    by_cause: Map.of(Cause.all, cause => (cause, tally(found, one => one.cause == cause))),
  }
}

fn tally(found: [Finding], is_counted: fn(Finding) -> Bool) -> Tally {
  Tally { cities: found.count(is_counted), people: shares.people(found, is_counted) }
}
