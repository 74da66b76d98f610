// Splits a city's wait into detection and delivery, and says why a warning was late or missed.
import ./criteria { Criteria }
import ./grading { Evidence, is_in_time }

pub data Delays {
  // From the earthquake's origin until the first adequate warning for the city was issued.
  detection: Duration,
  // From then until an adequate warning arrived. So the wait for another revision, after one was
  // lost on its way, counts against delivery.
  delivery: Duration?,
}

pub type Cause =
  | no_forecast     // No revision forecast anything for the city.
  | underestimated  // Every forecast was too low.
  | slow_detection  // Even instant delivery would have been too late.
  | slow_delivery   // An adequate warning was issued in time.
  | not_delivered   // Adequate warnings were issued, and none arrived.

fn first_issued(evidence: Evidence, criteria: Criteria) -> Moment? {
  evidence.notices
    .filter(notice => notice.is_adequate(evidence.shaking, criteria))
    .min_by(notice => notice.issued)?.issued
}

// Returns none if no adequate warning was issued.
pub fn split(evidence: Evidence, criteria: Criteria) -> Delays? {
  claim if evidence.first_warning(criteria)?.delivered is some(received) {
    result is some(delays)
      and delays.delivery is some(delivery)
      and delivery >= 0s
      and delays.detection + delivery == received - evidence.origin
  }

  // Detection ends with the first adequate warning, whatever became of it.
  claim every notice in evidence.notices {
    if notice.is_adequate(evidence.shaking, criteria) {
      result is some(delays) and delays.detection <= notice.issued - evidence.origin
    }
  }

  claim if result is some(delays) {
    any notice in evidence.notices {
      notice.is_adequate(evidence.shaking, criteria)
        and delays.detection == notice.issued - evidence.origin
    }
  }

  issued = try first_issued(evidence, criteria)
  received = evidence.first_warning(criteria)?.delivered
  Delays { detection: issued - evidence.origin, delivery: received.map(at => at - issued) }
}

// Returns the time from the first adequate warning to strong shaking, which may be negative.
pub fn lead(evidence: Evidence, criteria: Criteria) -> Duration? {
  shaking = try evidence.shaking
  if not shaking.is_strong(criteria) { return none }
  onset = try shaking.onset
  received = try evidence.first_warning(criteria)?.delivered
  onset - received
}

pub fn cause(evidence: Evidence, criteria: Criteria) -> Cause? {
  claim (result is not none) == (evidence.outcome(criteria) is :late | :missed)

  // A late warning is blamed on delivery if an adequate one was issued in time, else on detection.
  claim if evidence.outcome(criteria) is :late and evidence.shaking?.onset is some(onset) {
    if any notice in evidence.notices {
      notice.is_adequate(evidence.shaking, criteria)
        and notice.issued < onset
        and onset - notice.issued >= criteria.min_lead
    } {
      result == :slow_delivery
    } else {
      result == :slow_detection
    }
  }

  outcome = evidence.outcome(criteria)
  if outcome is not :late | :missed { return none }
  if evidence.notices.is_empty() { return :no_forecast }
  issued = first_issued(evidence, criteria) else return :underestimated
  if outcome is :missed { return :not_delivered }

  onset = evidence.shaking?.onset else panic("a warning is only late if the onset is known")
  if is_in_time(issued, onset, criteria) { :slow_delivery } else { :slow_detection }
}
