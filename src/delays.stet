// Splits a city's wait into detection and delivery, and says why a warning was late or missed.
import ./criteria { Criteria }
import ./grading { Evidence, Notice, is_in_time }

pub data Delays {
  // From the earthquake's origin until the first adequate warning for the city was issued.
  detection: Duration,
  // From then until an adequate warning arrived. So the wait for another revision, after one was
  // lost on its way, counts against delivery.
  delivery: Duration?,
}

pub type Cause =
  | no_forecast  // No revision forecast anything for the city.
  | underestimated  // Every forecast was too low.
  | slow_detection  // Even instant delivery would have been too late.
  | slow_delivery  // An adequate warning was issued in time.
  | not_delivered  // None arrived, though one was issued in time, or the onset is unknown.
  | slow_detection_and_not_delivered  // None arrived, and instant delivery would have been late.

fn first_issued(evidence: Evidence, criteria: Criteria) -> Moment? {
  evidence.notices
    .filter(notice => notice.is_adequate(evidence.shaking, criteria))
    .min_by(notice => notice.issued)?.issued
}

// Returns none if no adequate warning was issued.
pub fn split(evidence: Evidence, criteria: Criteria) -> Delays? {
  claim if evidence.first_warning(criteria)?.delivered is some(received) {
    result is some(delays)
      and delays.delivery is some(delivery)
      and delivery >= 0s
      and delays.detection + delivery == received - evidence.origin
  }

  // Detection ends with the first adequate warning, whatever became of it.
  claim every notice in evidence.notices {
    if notice.is_adequate(evidence.shaking, criteria) {
      result is some(delays) and delays.detection <= notice.issued - evidence.origin
    }
  }

  claim if result is some(delays) {
    any notice in evidence.notices {
      notice.is_adequate(evidence.shaking, criteria)
        and delays.detection == notice.issued - evidence.origin
    }
  }

  issued = try first_issued(evidence, criteria)
  received = evidence.first_warning(criteria)?.delivered
  Delays { detection: issued - evidence.origin, delivery: received.map(at => at - issued) }
}

// Returns the time from the first adequate warning to strong shaking, which may be negative.
pub fn lead(evidence: Evidence, criteria: Criteria) -> Duration? {
  shaking = try evidence.shaking
  if not shaking.is_strong(criteria) { return none }
  onset = try shaking.onset
  received = try evidence.first_warning(criteria)?.delivered
  onset - received
}

pub fn cause(evidence: Evidence, criteria: Criteria) -> Cause? {
  claim (result is not none) == (evidence.outcome(criteria) is :late | :missed)

  // A late warning is blamed on delivery if an adequate one was issued in time, else on detection.
  claim if evidence.outcome(criteria) is :late {
    if was_issued_in_time(evidence, criteria) {
      result == :slow_delivery
    } else {
      result == :slow_detection
    }
  }

  // A missed warning is blamed on each step that's known to have failed.
  claim if evidence.outcome(criteria) is :missed {
    if evidence.notices.is_empty() {
      result == :no_forecast
    } else if every notice in evidence.notices {
      not notice.is_adequate(evidence.shaking, criteria)
    } {
      result == :underestimated
    } else if evidence.shaking?.onset is none or was_issued_in_time(evidence, criteria) {
      result == :not_delivered
    } else {
      result == :slow_detection_and_not_delivered
    }
  }

  // Delivery is never blamed alone if even instant delivery would have left the city late.
  claim if result == :slow_delivery or result == :not_delivered {
    delivered_at_once(evidence).outcome(criteria) is not :late
  }

  outcome = evidence.outcome(criteria)
  if outcome is not :late | :missed { return none }
  if evidence.notices.is_empty() { return :no_forecast }
  issued = first_issued(evidence, criteria) else return :underestimated
  is_slow = evidence.shaking?.onset is some(onset) and not is_in_time(issued, onset, criteria)
  if outcome is :late {
    return if is_slow { :slow_detection } else { :slow_delivery }
  }

  if is_slow { :slow_detection_and_not_delivered } else { :not_delivered }
}

spec fn was_issued_in_time(evidence: Evidence, criteria: Criteria) -> Bool {
  evidence.shaking?.onset is some(onset) and any notice in evidence.notices {
    notice.is_adequate(evidence.shaking, criteria)
      and notice.issued < onset
      and onset - notice.issued >= criteria.min_lead
  }
}

spec fn delivered_at_once(evidence: Evidence) -> Evidence {
  Evidence {
    ..evidence,
    notices: evidence.notices.map(notice => Notice { ..notice, delivered: notice.issued }),
  }
}
