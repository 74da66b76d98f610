// Works out what another alert threshold would have done for one city. Both `what-if` and
// `verdict` go by these rules.
import ./criteria { Criteria, Intensity, Span }
import ./grading { Evidence, Notice, Outcome }

// `is_estimate` says that the outcome rests on a delivery that was assumed, and not recorded.
pub data Replay { outcome: Outcome, is_estimate: Bool }

// Gives a delivery time to each notice that wasn't sent because it was below the real threshold.
// A warning that was lost stays lost. If nothing else reached the city either, its link was down,
// and no threshold would have helped.
fn with_unsent_delivered(notices: [Notice], criteria: Criteria, delay: Span) -> List<Notice> {
  is_link_down = notices.any(notice => notice.is_warning(criteria))
    and notices.all(notice => notice.delivered is none)

  notices.map(notice => {
    is_unsent = notice.delivered is none and not notice.is_warning(criteria)
    if is_unsent and not is_link_down {
      Notice { ..notice, delivered: notice.issued + delay }
    } else {
      notice
    }
  })
}

pub fn with_delay(evidence: Evidence, criteria: Criteria, delay: Span) -> Evidence {
  Evidence { ..evidence, notices: with_unsent_delivered(evidence.notices, criteria, delay) }
}

// Grades one city as if the network had used `threshold`. `delay` is its usual delivery delay.
pub fn replay(evidence: Evidence, criteria: Criteria, threshold: Intensity, delay: Span) -> Replay {
  spec actual = evidence.outcome(criteria)

  claim if threshold == criteria.alert_threshold { result.outcome == actual }
  claim if not result.is_estimate {
    result.outcome == evidence.outcome(Criteria { ..criteria, alert_threshold: threshold })
  }

  claim if threshold >= criteria.alert_threshold { not result.is_estimate }
  claim if threshold <= criteria.alert_threshold and actual is :timely {
    result.outcome is :timely and not result.is_estimate
  }

  claim if evidence.shaking is none { result.outcome is :unverified }
  claim if result.outcome is :timely {
    evidence.shaking?.onset is some(onset)
      and any notice in evidence.notices { notice.forecast >= threshold and notice.issued < onset }
  }

  other = Criteria { ..criteria, alert_threshold: threshold }
  outcome = with_delay(evidence, criteria, delay).outcome(other)

  // An unsent warning could have arrived at any time, from at once to never.
  at_once = with_delay(evidence, criteria, 0s).outcome(other)
  Replay { outcome, is_estimate: at_once != evidence.outcome(other) }
}

// This holds of any two thresholds, and not only if one of them is the real one.
pub proof fn lower_stays_timely(
  evidence: Evidence,
  criteria: Criteria,
  lower: Intensity,
  higher: Intensity,
  delay: Span,
) {
  claim if lower <= higher and replay(evidence, criteria, higher, delay).outcome is :timely {
    replay(evidence, criteria, lower, delay).outcome is :timely
  }
}

// An outcome that isn't marked as an estimate holds whatever the delay would really have been.
pub proof fn only_estimates_depend_on_the_delay(
  evidence: Evidence,
  criteria: Criteria,
  threshold: Intensity,
  assumed: Span,
  real: Span,
) {
  claim replay(evidence, criteria, threshold, assumed).is_estimate
    or replay(evidence, criteria, threshold, real).outcome
      == replay(evidence, criteria, threshold, assumed).outcome
}

// Returns whether any of these notices would have reached their city as a warning.
pub fn would_warn(notices: [Notice], criteria: Criteria, threshold: Intensity) -> Bool {
  with_unsent_delivered(notices, criteria, 0s).any(notice => notice.has_warned(threshold))
}
