// Judges the shares against their targets.
import ./criteria { Percent, Targets }
import ./findings { Finding }
import ./shares { Shares }

pub type Verdict = met | undecided | failed

// Each share is rounded against the network, so it satisfies the target just when the exact one
// does. A share out of nobody is none.
pub data Score {
  target: Percent,
  recorded: Percent?,
  lowest: Percent?,
  highest: Percent?,
  verdict: Verdict,
}

pub data Judgment { in_time: Score, false_alarms: Score, verdict: Verdict }

pub fn Judgment.new(findings: [Finding], targets: Targets) -> Judgment {
  in_time = score(shares.in_time(findings), :at_least, targets.min_timely)
  false_alarms = score(shares.false_alarms(findings), :at_most, targets.max_false_alarms)
  Judgment { in_time, false_alarms, verdict: overall(in_time.verdict, false_alarms.verdict) }
}

table Limit | rounding: Round {
  at_least  | :floor
  at_most   | :ceiling
}

fn Limit.allows(self, share: Percent?, target: Percent) -> Bool {
  percent = share else return true
  match self {
    :at_least => percent >= target
    :at_most => percent <= target
  }
}

fn score(exact: Shares, limit: Limit, target: Percent) -> Score {
  lowest = exact.lowest.percent(limit.rounding)
  highest = exact.highest.percent(limit.rounding)
  verdict = decide(limit.allows(lowest, target), limit.allows(highest, target))
  Score { target, recorded: exact.recorded.percent(limit.rounding), lowest, highest, verdict }
}

table decide(lowest_satisfies: Bool, highest_satisfies: Bool) -> Verdict {
  true  | true  => :met
  false | false => :failed
  _     | _     => :undecided
}

table overall(in_time: Verdict, false_alarms: Verdict) -> Verdict {
  :failed | _       => :failed
  _       | :failed => :failed
  :met    | :met    => :met
  _       | _       => :undecided
}
