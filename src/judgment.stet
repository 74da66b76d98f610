// Judges the shares against their targets.
import ./criteria { Percent, Targets }
import ./findings { Finding }
import ./shares { Share, Shares, percent_grows }

pub type Verdict = met | undecided | failed

// Each share is rounded against the network, so it satisfies the target just when the exact one
// does. A share out of nobody is none.
pub data Score {
  target: Percent,
  recorded: Percent?,
  lowest: Percent?,
  highest: Percent?,
  verdict: Verdict,
}

pub data Judgment { in_time: Score, false_alarms: Score, verdict: Verdict }

pub fn Judgment.new(findings: [Finding], targets: Targets) -> Judgment {
  spec timely = shares.in_time(findings)
  spec unneeded = shares.false_alarms(findings)

  claim result.in_time.target == targets.min_timely and result.in_time.shows(timely, :floor)
  claim result.false_alarms.target == targets.max_false_alarms
    and result.false_alarms.shows(unneeded, :ceiling)

  // The exact lowest and highest shares decide, and neither rounding nor the recorded share does.
  claim result.in_time.verdict.follows(
    is_at_least(timely.lowest, targets.min_timely),
    is_at_least(timely.highest, targets.min_timely),
  )
  claim result.false_alarms.verdict.follows(
    is_at_most(unneeded.lowest, targets.max_false_alarms),
    is_at_most(unneeded.highest, targets.max_false_alarms),
  )

  claim (result.verdict is :failed)
    == (result.in_time.verdict is :failed or result.false_alarms.verdict is :failed)
  claim (result.verdict is :met)
    == (result.in_time.verdict is :met and result.false_alarms.verdict is :met)

  in_time = score(shares.in_time(findings), :at_least, targets.min_timely)
  false_alarms = score(shares.false_alarms(findings), :at_most, targets.max_false_alarms)
  Judgment { in_time, false_alarms, verdict: overall(in_time.verdict, false_alarms.verdict) }
}

table Limit | rounding: Round {
  at_least  | :floor
  at_most   | :ceiling
}

fn Limit.allows(self, share: Percent?, target: Percent) -> Bool {
  percent = share else return true
  match self {
    :at_least => percent >= target
    :at_most => percent <= target
  }
}

fn score(exact: Shares, limit: Limit, target: Percent) -> Score {
  lowest = exact.lowest.percent(limit.rounding)
  highest = exact.highest.percent(limit.rounding)
  verdict = decide(limit.allows(lowest, target), limit.allows(highest, target))
  Score { target, recorded: exact.recorded.percent(limit.rounding), lowest, highest, verdict }
}

table decide(lowest_satisfies: Bool, highest_satisfies: Bool) -> Verdict {
  true  | true  => :met
  false | false => :failed
  _     | _     => :undecided
}

table overall(in_time: Verdict, false_alarms: Verdict) -> Verdict {
  :failed | _       => :failed
  _       | :failed => :failed
  :met    | :met    => :met
  _       | _       => :undecided
}

// In every judgment, each recorded share is within its range. A target is met if the worse end of
// the range satisfies it, and failed if the better end doesn't.
pub proof fn the_shown_range_decides(found: [Finding], targets: Targets) {
  require Judgment(found, targets) returns _

  spec timely = Judgment(found, targets).in_time
  spec unneeded = Judgment(found, targets).false_alarms

  claim (timely.lowest else 100) <= (timely.recorded else 100) <= (timely.highest else 100)
  claim (timely.verdict is :met) == ((timely.lowest else 100) >= targets.min_timely)
  claim (timely.verdict is :failed) == ((timely.highest else 100) < targets.min_timely)

  claim (unneeded.lowest else 0) <= (unneeded.recorded else 0) <= (unneeded.highest else 0)
  claim (unneeded.verdict is :met) == ((unneeded.highest else 0) <= targets.max_false_alarms)
  claim (unneeded.verdict is :failed) == ((unneeded.lowest else 0) > targets.max_false_alarms)

  percent_grows(shares.in_time(found).lowest, shares.in_time(found).recorded)
  percent_grows(shares.in_time(found).recorded, shares.in_time(found).highest)
  percent_grows(shares.false_alarms(found).lowest, shares.false_alarms(found).recorded)
  percent_grows(shares.false_alarms(found).recorded, shares.false_alarms(found).highest)
}

// The rest is only for the claims. A share out of nobody is both at least and at most any target.

spec fn is_at_least(share: Share, target: Percent) -> Bool {
  1000 * share.part >= target.units * share.whole
}

spec fn is_at_most(share: Share, target: Percent) -> Bool {
  1000 * share.part <= target.units * share.whole
}

spec fn Verdict.follows(self, lowest_satisfies: Bool, highest_satisfies: Bool) -> Bool {
  (self is :met) == (lowest_satisfies and highest_satisfies)
    and (self is :failed) == not (lowest_satisfies or highest_satisfies)
}

spec fn Score.shows(self, exact: Shares, rounding: Round) -> Bool {
  @recorded == exact.recorded.percent(rounding)
    and @lowest == exact.lowest.percent(rounding)
    and @highest == exact.highest.percent(rounding)
}
