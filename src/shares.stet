// The shares of people that the network is judged by, and how far missing data could move them.
import ./criteria { Percent, Tenths }
import ./findings { Finding }

pub data Share { part: Int, whole: Int } where 0 <= part <= whole

// With all of the missing data, the share would be from `lowest` to `highest`.
pub data Shares { recorded: Share, lowest: Share, highest: Share }

fn people(findings: [Finding], is_counted: fn(Finding) -> Bool) -> Int {
  findings.sum(one => if is_counted(one) { Int(one.people) } else { 0 })
}

pub spec fn people_where(findings: [Finding], is_counted: fn(Finding) -> Bool) -> Int {
  findings.sum(one => if is_counted(one) { Int(one.people) } else { 0 })
}

pub fn in_time(findings: [Finding]) -> Shares {
  claim result.recorded.part == people_where(findings, one => one.outcome is :timely)
  claim result.recorded.whole == people_where(
    findings,
    one => one.outcome is :timely
      or (one.outcome is :late | :missed and one.excuse is not :excused),
  )

  claim result.lowest.part
    == people_where(findings, one => one.outcome is :timely and not one.lacks_onset)
  claim result.lowest.whole
    == result.recorded.whole + people_where(findings, one => one.outcome is :unverified)

  claim result.highest.part == people_where(
    findings,
    one => one.outcome is :timely or (one.outcome is :unverified and one.is_warned),
  )
  claim result.highest.whole
    == result.highest.part
      + people_where(findings, one => one.outcome is :late | :missed and one.excuse is :unexcused)

  sure = people(findings, one => one.outcome is :timely and not one.lacks_onset)
  timely = sure + people(findings, one => one.outcome is :timely and one.lacks_onset)
  failed = people(findings, one => one.outcome is :late | :missed and one.excuse is :unexcused)
  excusable = people(findings, one => one.outcome is :late | :missed and one.excuse is :possible)
  verified = timely + failed + excusable
  warned = people(findings, one => one.outcome is :unverified and one.is_warned)
  unwarned = people(findings, one => one.outcome is :unverified and not one.is_warned)
  Shares {
    recorded: Share { part: timely, whole: verified },
    lowest: Share { part: sure, whole: verified + warned + unwarned },
    highest: Share { part: timely + warned, whole: timely + warned + failed },
  }
}

pub fn false_alarms(findings: [Finding]) -> Shares {
  claim result.recorded.part == people_where(findings, one => one.outcome is :unnecessary)
  claim result.recorded.whole == people_where(findings, one => one.is_warned and one.has_shaking)

  claim result.lowest.part == result.recorded.part
  claim result.lowest.whole == people_where(findings, one => one.is_warned)

  claim result.highest.part
    == result.recorded.part + people_where(findings, one => one.is_warned and not one.has_shaking)
  claim result.highest.whole == result.lowest.whole

  unnecessary = people(findings, one => one.outcome is :unnecessary)
  with_data = people(findings, one => one.is_warned and one.has_shaking)
  without_data = people(findings, one => one.is_warned and not one.has_shaking)
  Shares {
    recorded: Share { part: unnecessary, whole: with_data },
    lowest: Share { part: unnecessary, whole: with_data + without_data },
    highest: Share { part: unnecessary + without_data, whole: with_data + without_data },
  }
}

// Returns none for a share out of nobody.
pub fn Share.percent(self, rounding: Round) -> Percent? {
  claim (result is none) == (@whole == 0)
  claim if result is some(shown) and rounding is :floor {
    shown.units * @whole <= 1000 * @part < (shown.units + 1) * @whole
  }

  claim if result is some(shown) and rounding is :ceiling {
    (shown.units - 1) * @whole < 1000 * @part <= shown.units * @whole
  }

  if @whole == 0 { return none }
  Tenths(100).mul_div(@part, @whole, rounding) else panic("a share is at most 100%")
}

// The rest is only for proofs. These hold of any shares, whatever made them differ.

pub proof fn people_grow(fewer: [Finding], more: [Finding], is_counted: fn(Finding) -> Bool) {
  require fewer.size == more.size
  require every at, one in fewer {
    more[at].people == one.people and (is_counted(more[at]) or not is_counted(one))
  }

  claim 0 <= people_where(fewer, is_counted) <= people_where(more, is_counted)

  if fewer.size > 0 {
    people_grow(fewer[..fewer.size - 1], more[..fewer.size - 1], is_counted)
  }
}

// A share is no less if its part grows and the rest shrinks.
pub spec fn is_no_less(more: Share, less: Share) -> Bool {
  less.part <= more.part and more.whole - more.part <= less.whole - less.part
}

pub proof fn percent_grows(less: Share, more: Share) {
  require is_no_less(more, less)

  claim (less.percent(:floor) else 100) <= (more.percent(:floor) else 100)
  claim (less.percent(:ceiling) else 0) <= (more.percent(:ceiling) else 0)
}
