// Why supplying missing data never widens a range or overturns a verdict. Nothing here runs.
import ./criteria { Criteria, Percent, Targets }
import ./findings { Finding }
import ./grading { Shaking }
import ./judgment { Judgment, Score, the_shown_range_decides }
import ./records { City, CityKey, Earthquake }
import ./review { Event, Review }
import ./shares { is_no_less, people_grow, people_where, percent_grows }

// The two reviews differ only in their stations.
pub proof fn more_data_only_narrows(before: Review, after: Review, targets: Targets) {
  require identical(after.criteria, before.criteria), identical(after.cities, before.cities)
  require identical(after.unmatched, before.unmatched)
  require events_fill_in(after.events, before.events)
  require findings.recorded(before) returns _, findings.recorded(after) returns _
  require Judgment(findings.recorded(before), targets) returns _
  require Judgment(findings.recorded(after), targets) returns _

  spec was = Judgment(findings.recorded(before), targets)
  spec now = Judgment(findings.recorded(after), targets)

  claim is_within(now.in_time, was.in_time, of_nobody: 100)
  claim is_within(now.false_alarms, was.false_alarms, of_nobody: 0)
  claim was.verdict is :undecided or now.verdict == was.verdict

  events_narrow(before, after, before.events, after.events)
  judgment_narrows(findings.recorded(before), findings.recorded(after), targets)
}

// A city that had no stations may get any. Another keeps its own, and may only gain their onsets.
spec fn stations_fill_in(after: [Shaking], before: [Shaking]) -> Bool {
  before.is_empty()
    or (after.size == before.size and every at, station in before {
      after[at].peak == station.peak and (station.onset is none or after[at].onset == station.onset)
    })
}

spec fn event_fills_in(after: Event, before: Event) -> Bool {
  identical(after.entries, before.entries)
    and after.earthquake.source.origin == before.earthquake.source.origin
    and every city: CityKey {
      stations_fill_in(
        after.earthquake.stations.get(city) else [],
        before.earthquake.stations.get(city) else [],
      )
    }
}

spec fn events_fill_in(after: [Event], before: [Event]) -> Bool {
  after.size == before.size and every at, event in before { event_fills_in(after[at], event) }
}

// `of_nobody` is what a share out of nobody stands for, since it satisfies any target.
spec fn is_within(now: Score, was: Score, of_nobody: Percent) -> Bool {
  (was.lowest else of_nobody) <= (now.lowest else of_nobody)
    and (now.highest else of_nobody) <= (was.highest else of_nobody)
    and (was.verdict is :undecided or now.verdict == was.verdict)
}

// The proof goes from one city in one earthquake, to the totals of people, to the rounded shares.

// Which way a finding goes, where missing data is read for the network or against it.
spec fn is_surely_in_time(one: Finding) -> Bool { one.outcome is :timely and not one.lacks_onset }

spec fn may_be_in_time(one: Finding) -> Bool {
  one.outcome is :timely or (one.outcome is :unverified and one.is_warned)
}

spec fn is_surely_failed(one: Finding) -> Bool {
  one.outcome is :late | :missed and one.excuse is :unexcused
}

spec fn may_be_failed(one: Finding) -> Bool {
  match one.outcome {
    :timely => one.lacks_onset
    :late | :missed => one.excuse is not :excused
    :unnecessary | :quiet => false
    :unverified => true
  }
}

spec fn is_surely_false(one: Finding) -> Bool { one.outcome is :unnecessary }

spec fn may_be_false(one: Finding) -> Bool {
  is_surely_false(one) or (one.is_warned and not one.has_shaking)
}

// What was sure stays sure, and nothing new becomes possible.
spec fn narrows(now: Finding, was: Finding) -> Bool {
  now.people == was.people
    and now.is_warned == was.is_warned
    and (is_surely_in_time(now) or not is_surely_in_time(was))
    and (is_surely_failed(now) or not is_surely_failed(was))
    and (is_surely_false(now) or not is_surely_false(was))
    and (may_be_in_time(was) or not may_be_in_time(now))
    and (may_be_failed(was) or not may_be_failed(now))
    and (may_be_false(was) or not may_be_false(now))
    and (now.outcome is not :unnecessary or now.has_shaking)
    and (was.outcome is not :unnecessary or was.has_shaking)
}

spec fn all_narrow(now: [Finding], was: [Finding]) -> Bool {
  now.size == was.size and every at, one in was { narrows(now[at], one) }
}

proof fn finding_narrows(
  before: Event,
  after: Event,
  key: CityKey,
  city: City,
  criteria: Criteria,
) {
  require event_fills_in(after, before)

  claim narrows(
    findings.in_earthquake(after.earthquake, key, city, after.evidence(key, criteria), criteria),
    findings.in_earthquake(before.earthquake, key, city, before.evidence(key, criteria), criteria),
  )
}

proof fn events_narrow(before: Review, after: Review, was: [Event], now: [Event]) {
  require identical(after.criteria, before.criteria), identical(after.cities, before.cities)
  require events_fill_in(now, was)

  claim all_narrow(
    now.flat_map(event => findings.recorded_in(after, event)),
    was.flat_map(event => findings.recorded_in(before, event)),
  )

  if was.size > 0 {
    last = was.size - 1
    events_narrow(before, after, was[..last], now[..last])
    prove every at, key in before.cities.keys() {
      narrows(
        findings.recorded_in(after, now[last])[at],
        findings.recorded_in(before, was[last])[at],
      )
    } by {
      finding_narrows(was[last], now[last], key, before.cities[key], before.criteria)
    }
  }
}

proof fn in_time_narrows(before: [Finding], after: [Finding]) {
  require all_narrow(after, before)
  require shares.in_time(before) returns _, shares.in_time(after) returns _

  claim is_no_less(shares.in_time(after).lowest, shares.in_time(before).lowest)
  claim is_no_less(shares.in_time(before).highest, shares.in_time(after).highest)

  in_time_bounds(before)
  in_time_bounds(after)
  people_grow(before, after, is_surely_in_time)  // This is the part of the lowest share.
  people_grow(before, after, is_surely_failed)
  people_grow(after, before, may_be_in_time)
  people_grow(after, before, may_be_failed)  // This is the rest of the lowest share.
}

proof fn in_time_bounds(found: [Finding]) {
  require shares.in_time(found) returns _

  spec bounds = shares.in_time(found)

  claim bounds.lowest.part == people_where(found, is_surely_in_time)
  claim bounds.lowest.whole - bounds.lowest.part == people_where(found, may_be_failed)
  claim bounds.highest.part == people_where(found, may_be_in_time)
  claim bounds.highest.whole - bounds.highest.part == people_where(found, is_surely_failed)
}

proof fn false_alarms_narrow(before: [Finding], after: [Finding]) {
  require all_narrow(after, before)
  require shares.false_alarms(before) returns _, shares.false_alarms(after) returns _

  claim is_no_less(shares.false_alarms(after).lowest, shares.false_alarms(before).lowest)
  claim is_no_less(shares.false_alarms(before).highest, shares.false_alarms(after).highest)

  false_alarm_bounds(before)
  false_alarm_bounds(after)
  people_grow(before, after, is_surely_false)
  people_grow(after, before, may_be_false)
  people_grow(after, before, one => one.is_warned)
  people_grow(before, after, one => one.is_warned)
}

proof fn false_alarm_bounds(found: [Finding]) {
  require every one in found { one.outcome is not :unnecessary or one.has_shaking }
  require shares.false_alarms(found) returns _

  claim shares.false_alarms(found).lowest.part == people_where(found, is_surely_false)
  claim shares.false_alarms(found).highest.part == people_where(found, may_be_false)
}

proof fn judgment_narrows(before: [Finding], after: [Finding], targets: Targets) {
  require all_narrow(after, before)
  require Judgment(before, targets) returns _, Judgment(after, targets) returns _

  spec was = Judgment(before, targets)
  spec now = Judgment(after, targets)

  claim is_within(now.in_time, was.in_time, of_nobody: 100)
  claim is_within(now.false_alarms, was.false_alarms, of_nobody: 0)
  claim was.verdict is :undecided or now.verdict == was.verdict

  the_shown_range_decides(before, targets)
  the_shown_range_decides(after, targets)
  in_time_narrows(before, after)
  false_alarms_narrow(before, after)
  percent_grows(shares.in_time(before).lowest, shares.in_time(after).lowest)
  percent_grows(shares.in_time(after).highest, shares.in_time(before).highest)
  percent_grows(shares.false_alarms(before).lowest, shares.false_alarms(after).lowest)
  percent_grows(shares.false_alarms(after).highest, shares.false_alarms(before).highest)
}
