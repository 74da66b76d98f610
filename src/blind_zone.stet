// Who the blind zone excuses, and what a wider one can't do. Nothing here runs.
import ./criteria { Criteria, Targets }
import ./findings { Finding }
import ./judgment { Judgment }
import ./records { City, CityKey }
import ./review { Event, Review }
import ./shares { is_no_less, people_grow, percent_grows }

pub proof fn excuses_follow_the_stations(
  event: Event,
  key: CityKey,
  city: City,
  criteria: Criteria,
) {
  // Records holds no other stations.
  require every station in event.earthquake.stations.get(key) else [] {
    not (station.onset is some(onset) and onset < event.earthquake.source.origin)
  }

  spec evidence = event.evidence(key, criteria)
  spec found = findings.in_earthquake(event.earthquake, key, city, evidence, criteria)
  spec stations = event.earthquake.stations.get(key) else []

  claim (found.excuse is :excused)
    == (found.outcome is :late | :missed
      and criteria.blind_zone is some(zone)
      and any station in stations {
        station.peak >= criteria.strong_shaking
          and station.onset is some(onset)
          and onset - event.earthquake.source.origin < zone
      })

  claim (found.excuse is :possible)
    == (found.outcome is :late | :missed
      and found.excuse is not :excused
      and criteria.blind_zone is some(zone)
      and zone > 0s
      and any station in stations {
        station.peak >= criteria.strong_shaking and station.onset is none
      })
}

// The two reviews differ only in their blind zones, and either may have none.
pub proof fn a_wider_zone_only_excuses(before: Review, after: Review, targets: Targets) {
  require is_wider(after.criteria, before.criteria), identical(after.cities, before.cities)
  require identical(after.events, before.events), identical(after.unmatched, before.unmatched)
  require findings.recorded(before) returns _, findings.recorded(after) returns _
  require Judgment(findings.recorded(before), targets) returns _
  require Judgment(findings.recorded(after), targets) returns _

  spec was = Judgment(findings.recorded(before), targets)
  spec now = Judgment(findings.recorded(after), targets)

  claim all_excuse_more(findings.recorded(after), findings.recorded(before))
  claim now.false_alarms == was.false_alarms

  // A share out of nobody stands for 100%.
  claim (was.in_time.recorded else 100) <= (now.in_time.recorded else 100)
  claim (was.in_time.lowest else 100) <= (now.in_time.lowest else 100)
  claim (was.in_time.highest else 100) <= (now.in_time.highest else 100)

  events_excuse_more(before, after, before.events)
  judgment_improves(findings.recorded(before), findings.recorded(after), targets)
}

spec fn is_wider(after: Criteria, before: Criteria) -> Bool {
  identical(after, Criteria { ..before, blind_zone: after.blind_zone })
    and (before.blind_zone else 0s) <= (after.blind_zone else 0s)
}

// The outcome, the cause and all else are the same, and no excuse is lost.
spec fn excuses_more(now: Finding, was: Finding) -> Bool {
  now == Finding { ..was, excuse: now.excuse }
    and (now.excuse is :excused or was.excuse is not :excused)
    and (was.excuse is :unexcused or now.excuse is not :unexcused)
}

spec fn all_excuse_more(now: [Finding], was: [Finding]) -> Bool {
  now.size == was.size and every at, one in was { excuses_more(now[at], one) }
}

proof fn events_excuse_more(before: Review, after: Review, events: [Event]) {
  require is_wider(after.criteria, before.criteria), identical(after.cities, before.cities)

  claim all_excuse_more(
    events.flat_map(event => findings.recorded_in(after, event)),
    events.flat_map(event => findings.recorded_in(before, event)),
  )

  if events.last() is some(last) {
    events_excuse_more(before, after, events[..events.size - 1])
    prove every at, key in before.cities.keys() {
      excuses_more(findings.recorded_in(after, last)[at], findings.recorded_in(before, last)[at])
    }
  }
}

proof fn shares_improve(before: [Finding], after: [Finding]) {
  require all_excuse_more(after, before)
  require shares.in_time(before) returns _, shares.in_time(after) returns _
  require shares.false_alarms(before) returns _, shares.false_alarms(after) returns _

  claim shares.false_alarms(after) == shares.false_alarms(before)
  claim is_no_less(shares.in_time(after).recorded, shares.in_time(before).recorded)
  claim is_no_less(shares.in_time(after).lowest, shares.in_time(before).lowest)
  claim is_no_less(shares.in_time(after).highest, shares.in_time(before).highest)

  people_grow(after, before, one => one.outcome is :late | :missed and one.excuse is not :excused)
  people_grow(after, before, one => one.outcome is :late | :missed and one.excuse is :unexcused)
}

proof fn judgment_improves(before: [Finding], after: [Finding], targets: Targets) {
  require all_excuse_more(after, before)
  require Judgment(before, targets) returns _, Judgment(after, targets) returns _

  spec was = Judgment(before, targets)
  spec now = Judgment(after, targets)

  claim now.false_alarms == was.false_alarms
  claim (was.in_time.recorded else 100) <= (now.in_time.recorded else 100)
  claim (was.in_time.lowest else 100) <= (now.in_time.lowest else 100)
  claim (was.in_time.highest else 100) <= (now.in_time.highest else 100)

  shares_improve(before, after)
  percent_grows(shares.in_time(before).recorded, shares.in_time(after).recorded)
  percent_grows(shares.in_time(before).lowest, shares.in_time(after).lowest)
  percent_grows(shares.in_time(before).highest, shares.in_time(after).highest)
}
