// The verdict on the network over all of its earthquakes, and the counts behind it.
import ./card { Card }
import ./criteria { Intensity, Targets }
import ./delays { Cause }
import ./findings { Finding }
import ./grading { Outcome }
import ./judgment { Judgment }
import ./records { City }
import ./review { Review }
import ./shares
import ./tally { Tally }

// The cities of every earthquake and unmatched alert, at the real threshold.
pub data VerdictTotals {
  by_outcome: Map<Outcome, Tally>,
  unmatched: Tally,
  by_cause: Map<Cause, Tally>,
}

// This counts earthquakes and unmatched alerts, and not people.
pub data CityRow { city: City, by_outcome: Map<Outcome, Int>, unmatched: Int, judgment: Judgment }

pub data ThresholdRow { threshold: Intensity, judgment: Judgment, is_estimate: Bool }

pub data Assessment {
  network: Judgment,
  doubtful_revisions: Int,  // These have a "Check" line in the report.
  totals: VerdictTotals,
  excused: Tally?,  // This is none if the criteria have no blind zone.
  cities: List<CityRow>,
  thresholds: List<ThresholdRow>,
}

// The totals would count no city, so every target would be met on no evidence.
pub data NothingToJudge {}

pub fn Assessment.new(
  review: Review,
  targets: Targets,
  thresholds: [Intensity] = [],
) -> Assessment {
  claim fails == findings.recorded(review).is_empty()
  claim if succeeds {
    result.network == Judgment(findings.recorded(review), targets)
  }

  // No verdict is given on no evidence.
  claim if succeeds {
    result.totals.unmatched.cities > 0
      or any outcome: Outcome { result.totals.by_outcome[outcome].cities > 0 }
  }

  // The totals are the sums of the cards'.
  claim if succeeds {
    every outcome: Outcome {
      result.totals.by_outcome[outcome].cities
          == review.events.sum(event => card.cities_graded(Card(review, event).grades, outcome))
        and result.totals.by_outcome[outcome].people
          == review.events.sum(event => card.people_graded(Card(review, event).grades, outcome))
    }
  }

  claim if succeeds { result.totals.do_causes_add_up() }

  claim if succeeds {
    (result.excused is none) == (review.criteria.blind_zone is none)
  }

  claim if succeeds and result.excused is some(excused) {
    excused.cities == findings.recorded(review).count(one => one.excuse is :excused)
      and excused.people
        == shares.people_where(findings.recorded(review), one => one.excuse is :excused)
  }

  // The real threshold's row repeats the network's shares and verdicts.
  claim if succeeds { result.thresholds.map(row => row.threshold) == thresholds }
  claim if succeeds {
    every row in result.thresholds {
      if row.threshold == review.criteria.alert_threshold {
        row.judgment == result.network and not row.is_estimate
      }
    }
  }

  found = findings.recorded(review)
  if found.is_empty() { fail NothingToJudge {} }
  by_city = found.group_by(one => one.city)
  Assessment {
    network: Judgment(found, targets),
    doubtful_revisions: review.events.sum(event => event.doubtful_entries().size),
    totals: VerdictTotals(found),
    excused: review.criteria.blind_zone.map(_ => tally_excused(found)),
    cities: review.cities.map((key, city) => CityRow(city, by_city.get(key) else [], targets)),
    thresholds: thresholds.map(threshold => ThresholdRow(review, threshold, targets)),
  }
}

fn tally_excused(found: [Finding]) -> Tally {
  excused = found.filter(one => one.excuse is :excused)
  Tally { cities: excused.size, people: excused.sum(one => Int(one.people)) }
}

fn CityRow.new(city: City, found: [Finding], targets: Targets) -> CityRow {
  totals = VerdictTotals(found)
  CityRow {
    city,
    by_outcome: Map.of(Outcome.all, outcome => (outcome, totals.by_outcome[outcome].cities)),
    unmatched: totals.unmatched.cities,
    judgment: Judgment(found.map(one => Finding { ..one, people: 1 }), targets),
  }
}

fn ThresholdRow.new(review: Review, threshold: Intensity, targets: Targets) -> ThresholdRow {
  ThresholdRow {
    threshold,
    judgment: Judgment(findings.tried(review, threshold), targets),
    is_estimate: threshold < review.criteria.alert_threshold,
  }
}

fn VerdictTotals.new(found: [Finding]) -> VerdictTotals {
  claim result.has_outcomes_of(found)
  claim result.unmatched.cities == found.count(one => one.is_unmatched)
  claim if every one in found { one.has_cause_if_due() } { result.do_causes_add_up() }

  var totals = VerdictTotals {
    by_outcome: Map.of(Outcome.all, outcome => (outcome, Tally {})),
    unmatched: Tally {},
    by_cause: Map.of(Cause.all, cause => (cause, Tally {})),
  }

  for at, finding in found {
    invariant totals.has_outcomes_of(found[..at])
    invariant totals.unmatched.cities == found[..at].count(one => one.is_unmatched)
    invariant if every one in found { one.has_cause_if_due() } { totals.do_causes_add_up() }

    if finding.is_unmatched {
      totals.unmatched.add_city(finding.people)
    } else {
      totals.by_outcome[finding.outcome].add_city(finding.people)
    }

    if finding.cause is some(cause) { totals.by_cause[cause].add_city(finding.people) }
  }

  totals
}

// The rest is only for the claims.

spec fn VerdictTotals.has_outcomes_of(self, found: [Finding]) -> Bool {
  every outcome: Outcome {
    @by_outcome.get(outcome) is some(tally)
      and tally.cities == findings.cities_graded(found, outcome)
      and tally.people == findings.people_graded(found, outcome)
  }
}

spec fn VerdictTotals.do_causes_add_up(self) -> Bool {
  late = @by_outcome.get(:late) else return false
  missed = @by_outcome.get(:missed) else return false
  @by_cause.values().sum(tally => tally.cities) == late.cities + missed.cities
    and @by_cause.values().sum(tally => tally.people) == late.people + missed.people
}
