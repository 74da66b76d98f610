// Writes the library's results as text for people.
import ./assessment { Assessment, CityRow, VerdictTotals, ThresholdRow }
import ./card { Card, Grade }
import ./comparison { Comparison }
import ./criteria { Intensity }
import ./delays { Cause }
import ./grading { Evidence, Notice, Outcome }
import ./judgment { Judgment, Score }
import ./layout { columns, level, line, percent, seconds, utc }
import ./records { City, CityKey }
import ./review { Entry, Event, Review }
import ./tally { Tally }
import ./trial { Change, Trial }

table cause_label(cause: Cause?) -> Str {
  :no_forecast                      => "no forecast"
  :underestimated                   => "underestimated"
  :slow_detection                   => "slow detection"
  :slow_delivery                    => "slow delivery"
  :not_delivered                    => "not delivered"
  :slow_detection_and_not_delivered => "slow detection and not delivered"
  none                              => "-"
}

const unmatched_heading = "Revisions that match no earthquake"

fn heading(event: Event) -> Text {
  line("Earthquake {event.earthquake.id}, {utc(event.earthquake.source.origin)}")
}

fn revision_label(alert: Str, number: Int) -> Text { "{alert}/{number}" }

const estimate_mark = "(estimated)"

fn marked(text: Str, is_estimate: Bool) -> Text {
  if is_estimate { "{text} {estimate_mark}" } else { text }
}

// Returns each earthquake's card, and then the revisions that match no earthquake.
pub fn report(review: Review) -> Text {
  var sections = List<Text>()
  for event in review.events {
    card = Card(review, event)
    sections.extend([heading(event), grade_table(card), tally_table(card)])
    doubts = event.doubtful_entries().map(entry => revision_doubt(entry))
      + review.doubtful_cities(event).map(city => city_doubt(city))
    if not doubts.is_empty() { sections.push(doubts.join("")) }
  }

  if review.events.is_empty() { sections.push(line("No earthquakes are listed.")) }
  if not review.unmatched.is_empty() {
    sections.extend([line(unmatched_heading), unmatched_table(review)])
  }

  sections.join("\n")
}

fn grade_table(card: Card) -> Text {
  columns(
    [
      ("City", :left),
      ("People", :right),
      ("Shaking", :right),
      ("Outcome", :left),
      ("Warning", :left),
      ("Lead", :right),
      ("Detection", :right),
      ("Delivery", :right),
      ("Cause", :left),
    ],
    card.grades.map(grade => grade_row(grade)),
  )
}

fn grade_row(grade: Grade) -> List<Text> {
  [
    grade.city.name,
    Int(grade.city.population).with_commas(),
    level(grade.shaking?.peak),
    grade.outcome.name,
    grade.first_warning.map(warning => revision_label(warning.alert, warning.revision)) else "-",
    seconds(grade.lead),
    seconds(grade.delays?.detection),
    seconds(grade.delays?.delivery),
    cause_label(grade.cause),
  ]
}

fn tally_table(card: Card) -> Text {
  tallies("Outcome", Outcome.all.map(outcome => tally_row(outcome.name, card.tally(outcome))))
}

fn tallies(title: Str, take rows: List<List<Text>>) -> Text {
  columns([(title, :left), ("Cities", :right), ("People", :right)], rows)
}

fn tally_row(title: Str, tally: Tally) -> List<Text> {
  [title, tally.cities.with_commas(), tally.people.with_commas()]
}

fn revision_doubt(entry: Entry) -> Text {
  label = revision_label(entry.id.alert, entry.id.number)
  if entry.candidates.is_empty() {
    line("Check {label}: its own estimate fits no earthquake, so it follows its alert.")
  } else {
    line("Check {label}: its estimate fits {entry.candidates.join(" and ")}.")
  }
}

fn city_doubt(city: City) -> Text {
  line("Check {city.name}: a station that shook strongly has no onset.")
}

fn unmatched_table(review: Review) -> Text {
  var rows = List<List<Text>>()
  for entry in review.unmatched {
    label = revision_label(entry.id.alert, entry.id.number)
    warned = review.cities_warned_by(entry).map(city => city.name)
    issued = utc(entry.revision.estimate.issued)
    rows.push([label, issued, if warned.is_empty() { "-" } else { warned.join("; ") }])
  }

  columns([("Revision", :left), ("Issued", :left), ("Cities warned (unverified)", :left)], rows)
}

// Returns every revision's forecast for one city, earthquake by earthquake, and then unmatched.
pub fn explain(review: Review, city: CityKey) -> Text {
  require review.cities.has(city)

  var sections: List<Text> = [
    line("{review.cities[city].name}, with times counted from each earthquake's origin"),
  ]
  for event in review.events {
    evidence = event.evidence(city, review.criteria)
    outcome = evidence.outcome(review.criteria)
    sections.push(heading(event) + line("Outcome: {outcome.name}. {shaking_summary(evidence)}"))

    rows = comparison.compare(evidence, review.criteria)
    if not rows.is_empty() { sections.push(comparison_table(rows, evidence.origin)) }

    var doubts = event.doubtful_entries()
      .filter(entry => entry.revision.notices.has(city))
      .map(entry => revision_doubt(entry))
    if event.is_doubtful_city(city, review.criteria) {
      doubts.push(city_doubt(review.cities[city]))
    }

    if not doubts.is_empty() { sections.push(doubts.join("")) }
  }

  unmatched = review.unmatched.filter_map(entry => entry.revision.notices.get(city))
  if not unmatched.is_empty() {
    sections.extend([line(unmatched_heading), notice_table(unmatched)])
  }

  sections.join("\n")
}

fn shaking_summary(evidence: Evidence) -> Text {
  shaking = evidence.shaking else return "There is no shaking data."
  onset = shaking.onset else return "Shaking reached {level(shaking.peak)}."
  "Shaking reached {level(shaking.peak)}, with its onset at {seconds(onset - evidence.origin)}."
}

fn comparison_table(rows: [Comparison], origin: Moment) -> Text {
  columns(
    [
      ("Revision", :left),
      ("Forecast", :right),
      ("Error", :right),
      ("Issued", :right),
      ("Arrived", :right),
      ("Lead", :right),
      ("Taken alone", :left),
      ("Cause", :left),
    ],
    rows.map(row => comparison_row(row, origin)),
  )
}

fn comparison_row(row: Comparison, origin: Moment) -> List<Text> {
  [
    revision_label(row.notice.alert, row.notice.revision),
    level(row.notice.forecast),
    level(row.error),
    seconds(row.notice.issued - origin),
    seconds(row.notice.delivered.map(at => at - origin)),
    seconds(row.lead),
    row.outcome.name,
    cause_label(row.cause),
  ]
}

// With no origin to count from, this gives times in full.
fn notice_table(notices: [Notice]) -> Text {
  columns(
    [("Revision", :left), ("Forecast", :right), ("Issued", :left), ("Arrived", :left)],
    notices.map(notice => notice_row(notice)),
  )
}

fn notice_row(notice: Notice) -> List<Text> {
  [
    revision_label(notice.alert, notice.revision),
    level(notice.forecast),
    utc(notice.issued),
    utc(notice.delivered),
  ]
}

// Returns the outcomes that another threshold would have changed, and the totals either way.
pub fn what_if(review: Review, threshold: Intensity) -> Text {
  trial = Trial(review, threshold)
  [
    line("Threshold {level(threshold)} in place of {level(review.criteria.alert_threshold)}"),
    if trial.changes.is_empty() {
      line("No outcome changes.")
    } else {
      change_table(trial.changes)
    },
    totals_table(trial),
  ].join("\n")
}

fn change_table(changes: [Change]) -> Text {
  columns(
    [
      ("Earthquake", :left),
      ("City", :left),
      ("People", :right),
      ("Was", :left),
      ("Would be", :left),
    ],
    changes.map(change => change_row(change)),
  )
}

fn change_row(change: Change) -> List<Text> {
  [
    change.earthquake,
    change.city.name,
    Int(change.city.population).with_commas(),
    change.actual.name,
    marked(change.replay.outcome.name, change.replay.is_estimate),
  ]
}

fn totals_table(trial: Trial) -> Text {
  var rows = Outcome.all.map(
    outcome => totals_row(
      outcome.name,
      trial.actual.by_outcome[outcome],
      trial.tried.by_outcome[outcome],
    )
  )
  var unmatched = totals_row("unmatched alerts", trial.actual.unmatched, trial.tried.unmatched)
  if trial.tried.is_unmatched_estimate { unmatched.push(estimate_mark) }
  rows.push(unmatched)
  columns(
    [
      ("All earthquakes", :left),
      ("Cities", :right),
      ("Would be", :right),
      ("People", :right),
      ("Would be", :right),
    ],
    rows,
  )
}

fn totals_row(title: Str, actual: Tally, tried: Tally) -> List<Text> {
  [
    title,
    actual.cities.with_commas(),
    tried.cities.with_commas(),
    actual.people.with_commas(),
    tried.people.with_commas(),
  ]
}

// Returns the network's verdict, and then the counts behind it.
pub fn verdict(assessment: Assessment) -> Text {
  var sections: List<Text> = [
    line("Verdict: {assessment.network.verdict.name}")
      + filing_doubt(assessment.doubtful_revisions),
    score_table(assessment.network),
    outcome_table(assessment.totals),
    cause_table(assessment.totals),
  ]
  if assessment.excused is some(excused) {
    sections.push(tallies("Excused", [tally_row("blind zone", excused)]))
  }

  sections.push(city_table(assessment.cities))
  if not assessment.thresholds.is_empty() { sections.push(threshold_table(assessment.thresholds)) }
  sections.join("\n")
}

fn filing_doubt(count: Int) -> Text {
  if count == 0 { return "" }
  line("Check the report: {count.with_noun("revision")} may be filed under the wrong earthquake.")
}

fn score_table(judgment: Judgment) -> Text {
  columns(
    [
      ("Measure", :left),
      ("Target", :right),
      ("Recorded", :right),
      ("Lowest", :right),
      ("Highest", :right),
      ("Verdict", :left),
    ],
    [
      score_row("in time", "at least", judgment.in_time),
      score_row("false alarms", "at most", judgment.false_alarms),
    ],
  )
}

fn score_row(measure: Str, limit: Str, score: Score) -> List<Text> {
  [
    measure,
    "{limit} {percent(score.target)}",
    percent(score.recorded),
    percent(score.lowest),
    percent(score.highest),
    score.verdict.name,
  ]
}

fn outcome_table(totals: VerdictTotals) -> Text {
  var rows = totals.by_outcome.map((outcome, tally) => tally_row(outcome.name, tally))
  rows.push(tally_row("unmatched alerts", totals.unmatched))
  tallies("All earthquakes", rows)
}

fn cause_table(totals: VerdictTotals) -> Text {
  tallies("Cause", totals.by_cause.map((cause, tally) => tally_row(cause_label(cause), tally)))
}

fn city_table(rows: [CityRow]) -> Text {
  columns(
    [
      ("City", :left),
      ("Timely", :right),
      ("Late", :right),
      ("Missed", :right),
      ("Unnecessary", :right),
      ("Quiet", :right),
      ("Unverified", :right),
      ("Unmatched", :right),
      ("In time", :right),
      ("False alarms", :right),
      ("Verdict", :left),
    ],
    rows.map(row => city_row(row)),
  )
}

fn city_row(row: CityRow) -> List<Text> {
  var cells: List<Text> = [row.city.name]
  for _, count in row.by_outcome { cells.push(count.with_commas()) }
  cells + [
    row.unmatched.with_commas(),
    percent(row.judgment.in_time.recorded),
    percent(row.judgment.false_alarms.recorded),
    row.judgment.verdict.name,
  ]
}

fn threshold_table(rows: [ThresholdRow]) -> Text {
  columns(
    [("Threshold", :right), ("In time", :right), ("False alarms", :right), ("Verdict", :left)],
    rows.map(row => threshold_row(row)),
  )
}

fn threshold_row(row: ThresholdRow) -> List<Text> {
  [
    level(row.threshold),
    percent(row.judgment.in_time.recorded),
    percent(row.judgment.false_alarms.recorded),
    marked(row.judgment.verdict.name, row.is_estimate),
  ]
}
