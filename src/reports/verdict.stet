// The text that `verdict` prints.
part of reports

// Returns the network's verdict, and then the counts behind it.
pub fn verdict(assessment: Assessment) -> Text {
  var sections: List<Text> = [
    line("Verdict: {assessment.network.verdict.name}")
      + filing_doubt(assessment.doubtful_revisions),
    score_table(assessment.network),
    verdict_totals_table(assessment.totals),
    cause_table(assessment.totals),
  ]
  if assessment.excused is some(excused) {
    sections.push(tally_table("Excused", [tally_row("blind zone", excused)]))
  }

  sections.push(city_table(assessment.cities))
  if not assessment.thresholds.is_empty() { sections.push(threshold_table(assessment.thresholds)) }
  sections.join("\n")
}

fn filing_doubt(count: Int) -> Text {
  if count == 0 { return "" }
  line("Check the report: {count.with_noun("revision")} may be filed under the wrong earthquake.")
}

fn score_table(judgment: Judgment) -> Text {
  columns(
    [
      ("Measure", :left),
      ("Target", :right),
      ("Recorded", :right),
      ("Lowest", :right),
      ("Highest", :right),
      ("Verdict", :left),
    ],
    [
      score_row("in time", "at least", judgment.in_time),
      score_row("false alarms", "at most", judgment.false_alarms),
    ],
  )
}

fn score_row(measure: Str, limit: Str, score: Score) -> List<Text> {
  [
    measure,
    "{limit} {percent(score.target)}",
    percent(score.recorded),
    percent(score.lowest),
    percent(score.highest),
    score.verdict.name,
  ]
}

fn verdict_totals_table(totals: VerdictTotals) -> Text {
  var rows = totals.by_outcome.map((outcome, tally) => tally_row(outcome.name, tally))
  rows.push(tally_row("unmatched alerts", totals.unmatched))
  tally_table("All earthquakes", rows)
}

fn cause_table(totals: VerdictTotals) -> Text {
  tally_table("Cause", totals.by_cause.map((cause, tally) => tally_row(cause_label(cause), tally)))
}

fn city_table(rows: [CityRow]) -> Text {
  columns(
    [
      ("City", :left),
      ("Timely", :right),
      ("Late", :right),
      ("Missed", :right),
      ("Unnecessary", :right),
      ("Quiet", :right),
      ("Unverified", :right),
      ("Unmatched", :right),
      ("In time", :right),
      ("False alarms", :right),
      ("Verdict", :left),
    ],
    rows.map(row => city_row(row)),
  )
}

fn city_row(row: CityRow) -> List<Text> {
  var cells: List<Text> = [row.city.name]
  for _, count in row.by_outcome { cells.push(count.with_commas()) }
  cells + [
    row.unmatched.with_commas(),
    percent(row.judgment.in_time.recorded),
    percent(row.judgment.false_alarms.recorded),
    row.judgment.verdict.name,
  ]
}

fn threshold_table(rows: [ThresholdRow]) -> Text {
  columns(
    [("Threshold", :right), ("In time", :right), ("False alarms", :right), ("Verdict", :left)],
    rows.map(row => threshold_row(row)),
  )
}

fn threshold_row(row: ThresholdRow) -> List<Text> {
  [
    level(row.threshold),
    percent(row.judgment.in_time.recorded),
    percent(row.judgment.false_alarms.recorded),
    marked(row.judgment.verdict.name, row.is_estimate),
  ]
}
