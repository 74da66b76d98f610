// The text that `explain` prints.
part of reports

// Returns every revision's forecast for one city, earthquake by earthquake, and then unmatched.
pub fn explain(review: Review, city: CityKey) -> Text {
  require review.cities.has(city)

  var sections: List<Text> = [
    line("{review.cities[city].name}, with times counted from each earthquake's origin"),
  ]
  for event in review.events {
    evidence = event.evidence(city, review.criteria)
    outcome = evidence.outcome(review.criteria)
    sections.push(
      earthquake_heading(event) + line("Outcome: {outcome.name}. {shaking_summary(evidence)}")
    )

    rows = comparison.compare(evidence, review.criteria)
    if not rows.is_empty() { sections.push(comparison_table(rows, evidence.origin)) }

    var doubts = event.doubtful_entries()
      .filter(entry => entry.revision.notices.has(city))
      .map(entry => revision_doubt(entry))
    if event.is_doubtful_city(city, review.criteria) {
      doubts.push(city_doubt(review.cities[city]))
    }

    if not doubts.is_empty() { sections.push(doubts.join("")) }
  }

  unmatched = review.unmatched.filter_map(entry => entry.revision.notices.get(city))
  if not unmatched.is_empty() {
    sections.extend([line(unmatched_heading), unmatched_notice_table(unmatched)])
  }

  sections.join("\n")
}

fn shaking_summary(evidence: Evidence) -> Text {
  shaking = evidence.shaking else return "There is no shaking data."
  onset = shaking.onset else return "Shaking reached {level(shaking.peak)}."
  "Shaking reached {level(shaking.peak)}, with its onset at {seconds(onset - evidence.origin)}."
}

fn comparison_table(rows: [Comparison], origin: Moment) -> Text {
  columns(
    [
      ("Revision", :left),
      ("Forecast", :right),
      ("Error", :right),
      ("Issued", :right),
      ("Arrived", :right),
      ("Lead", :right),
      ("Taken alone", :left),
      ("Cause", :left),
    ],
    rows.map(row => comparison_row(row, origin)),
  )
}

fn comparison_row(row: Comparison, origin: Moment) -> List<Text> {
  [
    revision_label(row.notice.alert, row.notice.revision),
    level(row.notice.forecast),
    level(row.error),
    seconds(row.notice.issued - origin),
    seconds(row.notice.delivered.map(at => at - origin)),
    seconds(row.lead),
    row.outcome.name,
    cause_label(row.cause),
  ]
}

// With no origin to count from, this gives times in full.
fn unmatched_notice_table(notices: [Notice]) -> Text {
  columns(
    [("Revision", :left), ("Forecast", :right), ("Issued", :left), ("Arrived", :left)],
    notices.map(notice => unmatched_notice_row(notice)),
  )
}

fn unmatched_notice_row(notice: Notice) -> List<Text> {
  [
    revision_label(notice.alert, notice.revision),
    level(notice.forecast),
    utc(notice.issued),
    utc(notice.delivered),
  ]
}
