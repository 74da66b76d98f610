// The text that `what-if` prints.
part of reports

// Returns the outcomes that another threshold would have changed, and the totals either way.
pub fn what_if(review: Review, threshold: Intensity) -> Text {
  trial = Trial(review, threshold)
  [
    line("Threshold {level(threshold)} in place of {level(review.criteria.alert_threshold)}"),
    if trial.changes.is_empty() {
      line("No outcome changes.")
    } else {
      change_table(trial.changes)
    },
    trial_totals_table(trial),
  ].join("\n")
}

fn change_table(changes: [Change]) -> Text {
  columns(
    [
      ("Earthquake", :left),
      ("City", :left),
      ("People", :right),
      ("Was", :left),
      ("Would be", :left),
    ],
    changes.map(change => change_row(change)),
  )
}

fn change_row(change: Change) -> List<Text> {
  [
    change.earthquake,
    change.city.name,
    Int(change.city.population).with_commas(),
    change.actual.name,
    marked(change.replay.outcome.name, change.replay.is_estimate),
  ]
}

fn trial_totals_table(trial: Trial) -> Text {
  var rows = Outcome.all.map(
    outcome => trial_totals_row(
      outcome.name,
      trial.actual.by_outcome[outcome],
      trial.tried.by_outcome[outcome],
    )
  )
  var unmatched =
    trial_totals_row("unmatched alerts", trial.actual.unmatched, trial.tried.unmatched)
  if trial.tried.is_unmatched_estimate { unmatched.push(estimate_mark) }
  rows.push(unmatched)
  columns(
    [
      ("All earthquakes", :left),
      ("Cities", :right),
      ("Would be", :right),
      ("People", :right),
      ("Would be", :right),
    ],
    rows,
  )
}

fn trial_totals_row(title: Str, actual: Tally, tried: Tally) -> List<Text> {
  [
    title,
    actual.cities.with_commas(),
    tried.cities.with_commas(),
    actual.people.with_commas(),
    tried.people.with_commas(),
  ]
}
