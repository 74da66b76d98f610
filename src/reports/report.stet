// The text that `report` prints.
part of reports

// Returns each earthquake's card, and then the revisions that match no earthquake.
pub fn report(review: Review) -> Text {
  var sections = List<Text>()
  for event in review.events {
    card = Card(review, event)
    sections.extend([earthquake_heading(event), grade_table(card), card_totals_table(card)])
    doubts = event.doubtful_entries().map(entry => revision_doubt(entry))
      + review.doubtful_cities(event).map(city => city_doubt(city))
    if not doubts.is_empty() { sections.push(doubts.join("")) }
  }

  if review.events.is_empty() { sections.push(line("No earthquakes are listed.")) }
  if not review.unmatched.is_empty() {
    sections.extend([line(unmatched_heading), unmatched_entry_table(review)])
  }

  sections.join("\n")
}

fn grade_table(card: Card) -> Text {
  columns(
    [
      ("City", :left),
      ("People", :right),
      ("Shaking", :right),
      ("Outcome", :left),
      ("Warning", :left),
      ("Lead", :right),
      ("Detection", :right),
      ("Delivery", :right),
      ("Cause", :left),
    ],
    card.grades.map(grade => grade_row(grade)),
  )
}

fn grade_row(grade: Grade) -> List<Text> {
  [
    grade.city.name,
    Int(grade.city.population).with_commas(),
    level(grade.shaking?.peak),
    grade.outcome.name,
    grade.first_warning.map(warning => revision_label(warning.alert, warning.revision)) else "-",
    seconds(grade.lead),
    seconds(grade.delays?.detection),
    seconds(grade.delays?.delivery),
    cause_label(grade.cause),
  ]
}

fn card_totals_table(card: Card) -> Text {
  tally_table("Outcome", Outcome.all.map(outcome => tally_row(outcome.name, card.tally(outcome))))
}

fn unmatched_entry_table(review: Review) -> Text {
  var rows = List<List<Text>>()
  for entry in review.unmatched {
    label = revision_label(entry.id.alert, entry.id.number)
    warned = review.cities_warned_by(entry).map(city => city.name)
    issued = utc(entry.revision.estimate.issued)
    rows.push([label, issued, if warned.is_empty() { "-" } else { warned.join("; ") }])
  }

  columns([("Revision", :left), ("Issued", :left), ("Cities warned (unverified)", :left)], rows)
}
