import ./helpers { doublet, notice, send, shook, usual }
import ./worlds { World, strong, worlds }

test "a city that two alerts warned is counted once" {
  var records = doublet()
  send(edit records, "A", 0s, "Puebla", notice(1, 5s, 5, 9s))
  send(edit records, "B", 1s, "Puebla", notice(1, 6s, 5, 7s))
  records.add_shaking("first", "Puebla", shook(6, 30s))
  records.add_shaking("first", "Acapulco", shook(7, 3s))

  review = Review(records, usual)
  card = Card(review, review.events[0])
  expect card.grades[1].first_warning?.alert == "B"
  expect card.tally(:timely) == Tally { cities: 1, people: 20 }
  expect card.tally(:missed) == Tally { cities: 1, people: 700 }
  expect card.tally(:unverified) == Tally { cities: 1, people: 3 }
  expect card.tally(:late) == Tally {}
}

test "one earthquake's warning and shaking don't count for the next" {
  var records = doublet()
  send(edit records, "A", 0s, "Puebla", notice(1, 11s, 5, 12s))
  records.add_shaking("first", "Toluca", shook(2))
  records.add_shaking("second", "Puebla", shook(6, 40s))

  review = Review(records, usual)
  outcomes = Card(review, review.events[1]).grades.map(grade => grade.outcome)
  expect outcomes == [:unverified, :missed, :unverified]
}

test "of two warnings that arrive together, the one issued first gets the credit" {
  var records = doublet()
  send(edit records, "A", 0s, "Puebla", notice(1, 6s, 5, 7s))
  send(edit records, "B", 0s, "Puebla", notice(1, 5s, 5, 7s))

  review = Review(records, usual)
  expect Card(review, review.events[0]).grades[1].first_warning?.alert == "B"
}

test "a revision issued after the earliest station began to shake isn't timely" {
  var records = doublet()
  send(edit records, "A", 0s, "Puebla", notice(1, 8s, 6, 9s))
  onsets = each([7s, 30s], [30s, 7s])
  for onset in onsets { records.add_shaking("first", "Puebla", shook(6, onset)) }

  review = Review(records, usual)
  expect Card(review, review.events[0]).grades[1].outcome == :late
}

// Puebla's warning is issued at 20 s, and arrives at 21 s.
fn outcome_with(stations: [Shaking]) -> Outcome {
  var records = doublet()
  send(edit records, "A", 0s, "Puebla", notice(1, 20s, 6, 21s))
  for station in stations { records.add_shaking("first", "Puebla", station) }

  review = Review(records, usual)
  Card(review, review.events[0]).grades[1].outcome
}

test "a weak station's onset can't verify a warning" {
  expect outcome_with([shook(7), shook(2, 60s)]) == :unverified
}

test "a weak station's onset can't make a warning late" {
  expect outcome_with([shook(7, 60s), shook(2, 10s)]) == :timely
}

test "a city that shook strongly is graded the same without its weak stations" (seed: Int) {
  for world in worlds(seed) {
    review = world.review()
    strong_only = World { ..world, stations: world.stations.filter(one => one.peak >= strong) }
    other = strong_only.review()
    for index, event in review.events {
      grades = Card(review, event).grades
      for town, grade in Card(other, other.events[index]).grades {
        if grade.shaking is not none { expect grades[town] == grade }
      }
    }
  }
}
