import ./criteria { Criteria }
import ./helpers { doublet, notice, send, shook, usual }
import ./records { Records }

// Both cities' forecasts were too low to be sent, 10 s before strong shaking.
fn held_back() -> Records {
  var records = doublet()
  send(edit records, "A", 0s, "Puebla", notice(1, 20s, 3, none))
  send(edit records, "A", 0s, "Toluca", notice(2, 20s, 3, none))
  for city in ["Puebla", "Toluca"] { records.add_shaking("first", city, shook(6, 30s)) }
  records
}

test "a city's own median delay is assumed, or the default if it has none" {
  var records = held_back()
  for number, delay in [6s, 0s, 7s, 1s] {
    send(edit records, "B", 10s, "Puebla", notice(number, 15s, 5, 15s + delay))
  }

  trial = Trial(Review(records, usual), 3)
  expect trial.changes.map(change => "{change.city.name} {change.actual} {change.replay.outcome}")
    == ["Puebla missed late", "Toluca missed timely"]
}

test "the default delay decides for a city with no deliveries" {
  (default_delivery, outcome) = each((5s, Outcome.timely), (5s + 1us, Outcome.late))
  trial = Trial(Review(held_back(), Criteria { ..usual, default_delivery }), 3)
  expect trial.changes.map(change => change.replay.outcome) == [outcome, outcome]
}

test "the delivery of an unmatched revision counts toward a city's usual delay" {
  var records = held_back()
  send(edit records, "C", 1h, "Puebla", notice(1, 1h, 5, 1h + 6s))

  trial = Trial(Review(records, usual), 3)
  expect trial.changes.map(change => "{change.city.name} {change.replay.outcome}")
    == ["Puebla late", "Toluca timely"]
}

test "the totals count each city once for each earthquake" {
  trial = Trial(Review(held_back(), usual), 3)
  expect trial.actual.by_outcome[:missed] == Tally { cities: 2, people: 23 }
  expect trial.tried.by_outcome[:missed] == Tally {}
  expect trial.tried.by_outcome[:timely] == Tally { cities: 2, people: 23 }
  expect trial.tried.by_outcome.values().sum(tally => tally.people) == 2 * 723
}

test "a lower threshold also lets through alerts that match no earthquake" {
  var records = doublet()
  send(edit records, "C", 1h, "Puebla", notice(1, 1h, 5, 1h))
  send(edit records, "C", 1h, "Puebla", notice(2, 1h, 5, 1h))
  send(edit records, "C", 1h, "Toluca", notice(3, 1h, 3, none))

  trial = Trial(Review(records, usual), 3)
  expect trial.actual.unmatched == Tally { cities: 1, people: 20 }
  expect trial.tried.unmatched == Tally { cities: 2, people: 23 }
  expect trial.tried.by_outcome[:unnecessary] == Tally {}
}
