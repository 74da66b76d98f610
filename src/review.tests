import ./helpers { doublet, notice, send, usual }

fn names(entries: [Entry]) -> List<Text> {
  entries.map(entry => "{entry.id.alert}{entry.id.number}")
}

test "each revision is filed once, whatever order the records are in" {
  var records = doublet()
  send(edit records, "B", 9s, "Puebla", notice(1, 15s, 5, 16s))
  send(edit records, "A", 1s, "Puebla", notice(3, 14s, 5, 15s))
  send(edit records, "C", 1h, "Toluca", notice(1, 1h, 5, 1h))
  send(edit records, "A", 0s, "Puebla", notice(1, 5s, 5, 6s))
  send(edit records, "A", 9s, "Puebla", notice(2, 12s, 5, 13s))

  review = Review(records, usual)
  expect review.events.map(event => event.earthquake.id) == ["first", "second"]
  expect names(review.events[0].entries) == ["A1", "A2", "A3"]
  expect names(review.events[0].doubtful_entries()) == ["A2", "A3"]
  expect names(review.events[1].entries) == ["B1"]
  expect names(review.unmatched) == ["C1"]
}

test "only a warning that arrived has warned a city" {
  var records = doublet()
  send(edit records, "C", 1h, "Acapulco", notice(1, 1h, 3, 1h))
  send(edit records, "C", 1h, "Puebla", notice(2, 1h, 5, none))
  send(edit records, "C", 1h, "Toluca", notice(3, 1h, 5, 1h))

  review = Review(records, usual)
  warned = review.unmatched.flat_map(entry => review.cities_warned_by(entry))
  expect warned == [City { name: "Toluca", population: 3 }]
}

test "an alert's highest number decides for it, even if that wasn't issued last" {
  var records = doublet()
  send(edit records, "A", 9s, "Puebla", notice(10, 12s, 5, 13s))
  send(edit records, "A", 1s, "Puebla", notice(9, 14s, 5, 15s))

  review = Review(records, usual)
  expect review.events.map(event => names(event.entries)) == [[], ["A10", "A9"]]
}

test "revisions are listed by time of issue, then alert, then number, matched or not" {
  var records = doublet()
  origin = each(0s, 1h)
  send(edit records, "D", origin, "Puebla", notice(1, 2h, 5, none))
  send(edit records, "C", origin, "Puebla", notice(3, 2h, 5, none))
  send(edit records, "C", origin, "Puebla", notice(2, 2h, 5, none))
  send(edit records, "D", origin, "Puebla", notice(4, 1h, 5, none))

  review = Review(records, usual)
  listed = if origin == 0s { review.events[0].entries } else { review.unmatched }
  expect names(listed) == ["D4", "C2", "C3", "D1"]
}
