import ./grading { Shaking }
import ./helpers { doublet, notice, send, shook, usual }
import ./records { Records }

// Returns Puebla's finding in the first earthquake.
fn puebla(records: Records, criteria: Criteria = usual) -> Finding {
  recorded(Review(records, criteria))[1]
}

test "each city has one finding for each earthquake" {
  found = recorded(Review(doublet(), usual))
  expect found.map(finding => finding.people) == [700, 20, 3, 700, 20, 3]
  expect found.all(finding => finding.outcome is :unverified and not finding.has_shaking)
}

test "a late or inadequate warning has still warned its city" {
  (sent, outcome, is_warned) = each(
    (notice(1, 5s, 6, 40s), Outcome.late, true),
    (notice(1, 5s, 4, 6s), Outcome.missed, true),
    (notice(1, 5s, 3, 6s), Outcome.missed, false),
    (notice(1, 5s, 6, none), Outcome.missed, false),
  )
  var records = doublet()
  send(edit records, "A", 0s, "Puebla", sent)
  records.add_shaking("first", "Puebla", shook(6, 30s))

  finding = puebla(records, Criteria { ..usual, max_underestimate: 1 })
  expect finding.outcome == outcome and finding.is_warned == is_warned
}

test "a city with no onset is unverified, though it has shaking data" {
  var records = doublet()
  send(edit records, "A", 0s, "Puebla", notice(1, 5s, 6, 6s))
  records.add_shaking("first", "Puebla", shook(6))

  finding = puebla(records)
  expect finding.outcome is :unverified and finding.has_shaking and finding.lacks_onset
}

test "an unmatched alert counts each city that it warned once" {
  var records = doublet()
  send(edit records, "C", 1h, "Puebla", notice(1, 1h, 5, 1h))
  send(edit records, "C", 1h, "Puebla", notice(2, 1h, 6, 1h))
  send(edit records, "C", 1h, "Toluca", notice(3, 1h, 3, 1h))
  send(edit records, "C", 1h, "Acapulco", notice(4, 1h, 5, none))
  send(edit records, "D", 2h, "Puebla", notice(1, 2h, 5, 2h))

  unmatched = recorded(Review(records, usual)).filter(finding => finding.is_unmatched)
  expect unmatched.map(finding => finding.people) == [20, 20]
  expect unmatched.all(finding => finding.is_warned and not finding.has_shaking)
}

test "a missed city is excused if it shook strongly before the blind zone ended" {
  (zone, stations, expected) = each<(Span?, List<Shaking>, Excuse)>(
    (11s, [shook(6, 11s - 1us), shook(6, 20s)], :excused),
    (11s, [shook(6, 11s), shook(6, 20s)], :unexcused),
    (11s, [shook(4, 1s), shook(6, 20s)], :unexcused),
    (11s, [shook(4), shook(6, 20s)], :unexcused),
    (11s, [shook(6), shook(6, 1s)], :excused),
    (11s, [shook(6), shook(6, 20s)], :possible),
    (1us, [shook(6), shook(6)], :possible),
    (0s, [shook(6), shook(6, 0s)], :unexcused),
    (none, [shook(6), shook(6, 0s)], :unexcused),
  )
  var records = doublet()
  for station in stations { records.add_shaking("first", "Puebla", station) }

  finding = puebla(records, Criteria { ..usual, blind_zone: zone })
  expect finding.outcome is :missed and finding.excuse == expected
}
