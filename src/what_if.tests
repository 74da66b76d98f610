import ./helpers { evidence, notice, shook, usual }

fn certain(outcome: Outcome) -> Replay { Replay { outcome, is_estimate: false } }
fn estimated(outcome: Outcome) -> Replay { Replay { outcome, is_estimate: true } }

test "a higher threshold waits for a higher revision" {
  city = evidence([notice(1, 5s, 4, 6s), notice(2, 28s, 5, 29s)], shook(6, 30s))
  expect replay(city, usual, 4, 2s) == certain(:timely)
  expect replay(city, usual, 5, 2s) == certain(:late)
  expect replay(city, usual, 5.1, 2s) == certain(:missed)
}

test "a lower threshold sends what was held back, with the usual delay" {
  held_back = notice(1, 20s, 3, none)
  expect replay(evidence([held_back], shook(6, 30s)), usual, 3, 5s) == estimated(:timely)
  expect replay(evidence([held_back], shook(6, 30s)), usual, 3, 6s) == estimated(:late)
  expect replay(evidence([held_back], shook(2)), usual, 3, 5s) == estimated(:unnecessary)
  expect replay(evidence([held_back], none), usual, 3, 5s) == certain(:unverified)
}

test "a recorded delivery is never replaced by an assumed one" {
  expect replay(evidence([notice(1, 5s, 3, 40s)], shook(6, 30s)), usual, 3, 2s) == certain(:late)
}

test "no threshold mends a dead link or a lost warning" {
  dead = evidence([notice(1, 5s, 3, none), notice(2, 8s, 5, none)], shook(6, 30s))
  expect replay(dead, usual, 3, 2s) == certain(:missed)

  lost = evidence([notice(1, 5s, 5, none), notice(2, 28s, 5, 29s)], shook(6, 30s))
  expect replay(lost, usual, 3, 2s) == certain(:late)
}
