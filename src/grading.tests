import ./helpers { evidence, notice, shook, usual }

test "each outcome" {
  warning = notice(1, 8s, 4, 10s)
  expect evidence([warning], shook(5, 30s)).outcome(usual) == :timely
  expect evidence([warning], shook(5, 9s)).outcome(usual) == :late
  expect evidence([], shook(5, 30s)).outcome(usual) == :missed
  expect evidence([warning], shook(4.9)).outcome(usual) == :unnecessary
  expect evidence([], shook(4.9)).outcome(usual) == :quiet
  expect evidence([warning], none).outcome(usual) == :unverified
  expect evidence([], none).outcome(usual) == :unverified
}

test "exactly the least lead is enough, unless that is no time at all" {
  warning = notice(1, 10s, 6, 10s)
  expect evidence([warning], shook(6, 15s)).outcome(usual) == :timely
  expect evidence([warning], shook(6, 15s - 1us)).outcome(usual) == :late
  expect evidence([warning], shook(6, 10s)).outcome(Criteria { ..usual, min_lead: 0s }) == :late
}

test "an early alert doesn't lend its time to a revision issued after the shaking began" {
  notices = [notice(1, 5s, 3.9, 6s), notice(2, 31s, 6, 32s)]
  expect evidence(notices, shook(6, 30s)).outcome(usual) == :late
}

test "a revision that overtakes an earlier one is the first warning" {
  city = evidence([notice(1, 5s, 5, 40s), notice(2, 9s, 6, 10s)], shook(6, 30s))
  expect city.first_warning(usual)?.revision == 2
  expect city.outcome(usual) == :timely
}

test "of two warnings that arrive together, the one issued first is first, in either order" {
  notices = [notice(1, 5s, 5, 10s), notice(2, 9s, 5, 10s)]
  expect evidence(notices, shook(6, 30s)).first_warning(usual)?.revision == 1
  expect evidence(notices.reversed(), shook(6, 30s)).first_warning(usual)?.revision == 1
}

test "a lower revision doesn't take a warning back" {
  notices = [notice(1, 5s, 5, 6s), notice(2, 9s, 2, 10s)]
  expect evidence(notices, shook(6, 30s)).outcome(usual) == :timely
  expect evidence(notices, shook(2)).outcome(usual) == :unnecessary
}

test "a warning that never arrived warned nobody" {
  expect evidence([notice(1, 5s, 6, none)], shook(6, 30s)).outcome(usual) == :missed
  expect evidence([notice(1, 5s, 6, none)], shook(2)).outcome(usual) == :quiet
}

test "without an onset, a warning can't be verified, but a miss is still a miss" {
  expect evidence([notice(1, 5s, 6, 6s)], shook(6)).outcome(usual) == :unverified
  expect evidence([], shook(6)).outcome(usual) == :missed
}

test "the criteria can limit how far a warning understates strong shaking" {
  strict = Criteria { ..usual, max_underestimate: 0.5 }
  expect evidence([notice(1, 5s, 6.5, 6s)], shook(7, 30s)).outcome(strict) == :timely
  expect evidence([notice(1, 5s, 6.4, 6s)], shook(7, 30s)).outcome(strict) == :missed
  expect evidence([notice(1, 5s, 4, 6s)], shook(4.9)).outcome(strict) == :unnecessary
}
