import ./helpers { evidence, notice, shook, usual }

test "each revision is judged alone" {
  notices = [
    notice(1, 5s, 3, 6s),
    notice(2, 8s, 5, none),
    notice(3, 12s, 6.5, 13s),
    notice(4, 31s, 6, 32s),
  ]
  rows = compare(evidence(notices, shook(6, 30s)), usual)
  expect rows.map(row => row.error) == [-3, -1, 0.5, 0]
  expect rows.map(row => row.lead) == [none, none, 17s, -2s]
  expect rows.map(row => row.outcome) == [:missed, :missed, :timely, :late]
  expect rows.map(row => row.cause) == [:underestimated, :not_delivered, none, :slow_detection]
}

test "without shaking data, a forecast has no error" {
  rows = compare(evidence([notice(1, 5s, 5, 6s)], none), usual)
  expect rows[0].error is none and rows[0].outcome == :unverified
}
