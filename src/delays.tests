import ./helpers { evidence, notice, shook, usual }

test "detection lasts until a revision is adequate" {
  city = evidence([notice(1, 5s, 3, 6s), notice(2, 28s, 5, 31s)], shook(6, 30s))
  expect split(city, usual) == Delays { detection: 28s, delivery: 3s }
  expect lead(city, usual) == -1s
  expect cause(city, usual) == :slow_detection
}

test "a lost warning is delivery's fault, though the next one travels fast" {
  city = evidence([notice(1, 5s, 5, none), notice(2, 28s, 5, 29s)], shook(6, 30s))
  expect split(city, usual) == Delays { detection: 5s, delivery: 24s }
  expect lead(city, usual) == 1s
  expect cause(city, usual) == :slow_delivery
}

test "why a warning was missed" {
  expect cause(evidence([], shook(6)), usual) == :no_forecast

  too_low = evidence([notice(1, 5s, 3, 6s)], shook(6))
  expect cause(too_low, usual) == :underestimated
  expect split(too_low, usual) is none

  lost = evidence([notice(1, 5s, 5, none)], shook(6, 30s))
  expect cause(lost, usual) == :not_delivered
  expect split(lost, usual) == Delays { detection: 5s, delivery: none }
  expect lead(lost, usual) is none
}

test "without strong shaking there are delays, but no lead and no blame" {
  city = evidence([notice(1, 5s, 5, 7s)], each(none, some(shook(3, 30s))))
  expect split(city, usual) == Delays { detection: 5s, delivery: 2s }
  expect lead(city, usual) is none and cause(city, usual) is none
}
