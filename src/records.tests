import ./helpers { at, coast, notice, shook, usual }

const first = RevisionId { alert: "A", number: 1 }
const second = RevisionId { alert: "A", number: 2 }

fn sample() -> Records {
  var records = Records.new()
  records.add_city("México", 900)
  records.add_city("Puebla", 100)
  records.add_earthquake("E", coast(0s))
  records.add_revision(first, Estimate { issued: at(5s), source: coast(0s) })
  records.add_forecast(first, "México", 5)
  records
}

test "a city can't be listed twice, however it's typed" {
  var records = sample()
  expect records.add_city(each("México", " MÉXICO", "Me\u{301}xico"), 1) fails :repeated_city
}

test "repeated, unknown and impossible facts are refused, and change nothing" {
  var records = sample()
  expect records.add_earthquake("E", coast(0s)) fails :repeated_earthquake
  expect records.add_revision(first, Estimate {
    issued: at(6s),
    source: coast(0s),
  }) fails :repeated_revision

  expect records.add_forecast(first, "México", 6) fails :repeated_forecast
  expect records.add_forecast(first, "Lima", 6) fails :unknown_city
  expect records.add_forecast(second, "México", 6) fails :unknown_revision
  expect records.add_delivery(second, "México", at(9s)) fails :unknown_revision
  expect records.add_delivery(first, "Puebla", at(9s)) fails :unknown_forecast
  expect records.add_delivery(first, "México", at(4s)) fails :delivered_before_issued
  expect records.add_shaking("F", "México", shook(5)) fails :unknown_earthquake
  expect records.add_shaking("E", "Lima", shook(5)) fails :unknown_city
  expect records.add_shaking("E", "México", shook(5, -1s)) fails :shook_before_origin
  expect records == sample()
}

test "the earliest delivery counts" {
  var records = sample()
  for offset in [9s, 5s, 7s] { records.add_delivery(first, "méxico", at(offset)) }
  expect records.revisions[first].notices.values() == [notice(1, 5s, 5, 5s)]
}

test "several stations give the highest peak and the earliest onset" {
  var records = sample()
  for station in [shook(3), shook(5, 20s), shook(7, 25s), shook(4)] {
    records.add_shaking("E", "México", station)
  }

  expect records.earthquakes["E"].shaking(city_key("México"), usual) == shook(7, 20s)
}
