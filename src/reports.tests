import ./helpers { coast, doublet, notice, send, shook, usual }
import ./records { Records }

test "empty records" {
  expect report(Review(Records.new(), usual)) == "No earthquakes are listed.\n"
}

test "a lead that's just too short isn't rounded up" {
  var records = doublet()
  send(edit records, "A", 0s, "Puebla", notice(1, 5s, 5, 25s + 1us))
  records.add_shaking("first", "Puebla", shook(6, 30s))
  expect report(Review(records, usual)).contains("4.999999 s")
}

test "a revision that only follows its alert is pointed out" {
  var records = doublet()
  send(edit records, "A", -1m, "Puebla", notice(1, 5s, 5, 6s))
  send(edit records, "A", 0s, "Puebla", notice(2, 7s, 5, 8s))
  expect report(Review(records, usual)).contains(
    "Check A/1: its own estimate fits no earthquake, so it follows its alert.\n\n"
      + "Earthquake second"
  )
}

test "a name can't send control characters to the terminal" {
  var records = Records.new()
  records.add_city("\u{1b}[2J", 1)
  records.add_earthquake("\u{1b}[2J", coast(0s))
  expect not report(Review(records, usual)).contains("\u{1b}")
}
