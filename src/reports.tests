import ./criteria { Level }
import ./helpers { coast, doublet, notice, send, shook, usual }
import ./records { Records, city_key }
import ./worlds { Rules, World, worlds }

test "empty records" {
  expect report(Review(Records.new(), usual)) == "No earthquakes are listed.\n"
}

test "a lead that's just too short isn't rounded up" {
  var records = doublet()
  send(edit records, "A", 0s, "Puebla", notice(1, 5s, 5, 25s + 1us))
  records.add_shaking("first", "Puebla", shook(6, 30s))
  expect report(Review(records, usual)).contains("4.999999 s")
}

test "a revision that only follows its alert is pointed out" {
  var records = doublet()
  send(edit records, "A", -1m, "Puebla", notice(1, 5s, 5, 6s))
  send(edit records, "A", 0s, "Puebla", notice(2, 7s, 5, 8s))
  expect report(Review(records, usual)).contains(
    "Check A/1: its own estimate fits no earthquake, so it follows its alert.\n\n"
      + "Earthquake second"
  )
}

test "a name can't send control characters to the terminal" {
  var records = Records.new()
  records.add_city("\u{1b}[2J", 1)
  records.add_earthquake("\u{1b}[2J", coast(0s))
  expect not report(Review(records, usual)).contains("\u{1b}")
}

// A/1 was held back at 20 s, which was early enough. Only Puebla's usual delay makes it late.
test "a what-if that's late because of an assumed delay is marked, whatever it was before" {
  (forecast, actual) = each((Level(3), "missed"), (Level(6), "late"))
  var records = doublet()
  send(edit records, "A", 0s, "Puebla", notice(1, 20s, 3, none))
  send(edit records, "A", 0s, "Puebla", notice(2, 27s, forecast, 33s))
  records.add_shaking("first", "Puebla", shook(6, 30s))
  expect what_if_row(records, "first") == "first Puebla 20 {actual} late (estimated)"
}

test "unmatched alerts are marked if a delivery of theirs is assumed" {
  (delivered, mark) = each((some(1h), ""), (none, " (estimated)"))
  var records = doublet()
  send(edit records, "C", 1h, "Puebla", notice(1, 1h, 3, delivered))
  expect what_if_row(records, "unmatched") == "unmatched alerts 0 1 0 20{mark}"
}

// Returns the row that begins with `start`, with single spaces.
fn row(text: Str, start: Str) -> Text {
  found = text.lines().first_where(one => one.starts_with(start)) else return "no such row"
  found.words().list().join(" ")
}

// Tries a threshold of 3.
fn what_if_row(records: Records, start: Str) -> Text {
  row(what_if(Review(records, usual), 3), start)
}

test "explain gives each lost revision the cause that it would have had alone" {
  var records = doublet()
  send(edit records, "A", 0s, "Puebla", notice(1, 25s, 5, none))
  send(edit records, "A", 0s, "Puebla", notice(2, 26s, 5, none))
  records.add_shaking("first", "Puebla", shook(6, 30s))
  text = explain(Review(records, usual), city_key("Puebla"))
  expect row(text, "A/1") == "A/1 5 -1 25 s - - missed not delivered"
  expect row(text, "A/2") == "A/2 5 -1 26 s - - missed slow detection and not delivered"
}

test "unmatched alerts are marked just when the recorded deliveries don't give their count" (
  seed: Int,
) {
  for world in worlds(seed) {
    review = world.review()
    recorded = World { ..world, rules: Rules { ..world.rules, threshold: 3 } }.review()
    is_certain = Trial(review, 3).tried.unmatched == Trial(recorded, 3).actual.unmatched
    expect what_if(review, 3).ends_with("(estimated)\n") == not is_certain
  }
}
