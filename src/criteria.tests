fn read_with(changed: Str, value: Str) -> Criteria {
  var fields = Map<Text, Text>()
  fields["alert_threshold"] = "4"
  fields["strong_shaking"] = "5"
  fields["min_lead_seconds"] = "1.5"
  fields["match_seconds"] = "15"
  fields["match_km"] = "100"
  fields["default_delivery_seconds"] = "2"
  fields[changed] = value
  members = fields.map((name, text) => "\"{name}\": {text}")
  json.decode_strict<Criteria>("\{" + members.join(", ") + "}")
}

test "each criterion is read by its documented name" {
  expect read_with("max_underestimate", "0.5") == Criteria {
    alert_threshold: 4,
    strong_shaking: 5,
    min_lead: 1.5s,
    max_underestimate: 0.5,
    match_window: 15s,
    match_km: 100.0,
    default_delivery: 2s,
  }
}

test "a match limit can't be 0, since errors are shares of it" {
  expect read_with(each("match_seconds", "match_km"), "0") fails _
}

test "any other criterion can be 0, but not negative" {
  name = each(
    "alert_threshold",
    "strong_shaking",
    "min_lead_seconds",
    "max_underestimate",
    "default_delivery_seconds",
  )
  expect read_with(name, "0") succeeds
  expect read_with(name, "-1") fails _
}
