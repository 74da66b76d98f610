fn read_with(changed: Str, value: Str) -> Criteria {
  var fields = Map<Text, Text>()
  fields["alert_threshold"] = "4"
  fields["strong_shaking"] = "5"
  fields["min_lead_seconds"] = "1.5"
  fields["match_seconds"] = "15"
  fields["match_km"] = "100"
  fields["default_delivery_seconds"] = "2"
  fields[changed] = value
  members = fields.map((name, text) => "\"{name}\": {text}")
  json.decode_strict<Criteria>("\{" + members.join(", ") + "}")
}

test "each criterion is read by its documented name" {
  expect read_with("max_underestimate", "0.5") == Criteria {
    alert_threshold: 4,
    strong_shaking: 5,
    min_lead: 1.5s,
    max_underestimate: 0.5,
    match_window: 15s,
    match_km: 100.0,
    default_delivery: 2s,
  }
}

test "a match limit can't be 0, since errors are shares of it" {
  expect read_with(each("match_seconds", "match_km"), "0") fails _
}

test "any other criterion can be 0, but not negative" {
  name = each(
    "alert_threshold",
    "strong_shaking",
    "min_lead_seconds",
    "max_underestimate",
    "default_delivery_seconds",
    "blind_zone_seconds",
  )
  expect read_with(name, "0") succeeds
  expect read_with(name, "-1") fails _
}

test "the blind zone is read as the least lead is, but may be missing" {
  value = each("0", "10.5", "1e1", "0.0000019", "-0.000001", "1e30", `"11"`, `"11s"`, "true")
  lead: Duration? = read_with("min_lead_seconds", value).min_lead catch _ { none }
  if lead is none {
    expect read_with("blind_zone_seconds", value) fails _
  } else {
    expect read_with("blind_zone_seconds", value).blind_zone == lead
  }

  expect read_with("blind_zone_seconds", "null").blind_zone is none
}

test "a target is from 0 to 100, with at most one decimal place" {
  name = each("min_timely_percent", "max_false_alarm_percent")
  for value in ["0", "0.1", "99.9", "100", "100.0", `"90"`] {
    expect read_with(name, value) succeeds
  }

  for value in ["-0.1", "100.1", "0.05", "99.99", "1e-2", "true", `"high"`, `"101"`, `"9.05"`] {
    expect read_with(name, value) fails _
  }
}

test "the targets that are missing are named" {
  neither = read_with(each("min_timely_percent", "max_false_alarm_percent"), "null")
  expect neither.targets() fails MissingTargets {
    names: ["min_timely_percent", "max_false_alarm_percent"],
  }

  expect read_with("max_false_alarm_percent", "9.1").targets() fails MissingTargets {
    names: ["min_timely_percent"],
  }

  timely_only = read_with("min_timely_percent", "90")
  expect timely_only.targets() fails MissingTargets { names: ["max_false_alarm_percent"] }
  expect Criteria { ..timely_only, max_false_alarm_percent: 9.1 }.targets()
    == Targets { min_timely: 90, max_false_alarms: 9.1 }
}
