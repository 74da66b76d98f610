{
  "alert_threshold": 4.5,
  "strong_shaking": 5,
  "min_lead_seconds": 5,
  "match_seconds": 15,
  "match_km": 100,
  "default_delivery_seconds": 3,
  "min_timely_percent": 80,
  "max_false_alarm_percent": 10
}
