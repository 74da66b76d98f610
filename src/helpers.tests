// Values that the tests share. Times are counted from noon on an arbitrary day.
import ./criteria { Criteria, Intensity }
import ./grading { Evidence, Notice, Shaking }

pub const usual = Criteria {
  alert_threshold: 4,
  strong_shaking: 5,
  min_lead: 5s,
  match_window: 15s,
  match_km: 100.0,
}

pub fn at(offset: Duration) -> Moment { Moment.from_seconds(1_772_366_400) + offset }

pub fn notice(
  revision: Int,
  issued: Duration,
  forecast: Intensity,
  delivered: Duration?,
) -> Notice {
  Notice {
    alert: "A",
    revision,
    issued: at(issued),
    forecast,
    delivered: delivered.map(d => at(d)),
  }
}

pub fn shook(peak: Intensity, onset: Duration? = none) -> Shaking {
  Shaking { peak, onset: onset.map(d => at(d)) }
}

pub fn evidence(take notices: List<Notice>, shaking: Shaking?) -> Evidence {
  Evidence { origin: at(0s), notices, shaking }
}
