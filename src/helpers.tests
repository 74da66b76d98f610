// Values that the tests share. Times are counted from noon on an arbitrary day.
import ./criteria { Criteria, Intensity }
import ./grading { Evidence, Notice, Shaking }
import ./matching { Estimate, Source }
import ./records { Records, RevisionId }

pub const usual = Criteria {
  alert_threshold: 4,
  strong_shaking: 5,
  min_lead: 5s,
  match_window: 15s,
  match_km: 100.0,
  default_delivery: 2s,
}

pub fn at(offset: Duration) -> Moment { Moment.from_seconds(1_772_366_400) + offset }

pub fn notice(
  revision: Int,
  issued: Duration,
  forecast: Intensity,
  delivered: Duration?,
) -> Notice {
  Notice {
    alert: "A",
    revision,
    issued: at(issued),
    forecast,
    delivered: delivered.map(d => at(d)),
  }
}

pub fn shook(peak: Intensity, onset: Duration? = none) -> Shaking {
  Shaking { peak, onset: onset.map(d => at(d)) }
}

pub fn evidence(take notices: List<Notice>, shaking: Shaking?) -> Evidence {
  Evidence { origin: at(0s), notices, shaking }
}

pub fn coast(origin: Duration) -> Source {
  Source { origin: at(origin), latitude: 16.8, longitude: -99.9 }
}

// Adds a revision that estimates this origin time, and its notice for one city.
pub fn send(edit records: Records, alert: Str, origin: Duration, city: Str, sent: Notice) {
  id = RevisionId { alert, number: sent.revision }
  records.add_revision(id, Estimate { issued: sent.issued, source: coast(origin) })
  records.add_forecast(id, city, sent.forecast)
  records.add_delivery(id, city, sent.delivered)
}

// Three cities, and two earthquakes ten seconds apart that are added out of order.
pub fn doublet() -> Records {
  var records = Records.new()
  records.add_city("Acapulco", 700)
  records.add_city("Puebla", 20)
  records.add_city("Toluca", 3)
  records.add_earthquake("second", coast(10s))
  records.add_earthquake("first", coast(0s))
  records
}
