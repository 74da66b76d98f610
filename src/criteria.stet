// The network's performance criteria.
import json { Json }
import time

// A level of shaking, on whichever scale the network uses throughout, such as Mercalli or cm/s².
pub type Intensity = Level where it >= 0
pub type Level = Decimal(9)

pub type Span = time.Seconds where it >= 0s, "can't be negative"
pub type Window = time.Seconds where it > 0s, "must be above 0"
pub type Kilometers = F64 where it > 0.0, "must be above 0"

pub type Percent = Tenths where 0 <= it <= 100
pub type Tenths = Decimal(1)

pub data Criteria {
  alert_threshold: Intensity,  // The network warned a city whose forecast was at least this.
  strong_shaking: Intensity,  // A city that shook at least this much needed a warning.
  min_lead: Span,  // A timely warning arrives at least this long before strong shaking.
  max_underestimate: Intensity? = none,  // How far an adequate warning may understate it.
  match_window: Window,  // How far a revision's origin time may be from its earthquake's.
  match_km: Kilometers,  // How far its epicenter may be.
  default_delivery: Span,  // The delay that a what-if assumes for a city with no deliveries.
  min_timely_percent: Percent? = none,  // Only a verdict needs these two.
  max_false_alarm_percent: Percent? = none,
  // A verdict excuses a late or missed city whose strong shaking began sooner than this after the
  // origin.
  blind_zone: Span? = none,
}

pub Criteria is Json {
  min_lead as "min_lead_seconds"
  match_window as "match_seconds"
  default_delivery as "default_delivery_seconds"
  blind_zone as "blind_zone_seconds"
}

pub data Targets { min_timely: Percent, max_false_alarms: Percent }
pub data MissingTargets { names: List<Text> }

pub fn Criteria.targets(self) -> Targets {
  match (@min_timely_percent, @max_false_alarm_percent) {
    (some(min_timely), some(max_false_alarms)) => Targets { min_timely, max_false_alarms }
    (none, some(_)) => fail MissingTargets { names: ["min_timely_percent"] }
    (some(_), none) => fail MissingTargets { names: ["max_false_alarm_percent"] }
    (none, none) => fail MissingTargets { names: ["min_timely_percent", "max_false_alarm_percent"] }
  }
}
