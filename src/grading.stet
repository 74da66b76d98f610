// Grades one city for one earthquake.
import ./criteria { Criteria, Intensity }

// What one revision of an alert forecast for one city, and when it got there, if it did.
pub data Notice {
  alert: Text,
  revision: Int,
  issued: Moment,
  forecast: Intensity,
  delivered: Moment? = none,
} where issued <= (delivered else issued)

// What a station or a whole city recorded. `onset` is when strong shaking began, if that's known.
pub data Shaking { peak: Intensity, onset: Moment? = none }

// All that's known of one city in one earthquake. The notices may be in any order.
pub data Evidence { origin: Moment, notices: List<Notice>, shaking: Shaking? }

pub type Outcome =
  | timely       // It shook strongly, and an adequate warning came early enough.
  | late         // It shook strongly, and an adequate warning came, but not early enough.
  | missed       // It shook strongly, and no adequate warning came.
  | unnecessary  // It was warned, and didn't shake strongly.
  | quiet        // It wasn't warned, and didn't shake strongly.
  | unverified   // The shaking data is missing, or lacks the onset that would decide.

pub fn Shaking.is_strong(self, criteria: Criteria) -> Bool { @peak >= criteria.strong_shaking }

// Returns a city's shaking. Strong shaking can only have begun at a station that shook strongly.
pub fn combine(stations: [Shaking], criteria: Criteria) -> Shaking? {
  claim (result is none) == stations.is_empty()
  claim if result is some(city) {
    (every station in stations { station.peak <= city.peak })
      and any station in stations { station.peak == city.peak }
  }

  // The onset is one that a strong station recorded, and none of those is earlier.
  claim if result?.onset is some(onset) {
    any station in stations {
      station.peak >= criteria.strong_shaking and station.onset == onset
    }
  }

  claim every station in stations {
    if station.peak >= criteria.strong_shaking and station.onset is some(began) {
      result?.onset is some(onset) and onset <= began
    }
  }

  peak = try stations.map(station => station.peak).max()
  strong = stations.filter(station => station.is_strong(criteria))
  Shaking { peak, onset: strong.filter_map(station => station.onset).min() }
}

pub fn Notice.is_warning(self, criteria: Criteria) -> Bool { @forecast >= criteria.alert_threshold }

// Returns whether it arrived, and is a warning under `threshold`, even a late or inadequate one.
pub fn Notice.has_warned(self, threshold: Intensity) -> Bool {
  @forecast >= threshold and @delivered is not none
}

fn Notice.understates(self, shaking: Shaking?, criteria: Criteria) -> Bool {
  recorded = shaking else return false
  allowed = criteria.max_underestimate else return false
  recorded.is_strong(criteria) and recorded.peak - @forecast > allowed
}

pub fn Notice.is_adequate(self, shaking: Shaking?, criteria: Criteria) -> Bool {
  // The claims below lean on this function, so they'd share a slip in it.
  claim result
    == (@forecast >= criteria.alert_threshold
      and not (shaking is some(recorded)
        and recorded.peak >= criteria.strong_shaking
        and criteria.max_underestimate is some(allowed)
        and @forecast < recorded.peak - allowed))

  @is_warning(criteria) and not @understates(shaking, criteria)
}

// A warning that comes just as the shaking begins is late, even if the criteria ask for no lead.
pub fn is_in_time(at: Moment, onset: Moment, criteria: Criteria) -> Bool {
  at < onset and onset - at >= criteria.min_lead
}

// Returns the adequate warning that reached the city first, which needn't be the first one issued.
pub fn Evidence.first_warning(self, criteria: Criteria) -> Notice? {
  claim if result is some(first) {
    @notices.has(first) and first.is_adequate(@shaking, criteria) and first.delivered is not none
  }

  claim every notice in @notices {
    if notice.is_adequate(@shaking, criteria) and notice.delivered is some(at) {
      result is some(first)
        and first.delivered is some(first_at)
        and (first_at < at or (first_at == at and first.issued <= notice.issued))
    }
  }

  @notices
    .filter(notice => notice.delivered is not none and notice.is_adequate(@shaking, criteria))
    .min_by(notice => (notice.delivered else notice.issued, notice.issued))
}

pub fn Evidence.outcome(self, criteria: Criteria) -> Outcome {
  // A city is timely exactly when it shook strongly and an adequate warning gave it enough time.
  claim (result is :timely)
    == (@shaking is some(shaking)
      and shaking.peak >= criteria.strong_shaking
      and shaking.onset is some(onset)
      and any notice in @notices {
        notice.is_adequate(@shaking, criteria)
          and notice.delivered is some(at)
          and at < onset
          and onset - at >= criteria.min_lead
      })

  // The revision that gets the credit was issued before strong shaking began.
  claim if result is :timely {
    @first_warning(criteria) is some(first)
      and @shaking?.onset is some(onset)
      and first.issued < onset
  }

  claim if @shaking is none { result is :unverified }

  // A false alarm takes both a record of weak shaking and a warning that arrived.
  claim (result is :unnecessary)
    == (@shaking is some(shaking)
      and shaking.peak < criteria.strong_shaking
      and any notice in @notices {
        notice.forecast >= criteria.alert_threshold and notice.delivered is not none
      })

  claim (result is :missed)
    == (@shaking is some(shaking)
      and shaking.peak >= criteria.strong_shaking
      and every notice in @notices {
        notice.delivered is none or not notice.is_adequate(@shaking, criteria)
      })

  // With those above, these leave each city just one outcome that it can have.
  claim (result is :late)
    == (result is not :timely | :missed
      and @shaking is some(shaking)
      and shaking.peak >= criteria.strong_shaking
      and shaking.onset is not none)
  claim (result is :quiet)
    == (result is not :unnecessary
      and @shaking is some(shaking)
      and shaking.peak < criteria.strong_shaking)

  shaking = @shaking else return :unverified
  received = @first_warning(criteria)?.delivered
  if not shaking.is_strong(criteria) {
    return if received is none { :quiet } else { :unnecessary }
  }

  at = received else return :missed
  onset = shaking.onset else return :unverified
  if is_in_time(at, onset, criteria) { :timely } else { :late }
}
