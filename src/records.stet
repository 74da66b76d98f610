// What the network supplies. Each fact is checked against those before it as it's added, so add
// cities, earthquakes and revisions first, then shaking and forecasts, and then deliveries.
import unicode
import ./criteria { Criteria, Intensity }
import ./grading { Notice, Shaking }
import ./matching { Estimate, Source }

// A city's name, without the differences of case, Unicode form, spacing and invisible characters
// that would count it twice.
pub type CityKey = distinct Text

pub fn city_key(name: Str) -> CityKey {
  // An invisible character goes first, since it could split a run of spaces, or an accented letter.
  visible = unicode.split_where(name, unicode.is_default_ignorable).join("")
  CityKey(unicode.name_key(unicode.words(visible).join(" ")))
}

// This has to be true just when `city_key` would leave nothing of the name, so change the two
// together. It runs on every row, and so doesn't build the key.
pub fn is_blank_city(name: Str) -> Bool {
  name.chars.all(char => char.is_space() or unicode.is_default_ignorable(char))
}

pub data City { name: Text, population: u32 }
pub data Earthquake { id: Text, source: Source, stations: Map<CityKey, List<Shaking>> = Map() }
pub data RevisionId { alert: Text, number: Int }
pub data Revision { estimate: Estimate, notices: Map<CityKey, Notice> = Map() }

pub type Records {
  pub readonly cities: Map<CityKey, City> = Map(),
  pub readonly earthquakes: Map<Text, Earthquake> = Map(),
  pub readonly revisions: Map<RevisionId, Revision> = Map(),
}
  claim every id, earthquake in @earthquakes { earthquake.id == id }

  // Shaking is in a listed city, and doesn't begin before its earthquake.
  claim every _, earthquake in @earthquakes {
    every city, stations in earthquake.stations {
      @cities.has(city) and every station in stations {
        not (station.onset is some(onset) and onset < earthquake.source.origin)
      }
    }
  }

  // A notice is for a listed city, and has its own revision's name and time of issue.
  claim every id, revision in @revisions {
    every city, notice in revision.notices {
      @cities.has(city)
        and notice.alert == id.alert
        and notice.revision == id.number
        and notice.issued == revision.estimate.issued
    }
  }

  // Nothing that's added later takes a station away.
  claim every method {
    every id, earthquake in old @earthquakes {
      every city, stations in earthquake.stations {
        every station in stations { @stations(id, city).has(station) }
      }
    }
  }

  // Nor does it drop or alter anything else, except to make a delivery earlier.
  claim every method {
    (every key, city in old @cities { @cities.get(key) == city })
      and (every id, earthquake in old @earthquakes {
        @earthquakes.get(id) is some(kept) and identical(kept.source, earthquake.source)
      })
      and every id, revision in old @revisions {
        @revisions.get(id) is some(kept)
          and identical(kept.estimate, revision.estimate)
          and every city, notice in revision.notices {
            kept.notices.get(city) is some(now)
              and now.forecast == notice.forecast
              and is_no_later(now.delivered, notice.delivered)
          }
      }
  }

// An unknown time counts as later than any other.
spec fn is_no_later(first: Moment?, second: Moment?) -> Bool {
  other = second else return true
  first is some(at) and at <= other
}

spec fn Records.stations(self, earthquake_id: Text, city: CityKey) -> [Shaking] {
  earthquake = @earthquakes.get(earthquake_id) else return []
  earthquake.stations.get(city) else []
}

spec fn Records.notice(self, id: RevisionId, city: CityKey) -> Notice? {
  revision = try @revisions.get(id)
  revision.notices.get(city)
}

pub table Problem         | message: Str {
  blank_city              | "this city's name is blank"
  repeated_city           | "this city is already listed"
  repeated_earthquake     | "this earthquake is already listed"
  repeated_revision       | "this revision is already listed"
  repeated_forecast       | "this revision already has a forecast for this city"
  unknown_city            | "this city isn't listed"
  unknown_earthquake      | "this earthquake isn't listed"
  unknown_revision        | "this revision isn't listed"
  unknown_forecast        | "this revision has no forecast for this city"
  delivered_before_issued | "the revision was delivered before it was issued"
  shook_before_origin     | "strong shaking began before the earthquake did"
}

pub fn Earthquake.shaking(self, city: CityKey, criteria: Criteria) -> Shaking? {
  grading.combine(try @stations.get(city), criteria)
}

// Returns whether one of the city's stations shook strongly, and has no onset.
pub fn Earthquake.lacks_onset(self, city: CityKey, criteria: Criteria) -> Bool {
  stations = @stations.get(city) else return false
  stations.any(station => station.is_strong(criteria) and station.onset is none)
}

pub fn Records.new() -> Records { Records {} }

pub fn Records.add_city(edit self, name: Str, population: u32) {
  claim fails == (is_blank_city(name) or (old @cities).has(city_key(name)))
  claim if succeeds {
    @cities.values() == (old @cities).values() + [City { name, population }]
  }

  if is_blank_city(name) { fail Problem.blank_city }
  key = city_key(name)
  if @cities.has(key) { fail Problem.repeated_city }
  @cities[key] = City { name, population }
}

pub fn Records.add_earthquake(edit self, id: Str, source: Source) {
  claim fails == (old @earthquakes).has(id)
  claim if succeeds {
    @earthquakes.get(id) is some(added)
      and identical(added.source, source)
      and added.stations.is_empty()
  }

  if @earthquakes.has(id) { fail Problem.repeated_earthquake }
  @earthquakes[id] = Earthquake { id, source }
}

pub fn Records.add_revision(edit self, id: RevisionId, estimate: Estimate) {
  claim fails == (old @revisions).has(id)
  claim if succeeds {
    @revisions.get(id) is some(added)
      and identical(added.estimate, estimate)
      and added.notices.is_empty()
  }

  if @revisions.has(id) { fail Problem.repeated_revision }
  @revisions[id] = Revision { estimate }
}

pub fn Records.find_city(self, name: Str) -> CityKey {
  key = city_key(name)
  if not @cities.has(key) { fail Problem.unknown_city }
  key
}

// Adds what one of the city's stations recorded. A station that recorded nothing adds nothing, but
// its city and earthquake still have to be listed.
pub fn Records.add_shaking(edit self, earthquake_id: Str, city: Str, recorded: Shaking?) {
  spec before = (old self).stations(earthquake_id, city_key(city))

  claim succeeds
    == (@cities.has(city_key(city))
      and (old @earthquakes).get(earthquake_id) is some(earthquake)
      and not (recorded?.onset is some(onset) and onset < earthquake.source.origin))

  claim if succeeds and recorded is some(station) {
    @stations(earthquake_id, city_key(city)) == before + [station]
  }

  // No other city or earthquake gets any data, and an empty row gives none.
  claim every id: Text {
    every other: CityKey {
      (succeeds and recorded is not none and id == earthquake_id and other == city_key(city))
        or @stations(id, other) == (old self).stations(id, other)
    }
  }

  key = @find_city(city)
  edit earthquake = @earthquakes.get(earthquake_id) else fail Problem.unknown_earthquake
  shaking = recorded else return
  if shaking.onset is some(onset) and onset < earthquake.source.origin {
    fail Problem.shook_before_origin
  }

  earthquake.stations.get_or_insert(key, []).push(shaking)
}

pub fn Records.add_forecast(edit self, id: RevisionId, city: Str, forecast: Intensity) {
  claim succeeds
    == (@cities.has(city_key(city))
      and (old @revisions).has(id)
      and (old self).notice(id, city_key(city)) is none)
  claim if succeeds {
    @notice(id, city_key(city)) is some(added)
      and added.forecast == forecast
      and added.delivered is none
  }

  claim every other_id: RevisionId {
    every other: CityKey {
      (succeeds and other_id == id and other == city_key(city))
        or @notice(other_id, other) == (old self).notice(other_id, other)
    }
  }

  key = @find_city(city)
  edit revision = @revisions.get(id) else fail Problem.unknown_revision
  if revision.notices.has(key) { fail Problem.repeated_forecast }
  revision.notices[key] = Notice {
    alert: id.alert,
    revision: id.number,
    issued: revision.estimate.issued,
    forecast,
  }
}

// If a revision reached a city by several channels, the earliest counts. A delivery that never
// arrived adds nothing, and needs no forecast, but its revision and city have to be listed.
pub fn Records.add_delivery(edit self, id: RevisionId, city: Str, arrived: Moment?) {
  spec before = (old self).notice(id, city_key(city))

  claim if arrived is some(at) {
    succeeds == (before is some(known) and known.issued <= at)
  } else {
    succeeds == (@cities.has(city_key(city)) and @revisions.has(id)) and identical(self, old self)
  }

  claim if succeeds and arrived is not none {
    @notice(id, city_key(city)) is some(after)
      and after.forecast == before?.forecast
      and is_no_later(after.delivered, arrived)
      and is_no_later(after.delivered, before?.delivered)
      and (after.delivered == arrived or after.delivered == before?.delivered)
  }

  claim every other_id: RevisionId {
    every other: CityKey {
      (succeeds and other_id == id and other == city_key(city))
        or @notice(other_id, other) == (old self).notice(other_id, other)
    }
  }

  key = @find_city(city)
  edit revision = @revisions.get(id) else fail Problem.unknown_revision
  delivered = arrived else return
  edit notice = revision.notices.get(key) else fail Problem.unknown_forecast
  if delivered < notice.issued { fail Problem.delivered_before_issued }
  notice.delivered = min(notice.delivered else delivered, delivered)
}
