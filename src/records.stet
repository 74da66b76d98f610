// What the network supplies. Each fact is checked against those before it as it's added, so add
// cities, earthquakes and revisions first, then shaking and forecasts, and then deliveries.
import unicode
import ./criteria { Intensity }
import ./grading { Notice, Shaking }
import ./matching { Estimate, Source }

// A city's name, without the differences of case and Unicode form that would count it twice.
pub type CityKey = distinct Text

pub fn city_key(name: Str) -> CityKey { CityKey(unicode.name_key(name)) }

pub data City { name: Text, population: u32 }
pub data Earthquake { id: Text, source: Source, shaking: Map<CityKey, Shaking> = Map() }
pub data RevisionId { alert: Text, number: Int }
pub data Revision { estimate: Estimate, notices: Map<CityKey, Notice> = Map() }

pub type Records {
  pub readonly cities: Map<CityKey, City> = Map(),
  pub readonly earthquakes: Map<Text, Earthquake> = Map(),
  pub readonly revisions: Map<RevisionId, Revision> = Map(),
}

pub table Problem         | message: Str {
  repeated_city           | "this city is already listed"
  repeated_earthquake     | "this earthquake is already listed"
  repeated_revision       | "this revision is already listed"
  repeated_forecast       | "this revision already has a forecast for this city"
  unknown_city            | "this city isn't listed"
  unknown_earthquake      | "this earthquake isn't listed"
  unknown_revision        | "this revision isn't listed"
  unknown_forecast        | "this revision has no forecast for this city"
  delivered_before_issued | "the revision was delivered before it was issued"
  shook_before_origin     | "strong shaking began before the earthquake did"
}

pub fn Records.new() -> Records { Records {} }

pub fn Records.add_city(edit self, name: Str, population: u32) {
  claim fails == (old @cities).has(city_key(name))

  key = city_key(name)
  if @cities.has(key) { fail Problem.repeated_city }
  @cities[key] = City { name, population }
}

pub fn Records.add_earthquake(edit self, id: Str, source: Source) {
  if @earthquakes.has(id) { fail Problem.repeated_earthquake }
  @earthquakes[id] = Earthquake { id, source }
}

pub fn Records.add_revision(edit self, id: RevisionId, estimate: Estimate) {
  if @revisions.has(id) { fail Problem.repeated_revision }
  @revisions[id] = Revision { estimate }
}

pub fn Records.find_city(self, name: Str) -> CityKey {
  key = city_key(name)
  if not @cities.has(key) { fail Problem.unknown_city }
  key
}

// A city with several stations gets their highest peak and their earliest onset. A station that
// recorded nothing adds nothing, but its city and earthquake still have to be listed.
pub fn Records.add_shaking(edit self, earthquake_id: Str, city: Str, recorded: Shaking?) {
  key = @find_city(city)
  edit earthquake = @earthquakes.get(earthquake_id) else fail Problem.unknown_earthquake
  shaking = recorded else return
  if shaking.onset is some(onset) and onset < earthquake.source.origin {
    fail Problem.shook_before_origin
  }

  edit known = earthquake.shaking.get_or_insert(key, shaking)
  known.peak = max(known.peak, shaking.peak)
  if shaking.onset is some(onset) { known.onset = earliest(known.onset, onset) }
}

pub fn Records.add_forecast(edit self, id: RevisionId, city: Str, forecast: Intensity) {
  key = @find_city(city)
  edit revision = @revisions.get(id) else fail Problem.unknown_revision
  if revision.notices.has(key) { fail Problem.repeated_forecast }
  revision.notices[key] = Notice {
    alert: id.alert,
    revision: id.number,
    issued: revision.estimate.issued,
    forecast,
  }
}

// If a revision reached a city by several channels, the earliest counts. A delivery that never
// arrived adds nothing, but it still has to be of a listed forecast.
pub fn Records.add_delivery(edit self, id: RevisionId, city: Str, arrived: Moment?) {
  key = @find_city(city)
  edit revision = @revisions.get(id) else fail Problem.unknown_revision
  edit notice = revision.notices.get(key) else fail Problem.unknown_forecast
  delivered = arrived else return
  if delivered < notice.issued { fail Problem.delivered_before_issued }
  notice.delivered = earliest(notice.delivered, delivered)
}

fn earliest(known: Moment?, other: Moment) -> Moment { min(known else other, other) }
