// Small generated archives, in whole seconds and steps of distance. There are so few times and
// places that earthquakes overlap, revisions fit several of them, and ties are common.
import random
import ./criteria { Criteria, Level }
import ./helpers { at, shook }
import ./matching { Estimate, Longitude, Source }
import ./records { Records, RevisionId }
import ./review { Review }

pub table Town | population: u32 {
  big          | 1000
  small        | 1
}

// These are on the equator, and a step is a quarter of a degree.
pub table Place | steps: Int {
  west          | 0
  middle        | 1
  east          | 2
  far           | 20
}

pub const meters_per_step = 27_799

pub type Quake = first | second | third
pub type Alert = a | b
pub type Second = Int where 0 <= it <= 8
pub type Strength = Int where 3 <= it <= 6

pub data Rules {
  threshold: Strength,
  min_lead: Second,
  max_underestimate: Second?,
  match_seconds: Second,
  match_km: Int,
  default_delay: Second,
  blind_zone: Second?,
}

pub data Start { origin: Second, place: Place }
pub data Forecast { town: Town, strength: Strength, delay: Second? }
pub data Sent { alert: Alert, number: Int, issued: Int, guess: Start, forecasts: List<Forecast> }
pub data Station { quake: Quake, town: Town, peak: Strength, onset: Int? }

// `starts` has an item for each Quake.
pub data World { rules: Rules, starts: List<Start>, sent: List<Sent>, stations: List<Station> }

pub const strong = 5

fn pick<T: Copy>(edit rng: random.Rng, choices: [T]) -> T {
  rng.choice(choices) else panic("there's always a choice")
}

fn draw_second(edit rng: random.Rng) -> Second { rng.below(9) }
fn draw_strength(edit rng: random.Rng) -> Strength { 3 + rng.below(4) }

fn draw_start(edit rng: random.Rng) -> Start {
  Start { origin: draw_second(edit rng), place: pick(edit rng, Place.all) }
}

fn draw_rules(edit rng: random.Rng) -> Rules {
  Rules {
    threshold: draw_strength(edit rng),
    min_lead: rng.below(3),
    max_underestimate: if rng.below(2) == 0 { none } else { rng.below(2) },
    match_seconds: 1 + rng.below(8),
    match_km: pick(edit rng, [30, 60, 150]),
    default_delay: draw_second(edit rng),
    blind_zone: if rng.below(2) == 0 { none } else { draw_second(edit rng) },
  }
}

fn draw_sent(edit rng: random.Rng, number: Int) -> Sent {
  var forecasts = List<Forecast>()
  for town in Town.all {
    delay: Second? = if rng.below(2) == 0 { none } else { draw_second(edit rng) }
    if rng.below(4) > 0 {
      forecasts.push(Forecast { town, strength: draw_strength(edit rng), delay })
    }
  }

  alert = pick(edit rng, Alert.all)
  Sent { alert, number, issued: rng.below(13), guess: draw_start(edit rng), forecasts }
}

pub fn World.draw(edit rng: random.Rng) -> World {
  starts = Quake.all.map(_ => draw_start(edit rng))
  var sent = List.filled_by(rng.below(10), number => draw_sent(edit rng, number))
  rng.shuffle(edit sent)
  stations = List.filled_by(rng.below(14), _ => {
    quake = pick(edit rng, Quake.all)
    onset: Int? = if rng.below(4) == 0 { none } else { starts[Int(quake)].origin + rng.below(16) }
    Station { quake, town: pick(edit rng, Town.all), peak: draw_strength(edit rng), onset }
  })

  World { rules: draw_rules(edit rng), starts, sent, stations }
}

// Each seed gives many worlds, since most of the rules only decide anything in a few.
pub fn worlds(seed: Int) -> List<World> {
  var rng = random.new(seed)
  List.filled_by(200, _ => World.draw(edit rng))
}

fn Start.source(self) -> Source {
  longitude = Longitude(F64(@place.steps) / 4.0)
  Source { origin: at(@origin * 1s), latitude: 0.0, longitude }
}

fn Rules.criteria(self) -> Criteria {
  Criteria {
    alert_threshold: Level(@threshold),
    strong_shaking: Level(strong),
    min_lead: @min_lead * 1s,
    max_underestimate: @max_underestimate.map(allowed => Level(allowed)),
    match_window: @match_seconds * 1s,
    match_km: F64(@match_km),
    default_delivery: @default_delay * 1s,
    blind_zone: @blind_zone.map(seconds => seconds * 1s),
  }
}

pub fn World.review(self) -> Review {
  var records = Records.new()
  for town in Town.all { records.add_city(town.name, town.population) }
  for quake in reverse Quake.all {
    records.add_earthquake(quake.name, @starts[Int(quake)].source())
  }

  for sent in @sent {
    id = RevisionId { alert: sent.alert.name, number: sent.number }
    issued = at(sent.issued * 1s)
    records.add_revision(id, Estimate { issued, source: sent.guess.source() })
    for forecast in sent.forecasts {
      records.add_forecast(id, forecast.town.name, Level(forecast.strength))
      records.add_delivery(id, forecast.town.name, forecast.delay.map(delay => issued + delay * 1s))
    }
  }

  for station in @stations {
    shaking = shook(Level(station.peak), station.onset.map(second => second * 1s))
    records.add_shaking(station.quake.name, station.town.name, shaking)
  }

  Review(records, @rules.criteria())
}
