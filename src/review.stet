// Sorts the network's revisions under their earthquakes. Every report starts from a Review.
part placing

import ./criteria { Criteria }
import ./grading { Evidence }
import ./matching { Catalog }
import ./records { City, CityKey, Earthquake, Records, Revision, RevisionId }

// `candidates` has the id of each earthquake that the revision's own estimate fits.
pub data Entry { id: RevisionId, revision: Revision, candidates: List<Text> }

// An earthquake, and the revisions that were about it, in the order that they were issued.
pub data Event { earthquake: Earthquake, entries: List<Entry> = [] }

pub type Review {
  pub readonly criteria: Criteria,
  pub readonly cities: Map<CityKey, City>,
  pub readonly events: List<Event>,  // The earliest is first.
  pub readonly unmatched: List<Entry>,
}

pub fn Review.new(records: Records, criteria: Criteria) -> Review {
  claim identical(result.cities, records.cities)
  claim identical(result.criteria, criteria)
  claim result.events.size == records.earthquakes.size

  // Each earthquake has one event, with the shaking that was recorded for it.
  claim every id, _ in records.earthquakes {
    result.events.count(event => event.earthquake.id == id) == 1
  }

  claim every event in result.events {
    records.earthquakes.get(event.earthquake.id) is some(listed)
      and identical(event.earthquake, listed)
  }

  // Each revision is filed exactly once, and nothing else is.
  claim every id: RevisionId {
    times_filed(id, result.events, result.unmatched)
      == if records.revisions.has(id) { 1 } else { 0 }
  }

  // It's filed as it was recorded, and only left unmatched if it fits no earthquake.
  claim are_filed_fairly(
    result.events,
    result.unmatched,
    result.events.map(event => event.earthquake),
    records,
    criteria,
  )

  earthquakes = in_order_of_origin(records)
  var events = earthquakes.map(earthquake => Event { earthquake }), unmatched = List<Entry>()
  placements = place_revisions(records, earthquakes, criteria)
  spec all = placements
  for at, placement in take placements {
    invariant identical(events.map(event => event.earthquake), earthquakes)
    invariant every id: RevisionId {
      times_filed(id, events, unmatched) == all[..at].count(done => done.entry.id == id)
    }

    invariant are_filed_fairly(events, unmatched, earthquakes, records, criteria)

    if placement.earthquake is some(index) {
      events[index].entries.push(placement.entry)
    } else {
      unmatched.push(placement.entry)
    }
  }

  Review { criteria, cities: records.cities, events, unmatched }
}

spec fn times_filed(id: RevisionId, events: [Event], unmatched: [Entry]) -> Int {
  events.sum(event => event.entries.count(entry => entry.id == id))
    + unmatched.count(entry => entry.id == id)
}

spec fn are_filed_fairly(
  events: [Event],
  unmatched: [Entry],
  earthquakes: [Earthquake],
  records: Records,
  criteria: Criteria,
) -> Bool {
  (every event in events {
    every entry in event.entries {
      entry.is_from(records) and entry.may_go_under(event.earthquake, earthquakes, criteria)
    }
  })
    and every entry in unmatched {
      entry.is_from(records) and entry.fits_none(earthquakes, criteria)
    }
}

spec fn Entry.is_from(self, records: Records) -> Bool {
  records.revisions.get(@id) is some(recorded) and identical(@revision, recorded)
}

spec fn Entry.fits_none(self, earthquakes: [Earthquake], criteria: Criteria) -> Bool {
  every earthquake in earthquakes { not @revision.estimate.fits(earthquake.source, criteria) }
}

// The earthquake has to have begun, and the revision has to fit it if it fits any.
spec fn Entry.may_go_under(
  self,
  earthquake: Earthquake,
  earthquakes: [Earthquake],
  criteria: Criteria,
) -> Bool {
  earthquake.source.origin <= @revision.estimate.issued
    and (@revision.estimate.fits(earthquake.source, criteria) or @fits_none(earthquakes, criteria))
}

fn in_order_of_origin(records: Records) -> List<Earthquake> {
  claim result.size == records.earthquakes.size
  claim every id, _ in records.earthquakes { result.count(quake => quake.id == id) == 1 }
  claim every quake in result {
    records.earthquakes.get(quake.id) is some(listed) and identical(quake, listed)
  }

  records.earthquakes.values().sorted_by(quake => (quake.source.origin, quake.id[..]))
}

pub fn Event.evidence(self, city: CityKey, criteria: Criteria) -> Evidence {
  claim result.origin == @earthquake.source.origin
  claim result.shaking == @earthquake.shaking(city, criteria)

  // It has the city's notice from each of the event's revisions, and no others.
  claim every entry in @entries {
    if entry.revision.notices.get(city) is some(notice) { result.notices.has(notice) }
  }

  claim every notice in result.notices {
    any entry in @entries { entry.revision.notices.get(city) == notice }
  }

  Evidence {
    origin: @earthquake.source.origin,
    notices: @entries.filter_map(entry => entry.revision.notices.get(city)),
    shaking: @earthquake.shaking(city, criteria),
  }
}

// Returns the revisions that a person should look over, since their own estimates fit another
// earthquake too, or fit none.
pub fn Event.doubtful_entries(self) -> List<Entry> {
  @entries.filter(entry => entry.candidates != [@earthquake.id])
}

// Returns whether the city is timely by the known onsets, though a strong station has none.
pub fn Event.is_doubtful_city(self, city: CityKey, criteria: Criteria) -> Bool {
  claim result
    == (@evidence(city, criteria).outcome(criteria) is :timely
      and @earthquake.stations.get(city) is some(recorded)
      and any station in recorded {
        station.peak >= criteria.strong_shaking and station.onset is none
      })

  @earthquake.lacks_onset(city, criteria) and @evidence(city, criteria).outcome(criteria) is :timely
}

// Returns those cities, in the order that they're listed.
pub fn Review.doubtful_cities(self, event: Event) -> List<City> {
  @cities.filter_map((key, city) => if event.is_doubtful_city(key, @criteria) {
    city
  } else {
    none
  })
}

// Returns the cities that received a warning from this revision.
pub fn Review.cities_warned_by(self, entry: Entry) -> List<City> {
  @cities.filter_map((key, city) => {
    notice = try entry.revision.notices.get(key)
    if notice.has_warned(@criteria.alert_threshold) { city } else { none }
  })
}
