// Sorts the network's revisions under their earthquakes. Every report starts from a Review.
import ./criteria { Criteria }
import ./grading { Evidence }
import ./matching
import ./records { City, CityKey, Earthquake, Records, Revision, RevisionId }

// `candidates` has the id of each earthquake that the revision's own estimate fits.
pub data Entry { id: RevisionId, revision: Revision, candidates: List<Text> }

// An earthquake, and the revisions that were about it, in the order that they were issued.
pub data Event { earthquake: Earthquake, entries: List<Entry> = [] }

pub type Review {
  pub readonly criteria: Criteria,
  pub readonly cities: Map<CityKey, City>,
  pub readonly events: List<Event>,  // The earliest is first.
  pub readonly unmatched: List<Entry>,
}

pub fn Review.new(records: Records, criteria: Criteria) -> Review {
  claim identical(result.cities, records.cities)
  claim result.events.size == records.earthquakes.size

  earthquakes = records.earthquakes.values().sorted_by(quake => (quake.source.origin, quake.id[..]))
  catalog = earthquakes.map(earthquake => earthquake.source)
  var events = earthquakes.map(earthquake => Event { earthquake }), unmatched = List<Entry>()

  for _, ids in records.revisions.keys().sorted_by(id => id.number).group_by(id => id.alert) {
    estimates = ids.map(id => records.revisions[id].estimate)
    for at, found in matching.match_alert(estimates, catalog, criteria) {
      candidates = found.candidates.map(index => earthquakes[index].id)
      entry = Entry { id: ids[at], revision: records.revisions[ids[at]], candidates }
      if found.earthquake is some(index) {
        events[index].entries.push(entry)
      } else {
        unmatched.push(entry)
      }
    }
  }

  for edit event in events { sort_by_issue(edit event.entries) }
  sort_by_issue(edit unmatched)
  Review { criteria, cities: records.cities, events, unmatched }
}

fn sort_by_issue(edit entries: List<Entry>) {
  entries.sort_by(entry => (entry.revision.estimate.issued, entry.id.alert[..], entry.id.number))
}

pub fn Event.evidence(self, city: CityKey) -> Evidence {
  Evidence {
    origin: @earthquake.source.origin,
    notices: @entries.filter_map(entry => entry.revision.notices.get(city)),
    shaking: @earthquake.shaking.get(city),
  }
}

// Returns the revisions that a person should look over, since their own estimates fit another
// earthquake too, or fit none.
pub fn Event.doubtful_entries(self) -> List<Entry> {
  @entries.filter(entry => entry.candidates != [@earthquake.id])
}

// Returns the cities that received a warning from this revision.
pub fn Review.cities_warned_by(self, entry: Entry) -> List<City> {
  @cities.filter_map((key, city) => {
    notice = try entry.revision.notices.get(key)
    if notice.is_warning(@criteria) and notice.delivered is not none { city } else { none }
  })
}
