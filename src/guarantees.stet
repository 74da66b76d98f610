// What a card's grades say about the records that it was made from. Nothing here runs.
import ./card { Card }
import ./criteria { Criteria }
import ./grading { Notice, Shaking }
import ./records { CityKey, Records, RevisionId }
import ./review { Event, Review }

// Returns whether `notice` is what the records have for the city, from a revision of this event.
spec fn is_recorded(notice: Notice, records: Records, event: Event, city: CityKey) -> Bool {
  id = RevisionId { alert: notice.alert, number: notice.revision }
  (any entry in event.entries { entry.id == id })
    and records.revisions.get(id) is some(revision)
    and revision.notices.get(city) == notice
    and revision.estimate.issued == notice.issued
}

spec fn came_in_time(notice: Notice, shaking: Shaking?, criteria: Criteria) -> Bool {
  shaking is some(recorded)
    and recorded.peak >= criteria.strong_shaking
    and recorded.onset is some(onset)
    and notice.delivered is some(arrived)
    and arrived < onset
    and onset - arrived >= criteria.min_lead
}

// This is about the city at position `at`, on the card of the event at `index`.
pub proof fn grades_follow_the_records(
  records: Records,
  criteria: Criteria,
  index: Size,
  at: Size,
) {
  require Review(records, criteria) returns _
  require index < records.earthquakes.size, at < records.cities.size
  require Card(Review(records, criteria), Review(records, criteria).events[index]) returns _

  spec review = Review(records, criteria)
  spec event = review.events[index]
  spec earthquake = records.earthquakes[event.earthquake.id]
  spec city = records.cities.keys()[at]
  spec stations = earthquake.stations.get(city) else []
  spec shaking = earthquake.shaking(city, criteria)
  spec grade = Card(review, event).grades[at]

  claim grade.city == records.cities[city]
  claim grade.shaking == grading.combine(stations, criteria)

  // The credit goes to a recorded revision that was adequate, and that arrived.
  claim if grade.first_warning is some(warning) {
    is_recorded(warning, records, event, city)
      and warning.is_adequate(shaking, criteria)
      and warning.delivered is not none
  }

  // If that's timely, it was issued after the earthquake began, and before strong shaking did.
  claim if grade.outcome is :timely {
    grade.first_warning is some(warning)
      and shaking?.onset is some(onset)
      and earthquake.source.origin <= warning.issued < onset
      and came_in_time(warning, shaking, criteria)
  }

  // A strong station has an onset to verify that by, and it was issued before every such onset.
  claim if grade.outcome is :timely and grade.first_warning is some(warning) {
    (any station in stations {
      station.peak >= criteria.strong_shaking and station.onset is not none
    })
      and every station in stations {
        if station.peak >= criteria.strong_shaking and station.onset is some(onset) {
          warning.issued < onset
        }
      }
  }

  claim if stations.is_empty() { grade.outcome is :unverified }

  // No adequate warning arrived before the credited one, and any that came in time makes it timely.
  claim every entry in event.entries {
    if records.revisions[entry.id].notices.get(city) is some(notice)
        and notice.is_adequate(shaking, criteria)
        and notice.delivered is some(arrived) {
      grade.first_warning?.delivered is some(first)
        and first <= arrived
        and (grade.outcome is :timely or not came_in_time(notice, shaking, criteria))
    }
  }

  // No earthquake is detected before it begins.
  claim if grade.delays is some(delays) { delays.detection >= 0s }
}
