// Finds the cities that were warned of no known earthquake, which `what-if` and `verdict` count.
import ./criteria { Intensity }
import ./records { CityKey }
import ./review { Review }
import ./what_if

// `is_estimate` says that it rests on a delivery that was assumed, and not recorded.
pub data UnmatchedWarning { city: CityKey, is_estimate: Bool }

// Returns one for each city that each unmatched alert would have warned. At the real threshold,
// those are just the cities that it did warn.
pub fn warnings(review: Review, threshold: Intensity) -> List<UnmatchedWarning> {
  var found = List<UnmatchedWarning>()
  for _, entries in review.unmatched.group_by(entry => entry.id.alert) {
    for city, _ in review.cities {
      notices = entries.filter_map(entry => entry.revision.notices.get(city))
      if what_if.would_warn(notices, review.criteria, threshold) {
        is_estimate = not notices.any(notice => notice.has_warned(threshold))
        found.push(UnmatchedWarning { city, is_estimate })
      }
    }
  }

  found
}
