// Decides which earthquake each revision of an alert was about.
part catalog, following

import ./criteria { Criteria, Window }

pub type Latitude = F64 where -90.0 <= it <= 90.0, "must be from -90 to 90"
pub type Longitude = F64 where -180.0 <= it <= 180.0, "must be from -180 to 180"

// When and where an earthquake began, either in fact or by a revision's estimate.
pub data Source { origin: Moment, latitude: Latitude, longitude: Longitude }

pub data Estimate { issued: Moment, source: Source }

// Earthquakes are named by their positions in the catalog. The match was a matter of judgment
// unless `candidates`, the earthquakes that the estimate fits, has just the one that was chosen.
pub data Match { earthquake: Size?, candidates: List<Size> }

const earth_radius_km = 6371.0

// Goes the short way around, in whole billionths of a degree. As plain floats, 99.7 - 99.6 and
// 99.8 - 99.7 differ, which would break a tie between two earthquakes.
fn degrees_apart(a: F64, b: F64) -> F64 {
  billionths = ((a - b).abs() * 1e9).round()
  min(billionths, 360e9 - billionths) / 1e9
}

// This is the haversine formula. Rounding can take its sum just past 1 for opposite points.
fn distance_km(a: Source, b: Source) -> F64 {
  north = (degrees_apart(a.latitude, b.latitude).to_radians() / 2.0).sin()
  east = (degrees_apart(a.longitude, b.longitude).to_radians() / 2.0).sin()
  narrowing = a.latitude.to_radians().cos() * b.latitude.to_radians().cos()
  2.0 * earth_radius_km * min(north * north + narrowing * east * east, 1.0).sqrt().asin()
}

pub fn Estimate.fits(self, earthquake: Source, criteria: Criteria) -> Bool {
  // The claims about matching lean on this function, so they'd share a slip in it.
  claim result
    == (earthquake.origin <= @issued
      and @source.origin - earthquake.origin <= criteria.match_window
      and earthquake.origin - @source.origin <= criteria.match_window
      and distance_km(@source, earthquake) <= criteria.match_km)

  earthquake.origin <= @issued
    and (@source.origin - earthquake.origin).abs() <= criteria.match_window
    and distance_km(@source, earthquake) <= criteria.match_km
}

// Adds the errors in time and in place, each as a share of what the criteria allow.
fn Estimate.misfit(self, earthquake: Source, criteria: Criteria) -> F64 {
  seconds = (@source.origin - earthquake.origin).abs().float_seconds()
  seconds / criteria.match_window.float_seconds()
    + distance_km(@source, earthquake) / criteria.match_km
}

fn Estimate.candidates(self, catalog: Catalog, criteria: Criteria) -> List<Size> {
  claim every index in result {
    index < catalog.sources.size and catalog.sources[index].origin <= @issued
  }

  claim every index, earthquake in catalog.sources {
    result.has(index) == @fits(earthquake, criteria)
  }

  catalog.near(@source.origin, criteria.match_window)
    .filter(index => @fits(catalog.sources[index], criteria))
}

fn Estimate.best_fit(self, catalog: Catalog, criteria: Criteria) -> Size? {
  claim if result is some(index) {
    index < catalog.sources.size and @fits(catalog.sources[index], criteria)
  } else {
    every earthquake in catalog.sources { not @fits(earthquake, criteria) }
  }

  @candidates(catalog, criteria)
    .min_by(index => (@misfit(catalog.sources[index], criteria), catalog.sources[index].origin))
}

// Leaves a revision that fits nothing unmatched. `subject` is the earthquake that the alert as a
// whole was about.
fn match_revision(
  revision: Estimate,
  subject: Size?,
  catalog: Catalog,
  criteria: Criteria,
) -> Match {
  claim if result.earthquake is some(index) {
    index < catalog.sources.size and catalog.sources[index].origin <= revision.issued
  }

  claim if any earthquake in catalog.sources { revision.fits(earthquake, criteria) } {
    result.earthquake is some(index) and revision.fits(catalog.sources[index], criteria)
  } else {
    result.earthquake is none
  }

  candidates = revision.candidates(catalog, criteria)
  stays = subject is some(index) and candidates.has(index)
  Match {
    earthquake: if stays { subject } else { revision.best_fit(catalog, criteria) },
    candidates,
  }
}

// Matches one alert's revisions, which are given with the lowest number first.
//
// Early estimates are rough, and between two close earthquakes the nearer is often the wrong one.
// So the last revision that fits anything decides for the whole alert, and an earlier one only goes
// its own way if it fits another earthquake and not that one, as when an alert for a foreshock is
// revised to describe the main shock. One that fits nothing follows the nearest in time that fits.
pub fn match_alert(revisions: [Estimate], catalog: Catalog, criteria: Criteria) -> List<Match> {
  claim result.size == revisions.size
  claim every at, found in result {
    if found.earthquake is some(index) {
      index < catalog.sources.size and catalog.sources[index].origin <= revisions[at].issued
    }
  }

  // A revision that fits any earthquake is matched, and to one that it fits.
  claim every at, revision in revisions {
    if any earthquake in catalog.sources { revision.fits(earthquake, criteria) } {
      result[at].earthquake is some(index) and revision.fits(catalog.sources[index], criteria)
    }
  }

  // An alert gets no credit for an earthquake that none of its revisions fits.
  claim every found in result {
    if found.earthquake is some(index) {
      any revision in revisions { revision.fits(catalog.sources[index], criteria) }
    }
  }

  // One that fits none goes with the nearest that it may follow, and is unmatched if there's none.
  claim every at, revision in revisions {
    if every earthquake in catalog.sources { not revision.fits(earthquake, criteria) } {
      follows_the_nearest(at, revisions, result, catalog.sources, criteria)
    }
  }

  subject = revisions.filter_map(revision => revision.best_fit(catalog, criteria)).last()
  own = revisions.map(revision => match_revision(revision, subject, catalog, criteria))
  with_followers(own, revisions, catalog.sources, criteria)
}
