// Runs the matcher on each alert, and says where each revision is to be filed.
part of review

// A revision, and the position of the earthquake that it was about.
data Placement { entry: Entry, earthquake: Size? }

spec fn Placement.is_allowed(
  self,
  records: Records,
  earthquakes: [Earthquake],
  criteria: Criteria,
) -> Bool {
  @entry.is_from(records)
    and if @earthquake is some(index) {
      index < earthquakes.size and @entry.may_go_under(earthquakes[index], earthquakes, criteria)
    } else {
      @entry.fits_none(earthquakes, criteria)
    }
}

// Returns every revision, in the order that they were issued.
fn place_revisions(
  records: Records,
  earthquakes: [Earthquake],
  criteria: Criteria,
) -> List<Placement> {
  claim every placement in result { placement.is_allowed(records, earthquakes, criteria) }
  claim every id: RevisionId {
    result.count(placement => placement.entry.id == id)
      == if records.revisions.has(id) { 1 } else { 0 }
  }

  catalog = Catalog(earthquakes.map(earthquake => earthquake.source))
  var placements = List<Placement>()
  alerts = revisions_by_alert(records)
  for done, ids in alerts {
    invariant every id: RevisionId {
      placements.count(placement => placement.entry.id == id)
        == alerts[..done].sum(alert => alert.count(other => other == id))
    }

    placements.append(place_alert(ids, records, earthquakes, catalog, criteria))
  }

  placements.sort_by(
    placement => (
      placement.entry.revision.estimate.issued,
      placement.entry.id.alert[..],
      placement.entry.id.number,
    )
  )
  placements
}

// Returns a list for each alert, with its lowest number first.
fn revisions_by_alert(records: Records) -> List<List<RevisionId>> {
  claim every id: RevisionId {
    result.sum(alert => alert.count(other => other == id))
      == if records.revisions.has(id) { 1 } else { 0 }
  }

  ids = records.revisions.keys().sorted_by(id => id.number)
  alerts = ids.group_by(id => id.alert)
  prove every id: RevisionId {
    records.revisions.keys().count(other => other == id)
      == if records.revisions.has(id) { 1 } else { 0 }
  }

  prove every id: RevisionId {
    ids.count(other => other == id) == records.revisions.keys().count(other => other == id)
  }

  prove every id: RevisionId {
    alerts.values().sum(alert => alert.count(other => other == id))
      == ids.count(other => other == id)
  } by {
    sum_by_groups(ids, other => other.alert, alerts, other => if other == id { 1 } else { 0 })
  }

  alerts.values()
}

fn place_alert(
  ids: [RevisionId],
  records: Records,
  earthquakes: [Earthquake],
  catalog: Catalog,
  criteria: Criteria,
) -> List<Placement> {
  proved require identical(catalog.sources, earthquakes.map(earthquake => earthquake.source))
  claim result.map(placement => placement.entry.id) == ids
  claim every placement in result { placement.is_allowed(records, earthquakes, criteria) }

  estimates = ids.map(id => records.revisions[id].estimate)
  matches = matching.match_alert(estimates, catalog, criteria)
  List.filled_by(ids.size, at => {
    candidates = matches[at].candidates.map(index => earthquakes[index].id)
    entry = Entry { id: ids[at], revision: records.revisions[ids[at]], candidates }
    Placement { entry, earthquake: matches[at].earthquake }
  })
}
