// The delivery delays that `what-if` and `verdict` assume for warnings that were never sent.
import ./criteria { Span }
import ./records { CityKey }
import ./review { Entry, Review }

pub type UsualDelays {
  // Each city that has any deliveries has their median delay, or the slower of the middle two.
  pub readonly medians: Map<CityKey, Span>,
  pub readonly fallback: Span,
}

pub fn UsualDelays.new(review: Review) -> UsualDelays {
  claim result.fallback == review.criteria.default_delivery

  var recorded = Map<CityKey, List<Span>>()
  for event in review.events { collect_delays(event.entries, edit recorded) }
  collect_delays(review.unmatched, edit recorded)

  var medians = Map<CityKey, Span>()
  for key, delays in recorded { medians[key] = delays.sorted()[delays.size / 2] }
  UsualDelays { medians, fallback: review.criteria.default_delivery }
}

pub fn UsualDelays.for_city(self, city: CityKey) -> Span { @medians.get(city) else @fallback }

fn collect_delays(entries: [Entry], edit recorded: Map<CityKey, List<Span>>) {
  for entry in entries {
    for key, notice in entry.revision.notices {
      if notice.delivered is some(at) { recorded.get_or_insert(key, []).push(at - notice.issued) }
    }
  }
}
