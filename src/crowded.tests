// Compares the library with a plain model of NOTES.md, on closely spaced earthquakes. Unlike the
// one in model.tests, this model works out for itself which earthquake each revision was about.
import ./review { Entry }
import ./worlds { Quake, Sent, Start, World, meters_per_step, worlds }

fn World.start(self, quake: Quake) -> Start { @starts[Int(quake)] }
fn World.catalog(self) -> List<Quake> { Quake.all.sorted_by(quake => @start(quake).origin) }

// Returns none if the revision doesn't fit. Both shares are multiplied by both limits, to keep
// them whole.
fn World.error(self, sent: Sent, quake: Quake) -> Int? {
  start = @start(quake)
  seconds = (sent.guess.origin - start.origin).abs()
  meters = (sent.guess.place.steps - start.place.steps).abs() * meters_per_step
  max_meters = @rules.match_km * 1000
  if start.origin > sent.issued or seconds > @rules.match_seconds or meters > max_meters {
    return none
  }

  seconds * max_meters + meters * @rules.match_seconds
}

fn World.fitting(self, sent: Sent) -> List<Quake> {
  @catalog().filter(quake => @error(sent, quake) is not none)
}

fn World.best(self, sent: Sent) -> Quake? {
  least = try Quake.all.filter_map(quake => @error(sent, quake)).min()
  @catalog().first_where(quake => @error(sent, quake) == least)
}

fn World.about(self, sent: Sent) -> Quake? {
  placed = @sent.filter(other => other.alert == sent.alert and @best(other) is not none)
  subject = try @best(try placed.max_by(other => other.number))
  if @error(sent, subject) is not none { return subject }
  if @best(sent) is some(own) { return own }
  if @start(subject).origin <= sent.issued { subject } else { none }
}

// With none, this returns the unmatched revisions.
fn World.filed_under(self, quake: Quake?) -> List<Sent> {
  @sent
    .filter(sent => @about(sent) == quake)
    .sorted_by(sent => (sent.issued, Int(sent.alert), sent.number))
}

fn World.listing(self, quake: Quake?) -> List<Text> {
  @filed_under(quake)
    .map(sent => "{sent.alert}{sent.number} fits {@fitting(sent).map(q => q.name).join(" ")}")
}

fn listing(entries: [Entry]) -> List<Text> {
  entries.map(entry => "{entry.id.alert}{entry.id.number} fits {entry.candidates.join(" ")}")
}

test "revisions are filed as the model files them" (seed: Int) {
  for world in worlds(seed) {
    review = world.review()
    expect listing(review.unmatched) == world.listing(none)
    expect review.events.size == Quake.all.size
    for at, quake in world.catalog() {
      event = review.events[at]
      expect event.earthquake.id == quake.name
      expect listing(event.entries) == world.listing(quake)

      doubtful = world.filed_under(quake).filter(sent => world.fitting(sent) != [quake])
      expect event.doubtful_entries().map(entry => entry.id.number)
        == doubtful.map(sent => sent.number)
    }
  }
}
