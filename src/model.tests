// The full model: a slow, plain version of the rules in README.md and NOTES.md, from matching to
// the verdict, for the archives that worlds.tests generates. It uses none of the library's logic.
// The model comes first, and then the tests that compare the library with it. small_model.tests
// has a second model, of just the outcomes.
import ./assessment { Assessment }
import ./card { Card }
import ./criteria { Level, Percent, Targets, Tenths }
import ./delays { Cause }
import ./grading { Outcome }
import ./helpers { at }
import ./judgment { Judgment, Score, Verdict }
import ./records { city_key }
import ./reports
import ./review { Entry }
import ./tally { Tally }
import ./trial { Trial }
import ./worlds { Alert, Quake, Sent, Start, Town, World, meters_per_step, strong, worlds }

// Matching.

fn World.start(self, quake: Quake) -> Start { @starts[Int(quake)] }
fn World.catalog(self) -> List<Quake> { Quake.all.sorted_by(quake => @start(quake).origin) }

// Returns none if the revision doesn't fit. Both shares are multiplied by both limits, to keep
// them whole.
fn World.error(self, sent: Sent, quake: Quake) -> Int? {
  start = @start(quake)
  seconds = (sent.guess.origin - start.origin).abs()
  meters = (sent.guess.place.steps - start.place.steps).abs() * meters_per_step
  max_meters = @rules.match_km * 1000
  if start.origin > sent.issued or seconds > @rules.match_seconds or meters > max_meters {
    return none
  }

  seconds * max_meters + meters * @rules.match_seconds
}

fn World.fitting(self, sent: Sent) -> List<Quake> {
  @catalog().filter(quake => @error(sent, quake) is not none)
}

fn World.best(self, sent: Sent) -> Quake? {
  least = try Quake.all.filter_map(quake => @error(sent, quake)).min()
  @catalog().first_where(quake => @error(sent, quake) == least)
}

fn World.about(self, sent: Sent) -> Quake? {
  placed = @sent.filter(other => other.alert == sent.alert and @best(other) is not none)
  subject = try @best(try placed.max_by(other => other.number))
  if @error(sent, subject) is not none { return subject }
  if @best(sent) is some(own) { return own }

  leaders = placed.filter(other => {
    (other.issued - sent.issued).abs() <= 120
      and @about(other) is some(quake)
      and @start(quake).origin <= sent.issued
  })

  @about(try leaders.min_by(other => ((other.issued - sent.issued).abs(), other.number)))
}

// With none, this returns the unmatched revisions.
fn World.filed_under(self, quake: Quake?) -> List<Sent> {
  @sent
    .filter(sent => @about(sent) == quake)
    .sorted_by(sent => (sent.issued, Int(sent.alert), sent.number))
}

// Grading.

data Message { issued: Int, strength: Int, arrived: Int? }

// One town in one earthquake.
data Case { messages: List<Message>, peak: Int?, onset: Int? }

fn messages(revisions: [Sent], town: Town) -> List<Message> {
  revisions.filter_map(sent => {
    forecast = try sent.forecasts.first_where(one => one.town == town)
    arrived = forecast.delay.map(delay => sent.issued + delay)
    Message { issued: sent.issued, strength: forecast.strength, arrived }
  })
}

fn World.case(self, quake: Quake, town: Town) -> Case {
  stations = @stations.filter(station => station.quake == quake and station.town == town)
  Case {
    messages: messages(@filed_under(quake), town),
    peak: stations.map(station => Int(station.peak)).max(),
    onset: stations.filter(one => one.peak >= strong).filter_map(one => one.onset).min(),
  }
}

fn World.adequate(self, case: Case, threshold: Int) -> List<Message> {
  var least = threshold
  if case.peak is some(peak) and peak >= strong and @rules.max_underestimate is some(allowed) {
    least = max(least, peak - allowed)
  }

  case.messages.filter(message => message.strength >= least)
}

fn World.is_early(self, second: Int, case: Case) -> Bool {
  case.onset is some(onset) and second + max(@rules.min_lead, 1) <= onset
}

fn World.outcome(self, case: Case, threshold: Int) -> Outcome {
  peak = case.peak else return :unverified
  arrivals = @adequate(case, threshold).filter_map(message => message.arrived)
  if peak < strong {
    return if arrivals.is_empty() { :quiet } else { :unnecessary }
  }

  if arrivals.is_empty() { return :missed }
  if case.onset is none { return :unverified }
  if arrivals.any(second => @is_early(second, case)) { :timely } else { :late }
}

fn World.cause(self, case: Case) -> Cause? {
  adequate = @adequate(case, @rules.threshold)
  match @outcome(case, @rules.threshold) {
    :late if adequate.any(message => @is_early(message.issued, case)) => :slow_delivery
    :late => :slow_detection
    :missed if case.messages.is_empty() => :no_forecast
    :missed if adequate.is_empty() => :underestimated
    :missed if case.onset is none => :not_delivered
    :missed if adequate.any(message => @is_early(message.issued, case)) => :not_delivered
    :missed => :slow_detection_and_not_delivered
    else => none
  }
}

// The "Check" lines.

fn World.revision_checks(self, revisions: [Sent]) -> List<Text> {
  revisions.filter_map(sent => {
    start = "Check {sent.alert}/{sent.number}"
    match @fitting(sent).map(quake => quake.name) {
      [] => "{start}: its own estimate fits no earthquake, so it follows its alert."
      [_] => none
      names => "{start}: its estimate fits {names.join(" and ")}."
    }
  })
}

fn World.town_checks(self, quake: Quake, towns: [Town]) -> List<Text> {
  gaps = @stations.filter(one => one.quake == quake and one.peak >= strong and one.onset is none)
  towns
    .filter(town => @outcome(@case(quake, town), @rules.threshold) is :timely)
    .filter(town => gaps.any(one => one.town == town))
    .map(town => "Check {town}: a station that shook strongly has no onset.")
}

fn World.forecasting(self, quake: Quake?, town: Town) -> List<Sent> {
  @filed_under(quake).filter(sent => sent.forecasts.any(one => one.town == town))
}

// Other thresholds.

fn World.usual_delay(self, town: Town) -> Int {
  delays = messages(@sent, town).filter_map(one => one.arrived.map(second => second - one.issued))

  // The median is the least delay that more than half of them are within.
  delays.filter(delay => 2 * delays.count(other => other <= delay) > delays.size).min()
    else @rules.default_delay
}

// Returns the messages as they'd have been if the network had held none back.
fn World.all_sent(self, real: [Message], delay: Int) -> List<Message> {
  was_due = real.any(message => message.strength >= @rules.threshold)
  if was_due and real.all(message => message.arrived is none) { return copy real }
  real.map(message => if message.strength >= @rules.threshold {
    message
  } else {
    Message { ..message, arrived: message.arrived else message.issued + delay }
  })
}

fn World.warned_of_nothing(self, threshold: Int) -> List<Town> {
  var towns = List<Town>()
  for alert in Alert.all {
    unmatched = @filed_under(none).filter(sent => sent.alert == alert)
    towns += Town.all.filter(town => {
      @all_sent(messages(unmatched, town), @usual_delay(town))
        .any(message => message.strength >= threshold and message.arrived is not none)
    })
  }

  towns
}

data Retried { quake: Quake, town: Town, actual: Outcome, tried: Outcome, is_estimate: Bool }

fn World.outcome_after(self, case: Case, delay: Int, threshold: Int) -> Outcome {
  @outcome(Case { ..case, messages: @all_sent(case.messages, delay) }, threshold)
}

fn World.retried(self, threshold: Int) -> List<Retried> {
  @catalog().flat_map(quake => Town.all.map(town => {
    case = @case(quake, town)
    actual = @outcome(case, @rules.threshold)
    tried = @outcome_after(case, @usual_delay(town), threshold)

    // It's certain if it's the same with no delivery, and with any delay up to the last onset.
    delays = List.filled_by((case.onset else 0) + 1, delay => delay)
    is_certain = tried == @outcome(case, threshold)
      and delays.all(delay => tried == @outcome_after(case, delay, threshold))
    Retried { quake, town, actual, tried, is_estimate: not is_certain }
  }))
}

// The verdict.

// One town in one earthquake, or in one unmatched alert.
data Counted {
  town: Town,
  outcome: Outcome,
  is_warned: Bool,
  has_data: Bool,
  is_checked: Bool,
  is_excused: Bool = false,
  is_excused_at_best: Bool = false,  // It would be if every missing onset were at the origin.
}

fn World.is_excused(self, row: Retried, onsets: [Int]) -> Bool {
  row.tried is :late | :missed
    and @rules.blind_zone is some(zone)
    and onsets.any(onset => onset < @start(row.quake).origin + zone)
}

fn World.counted(self, threshold: Int) -> List<Counted> {
  graded = @retried(threshold).map(row => {
    case = @case(row.quake, row.town)
    its_stations = @stations.filter(one => one.quake == row.quake and one.town == row.town)
    onsets = its_stations.filter(one => one.peak >= strong).map(one => one.onset)
    Counted {
      town: row.town,
      outcome: row.tried,
      is_warned: @all_sent(case.messages, @usual_delay(row.town))
        .any(message => message.strength >= threshold and message.arrived is not none),
      has_data: not its_stations.is_empty(),
      is_checked: row.tried is :timely
        and its_stations.any(one => one.peak >= strong and one.onset is none),
      is_excused: @is_excused(row, onsets.filter_map(onset => onset)),
      is_excused_at_best: @is_excused(
        row,
        onsets.map(onset => onset else @start(row.quake).origin),
      ),
    }
  })

  graded + @warned_of_nothing(threshold).map(town => Counted {
    town,
    outcome: :unverified,
    is_warned: true,
    has_data: false,
    is_checked: false,
  })
}

// Each share is a part and a whole: the recorded one, the lowest and the highest.
fn model_score(shares: [(Int, Int)], target: Percent, is_minimum: Bool) -> Score {
  shown = shares.map(((part, whole)) => {
    if whole == 0 { return none }
    round_up = if is_minimum { 0 } else { whole - 1 }
    Percent.of(Tenths.units((1000 * part + round_up) / whole))
  })

  satisfied = shares[1..].count(((part, whole)) => {
    excess = 1000 * part - target.units * whole
    if is_minimum { excess >= 0 } else { excess <= 0 }
  })

  verdict = [Verdict.failed, :undecided, :met][satisfied]
  Score { target, recorded: shown[0], lowest: shown[1], highest: shown[2], verdict }
}

fn model_judgment(all: [Counted], targets: Targets, weight: fn(Town) -> Int) -> Judgment {
  var timely = 0, unchecked = 0, late_or_missed = 0, unverified = 0, warned_unverified = 0
  var unnecessary = 0, warned = 0, warned_without_data = 0, excused = 0, excused_at_best = 0
  for one in all {
    count = weight(one.town)
    if one.outcome is :timely { timely += count }
    if one.outcome is :timely and not one.is_checked { unchecked += count }
    if one.outcome is :late | :missed { late_or_missed += count }
    if one.outcome is :unverified { unverified += count }
    if one.outcome is :unverified and one.is_warned { warned_unverified += count }
    if one.outcome is :unnecessary { unnecessary += count }
    if one.is_warned { warned += count }
    if one.is_warned and not one.has_data { warned_without_data += count }
    if one.is_excused { excused += count }
    if one.is_excused_at_best { excused_at_best += count }
  }

  in_time_shares = [
    (timely, timely + late_or_missed - excused),
    (unchecked, timely + late_or_missed + unverified - excused),
    (timely + warned_unverified, timely + warned_unverified + late_or_missed - excused_at_best),
  ]
  false_alarm_shares = [
    (unnecessary, warned - warned_without_data),
    (unnecessary, warned),
    (unnecessary + warned_without_data, warned),
  ]
  in_time = model_score(in_time_shares, targets.min_timely, is_minimum: true)
  false_alarms = model_score(false_alarm_shares, targets.max_false_alarms, is_minimum: false)
  both = [in_time.verdict, false_alarms.verdict]
  verdict = [Verdict.failed, :undecided].first_where(worst => both.has(worst)) else :met
  Judgment { in_time, false_alarms, verdict }
}

// The model ends here. The rest compares the library with it, in the same order.

fn World.listing(self, quake: Quake?) -> List<Text> {
  @filed_under(quake)
    .map(sent => "{sent.alert}{sent.number} fits {@fitting(sent).map(q => q.name).join(" ")}")
}

fn listing(entries: [Entry]) -> List<Text> {
  entries.map(entry => "{entry.id.alert}{entry.id.number} fits {entry.candidates.join(" ")}")
}

fn World.expect_filing(self) {
  review = @review()
  expect listing(review.unmatched) == @listing(none)
  expect review.events.size == Quake.all.size
  for index, quake in @catalog() {
    event = review.events[index]
    expect event.earthquake.id == quake.name
    expect listing(event.entries) == @listing(quake)

    doubtful = @filed_under(quake).filter(sent => @fitting(sent) != [quake])
    expect event.doubtful_entries().map(entry => entry.id.number)
      == doubtful.map(sent => sent.number)
  }
}

test "revisions are filed as the model files them" (seed: Int) {
  for world in worlds(seed) { world.expect_filing() }
}

test "revisions about 120 seconds apart are filed as the model files them" (seed: Int) {
  for world in worlds(seed) {
    sent = world.sent.map(one => Sent { ..one, issued: one.issued + one.number % 2 * 120 })
    World { ..world, sent }.expect_filing()
  }
}

fn between(from: Int?, to: Int?) -> Duration? { ((try to) - (try from)) * 1s }

test "every column of every card matches the model" (seed: Int) {
  for world in worlds(seed) {
    review = world.review()
    for index, quake in world.catalog() {
      grades = Card(review, review.events[index]).grades
      for town in Town.all {
        grade = grades[Int(town)]
        case = world.case(quake, town)
        adequate = world.adequate(case, world.rules.threshold)
        issued = adequate.map(message => message.issued).min()
        arrived = adequate.filter_map(message => message.arrived).min()
        is_strong = case.peak is some(peak) and peak >= strong

        expect grade.outcome == world.outcome(case, world.rules.threshold)
        expect grade.cause == world.cause(case)
        expect grade.shaking?.peak == case.peak.map(peak => Level(peak))
        expect grade.first_warning?.delivered == arrived.map(second => at(second * 1s))
        expect grade.delays?.detection == between(world.start(quake).origin, issued)
        expect grade.delays?.delivery == between(issued, arrived)
        expect grade.lead == if is_strong { between(arrived, case.onset) } else { none }
      }
    }
  }
}

// Returns the "Check" lines under each earthquake's heading.
fn checks(text: Str) -> List<List<Text>> {
  var found = List<List<Text>>()
  for line in text.lines() {
    if line.starts_with("Earthquake ") { found.push([]) }
    if line.starts_with("Check ") { found[found.size - 1].push(line) }
  }

  found
}

test "the report has just the model's doubts, in order" (seed: Int) {
  set_time_limit(120s)
  for world in worlds(seed) {
    expect checks(reports.report(world.review())) == world.catalog().map(
      quake => world.revision_checks(world.filed_under(quake)) + world.town_checks(quake, Town.all)
    )
  }
}

test "the verdict counts just the revisions that the report doubts" (seed: Int, targets: Targets) {
  set_time_limit(120s)
  for world in worlds(seed) {
    review = world.review()

    // A revision's label has a slash, and no town's name does.
    count = checks(reports.report(review)).sum(lines => lines.count(line => line.has('/')))
    expected = match count {
      0 => ""
      1 => "Check the report: 1 revision may be filed under the wrong earthquake."
      else => "Check the report: {count} revisions may be filed under the wrong earthquake."
    }

    text = reports.verdict(Assessment(review, targets, [3]))
    expect text.lines()[1] == expected
    expect text.count("Check") == min(count, 1)
  }
}

// Returns the word at `position` in each line that has one of these beginnings.
fn words_at(text: Str, position: Int, starts: [Str]) -> List<Text> {
  text.lines()
    .filter(line => starts.any(start => line.starts_with(start)))
    .filter_map(line => "{try line.words().get(position)}")
}

test "explain has every revision for its city, and the report's outcomes and doubts" (seed: Int) {
  set_time_limit(120s)
  for world in worlds(seed) {
    review = world.review()
    report = reports.report(review)
    for town in Town.all {
      text = reports.explain(review, city_key(town.name))
      expect words_at(text, 1, ["Outcome:"])
        == words_at(report, 3, [town.name]).map(outcome => "{outcome}.")
      expect checks(text) == world.catalog().map(
        quake => world.revision_checks(world.forecasting(quake, town))
          + world.town_checks(quake, [town])
      )

      unmatched = world.forecasting(none, town)
      listed = world.catalog().flat_map(quake => world.forecasting(quake, town)) + unmatched
      expect words_at(text, 0, ["a/", "b/"]) == listed.map(sent => "{sent.alert}/{sent.number}")
      expect text.contains("Revisions that match no earthquake") == not unmatched.is_empty()
    }
  }
}

fn tally(towns: [Town]) -> Tally {
  Tally { cities: towns.size, people: towns.sum(town => Int(town.population)) }
}

test "a lower, equal or higher threshold does what the model says" (seed: Int) {
  set_time_limit(120s)
  for world in worlds(seed) {
    review = world.review()
    for threshold in 3..=7 {
      trial = Trial(review, Level(threshold))
      rows = world.retried(threshold)
      changed = rows.filter(row => row.tried != row.actual or row.is_estimate)
      expect trial.changes.size == changed.size
      for index, row in changed {
        change = trial.changes[index]
        expect change.earthquake == row.quake.name and change.city.name == row.town.name
        expect change.actual == row.actual and change.replay.outcome == row.tried
        expect change.replay.is_estimate == row.is_estimate
      }

      for outcome in Outcome.all {
        expect trial.actual.by_outcome[outcome]
          == tally(rows.filter(row => row.actual == outcome).map(row => row.town))
        expect trial.tried.by_outcome[outcome]
          == tally(rows.filter(row => row.tried == outcome).map(row => row.town))
      }

      expect trial.actual.unmatched == tally(world.warned_of_nothing(world.rules.threshold))
      expect trial.tried.unmatched == tally(world.warned_of_nothing(threshold))
    }
  }
}

test "the network's verdict matches the model, under every threshold" (
  seed: Int,
  targets: Targets,
) {
  set_time_limit(120s)
  for world in worlds(seed) {
    assessment = Assessment(world.review(), targets, [3, 4, 5, 6, 7])
    for threshold in 3..=7 {
      row = assessment.thresholds[threshold - 3]
      expected = model_judgment(world.counted(threshold), targets, town => town.population)
      expect row.threshold == Level(threshold) and row.judgment == expected
      expect row.is_estimate == (threshold < world.rules.threshold)
      if threshold == world.rules.threshold { expect assessment.network == expected }
    }
  }
}

test "the excused are the model's, whatever other thresholds are tried" (
  seed: Int,
  targets: Targets,
) {
  set_time_limit(120s)
  for world in worlds(seed) {
    excused = world.counted(world.rules.threshold).filter(one => one.is_excused)
    expect Assessment(world.review(), targets, [6]).excused
      == world.rules.blind_zone.map(_ => tally(excused.map(one => one.town)))
  }
}

test "each city's row matches the model" (seed: Int, targets: Targets) {
  set_time_limit(120s)
  for world in worlds(seed) {
    rows = Assessment(world.review(), targets).cities
    expect rows.map(row => row.city.name) == ["big", "small"]
    for town in Town.all {
      row = rows[Int(town)]
      counted = world.counted(world.rules.threshold).filter(one => one.town == town)
      expect row.judgment == model_judgment(counted, targets, _ => 1)
      expect row.unmatched
        == world.warned_of_nothing(world.rules.threshold).count(one => one == town)

      outcomes =
        Quake.all.map(quake => world.outcome(world.case(quake, town), world.rules.threshold))
      expect row.by_outcome.entry_list().map(entry => (entry.key, entry.value))
        == Outcome.all.map(outcome => (outcome, outcomes.count(one => one == outcome)))
    }
  }
}
