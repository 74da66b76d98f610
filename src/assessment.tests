import random
import ./card { Card }
import ./criteria { Criteria, Level, Percent }
import ./helpers { coast, doublet, notice, send, shook, usual }
import ./judgment { Score, Verdict }
import ./records { Records }
import ./trial { Trial }
import ./worlds { Quake, Rules, Second, Station, Town, World, strong, worlds }

const strictest = Targets { min_timely: 100, max_false_alarms: 0 }

test "with no earthquakes, only an unmatched warning that arrived is something to judge" {
  forecast = each(Level(3), 4)
  delivered = each(some(6s), none)
  var records = Records.new()
  records.add_city("Puebla", each(u32(0), 20))
  records.add_city("Toluca", 3)
  expect Assessment(Review(records, usual), strictest) fails NothingToJudge {}

  // The real threshold is 4, and trying 3 makes no difference.
  send(edit records, "A", 0s, "Puebla", notice(1, 5s, forecast, delivered))
  review = Review(records, usual)
  if forecast == 4 and delivered is not none {
    expect Assessment(review, strictest, [3]).cities.map(row => row.judgment.verdict)
      == [Verdict.undecided, :met]
  } else {
    expect Assessment(review, strictest, [3]) fails NothingToJudge {}
  }
}

test "with no cities, there's nothing to judge" {
  var records = Records.new()
  records.add_earthquake("E", coast(0s))
  expect Assessment(Review(records, usual), strictest) fails NothingToJudge {}
}

test "a network with no data at all is neither passed nor failed" {
  expect Assessment(Review(doublet(), usual), strictest).network.verdict == :undecided
}

test "the totals are the sums of the cards, and each late or missed city has one cause" (
  seed: Int,
) {
  for world in worlds(seed) {
    review = world.review()
    totals = Assessment(review, strictest).totals
    cards = review.events.map(event => Card(review, event))
    for outcome in Outcome.all {
      expect totals.by_outcome[outcome] == total(cards.map(card => card.tally(outcome)))
    }

    for cause in Cause.all {
      var expected = Tally {}
      for grade in cards.flat_map(card => card.grades) {
        if grade.cause == cause { expected.add_city(grade.city.population) }
      }

      expect totals.by_cause[cause] == expected
    }

    expect total(totals.by_cause.values())
      == total([totals.by_outcome[:late], totals.by_outcome[:missed]])
    expect totals.unmatched == Trial(review, 4).actual.unmatched
  }
}

fn total(tallies: [Tally]) -> Tally {
  Tally { cities: tallies.sum(one => one.cities), people: tallies.sum(one => one.people) }
}

// Supplies about half of the missing onsets, and up to two stations for each town that has none.
fn with_more_data(world: World, edit rng: random.Rng) -> World {
  var stations = copy world.stations
  for quake in Quake.all {
    for town in Town.all {
      if stations.any(one => one.quake == quake and one.town == town) { continue }
      for _ in 0..rng.below(3) {
        stations.push(Station { quake, town, peak: 3 + rng.below(4), onset: none })
      }
    }
  }

  for edit station in stations {
    if station.peak >= strong and station.onset is none and rng.below(2) == 0 {
      station.onset = world.starts[Int(station.quake)].origin + rng.below(24)
    }
  }

  World { ..world, stations }
}

fn judgments(world: World, targets: Targets) -> List<Judgment> {
  assessment = Assessment(world.review(), targets, [3, 6])
  [assessment.network]
    + assessment.cities.map(row => row.judgment)
    + assessment.thresholds.map(row => row.judgment)
}

// `of_nobody` is what a share out of nobody stands for.
fn expect_narrower(before: Score, after: Score, of_nobody: Percent) {
  expect (before.lowest else of_nobody) <= (after.lowest else of_nobody)
  expect (after.lowest else of_nobody) <= (after.highest else of_nobody)
  expect (after.highest else of_nobody) <= (before.highest else of_nobody)
  expect before.verdict is :undecided or after.verdict == before.verdict
}

test "more data never widens a range or overturns a verdict" (seed: Int, targets: Targets) {
  set_time_limit(120s)
  var rng = random.new(seed)
  for world in worlds(seed) {
    later = judgments(with_more_data(world, edit rng), targets)
    for index, before in judgments(world, targets) {
      after = later[index]
      expect_narrower(before.in_time, after.in_time, of_nobody: 100)
      expect_narrower(before.false_alarms, after.false_alarms, of_nobody: 0)
      expect before.verdict is :undecided or after.verdict == before.verdict
    }
  }
}

test "a verdict isn't failed while a missing onset could still excuse the city" {
  (onset, verdict) = each((10s, Verdict.met), (11s, Verdict.failed))
  criteria = Criteria { ..usual, blind_zone: 11s }
  var records = doublet()
  for city in ["Acapulco", "Puebla", "Toluca"] { records.add_shaking("second", city, shook(3)) }
  send(edit records, "A", 0s, "Puebla", notice(1, 5s, 6, 6s))
  records.add_shaking("first", "Puebla", shook(6, 30s))
  records.add_shaking("first", "Toluca", shook(3))

  var supplied = copy records
  supplied.add_shaking("first", "Acapulco", shook(6, onset))
  records.add_shaking("first", "Acapulco", shook(6))

  expect Assessment(Review(records, criteria), strictest).network.in_time
    == Score { target: 100, recorded: 2.7, lowest: 2.7, highest: 100, verdict: :undecided }
  expect Assessment(Review(supplied, criteria), strictest).network.verdict == verdict
}

fn with_zone(world: World, blind_zone: Second?) -> World {
  World { ..world, rules: Rules { ..world.rules, blind_zone } }
}

test "a wider blind zone never makes a share in time worse, and changes no other count" (
  seed: Int,
  targets: Targets,
) {
  set_time_limit(120s)
  var rng = random.new(seed)
  for world in worlds(seed) {
    least = world.rules.blind_zone else 0
    wider = with_zone(world, Second(least + rng.below(9 - least)))
    expect Assessment(wider.review(), targets).totals == Assessment(world.review(), targets).totals

    later = judgments(wider, targets)
    for index, before in judgments(world, targets) {
      after = later[index]
      expect (before.in_time.recorded else 100) <= (after.in_time.recorded else 100)
      expect (before.in_time.lowest else 100) <= (after.in_time.lowest else 100)
      expect (before.in_time.highest else 100) <= (after.in_time.highest else 100)
      expect after.false_alarms == before.false_alarms
    }
  }
}
