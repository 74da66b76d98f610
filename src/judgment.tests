import ./grading { Outcome }
import ./records { city_key }

const targets = Targets { min_timely: 80, max_false_alarms: 10 }

fn warned(outcome: Outcome, people: u32) -> Finding {
  Finding { city: city_key("Puebla"), people, outcome, is_warned: true, has_shaking: true }
}

fn without_data(people: u32, is_warned: Bool) -> Finding {
  Finding { ..warned(:unverified, people), is_warned, has_shaking: false }
}

test "a share out of nobody is none, and satisfies any target" {
  nobody = each(List<Finding>(), [warned(:late, 0), warned(:unnecessary, 0)])
  judgment = Judgment(nobody, Targets { min_timely: 100, max_false_alarms: 0 })
  for score in [judgment.in_time, judgment.false_alarms] {
    expect score.recorded is none and score.lowest is none and score.highest is none
  }

  expect judgment.verdict == :met
}

test "a target that's just reached is met" {
  found = [warned(:timely, 72), warned(:late, 18), warned(:unnecessary, 10)]
  expect Judgment(found, targets).verdict == :met
}

test "rounding never hides a single person" {
  found = [warned(:timely, u32.max_value()), warned(:late, 1), warned(:unnecessary, 1)]
  judgment = Judgment(found, Targets { min_timely: 100, max_false_alarms: 0 })
  expect judgment.in_time.recorded == 99.9 and judgment.in_time.verdict == :failed
  expect judgment.false_alarms.recorded == 0.1 and judgment.false_alarms.verdict == :failed
}

test "missing data moves the lowest and highest shares, and not the recorded one" {
  found = [
    warned(:timely, 50),
    Finding { ..warned(:timely, 10), lacks_onset: true },
    Finding { ..warned(:unverified, 5), lacks_onset: true },
    warned(:missed, 15),
    warned(:unnecessary, 20),
    without_data(20, is_warned: true),
    without_data(100, is_warned: false),
  ]
  expect Judgment(found, targets) == Judgment {
    in_time: Score { target: 80, recorded: 80, lowest: 25, highest: 85, verdict: :undecided },
    false_alarms: Score { target: 10, recorded: 20, lowest: 16.7, highest: 33.4, verdict: :failed },
    verdict: :failed,
  }
}

test "the verdict is the worse of the two" {
  (first, second) = (each(Verdict.all), each(Verdict.all))
  expect Int(overall(first, second)) == max(Int(first), Int(second))
}
