// The report card for one earthquake.
import ./criteria { Criteria }
import ./delays { Cause, Delays }
import ./grading { Evidence, Notice, Outcome, Shaking }
import ./records { City }
import ./review { Event, Review }
import ./tally { Tally }

pub data Grade {
  city: City,
  outcome: Outcome,
  shaking: Shaking?,
  first_warning: Notice?,
  lead: Duration?,
  delays: Delays?,
  cause: Cause?,
}

pub type Card { pub readonly grades: List<Grade> }

pub fn Grade.new(city: City, evidence: Evidence, criteria: Criteria) -> Grade {
  claim result.city == city and result.shaking == evidence.shaking
  claim result.outcome == evidence.outcome(criteria)
  claim result.first_warning == evidence.first_warning(criteria)
  claim result.delays == delays.split(evidence, criteria)
  claim result.cause == delays.cause(evidence, criteria)

  Grade {
    city,
    outcome: evidence.outcome(criteria),
    shaking: evidence.shaking,
    first_warning: evidence.first_warning(criteria),
    lead: delays.lead(evidence, criteria),
    delays: delays.split(evidence, criteria),
    cause: delays.cause(evidence, criteria),
  }
}

pub fn Card.new(review: Review, event: Event) -> Card {
  // Every city has one grade.
  claim result.grades.map(grade => grade.city) == review.cities.values()

  // It's the grade that the city's own evidence earns, under the review's criteria.
  claim every at, key in review.cities.keys() {
    result.grades[at]
      == Grade(review.cities[key], event.evidence(key, review.criteria), review.criteria)
  }

  claim every at, key in review.cities.keys() {
    if not event.earthquake.stations.has(key) { result.grades[at].outcome is :unverified }
  }

  claim every at, key in review.cities.keys() {
    if result.grades[at].outcome is :timely {
      result.grades[at].first_warning is some(warning)
        and event.earthquake.shaking(key, review.criteria)?.onset is some(onset)
        and warning.issued < onset
    }
  }

  Card {
    grades: review.cities.map(
      (key, city) => Grade(city, event.evidence(key, review.criteria), review.criteria)
    ),
  }
}

pub fn Card.tally(self, outcome: Outcome) -> Tally {
  claim result.cities == cities_graded(@grades, outcome)
  claim result.people == people_graded(@grades, outcome)

  Tally {
    cities: @grades.count(grade => grade.outcome == outcome),
    people: @grades.sum(grade => if grade.outcome == outcome {
      Int(grade.city.population)
    } else {
      0
    }),
  }
}

pub spec fn cities_graded(grades: [Grade], outcome: Outcome) -> Int {
  grades.filter(grade => grade.outcome == outcome).size
}

pub spec fn people_graded(grades: [Grade], outcome: Outcome) -> Int {
  grades.filter(grade => grade.outcome == outcome).sum(grade => grade.city.population)
}

pub proof fn everyone_is_counted_once(card: Card) {
  claim card.tally(:timely).people
      + card.tally(:late).people
      + card.tally(:missed).people
      + card.tally(:unnecessary).people
      + card.tally(:quiet).people
      + card.tally(:unverified).people
    == card.grades.sum(grade => Int(grade.city.population))
}
