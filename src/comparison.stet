// Compares each revision's forecast for a city with the shaking that followed.
import ./criteria { Criteria, Level }
import ./delays { Cause }
import ./grading { Evidence, Notice, Outcome }

// The lead, outcome and cause are what the city would have had from this revision alone.
pub data Comparison {
  notice: Notice,
  error: Level?,  // This is negative if the forecast was too low.
  lead: Duration?,
  outcome: Outcome,
  cause: Cause?,
}

pub fn compare(evidence: Evidence, criteria: Criteria) -> List<Comparison> {
  claim result.map(row => row.notice) == evidence.notices
  claim every row in result {
    if evidence.shaking?.onset is some(onset) and row.notice.issued >= onset {
      row.outcome is not :timely
    }
  }

  claim every row in result {
    if evidence.shaking is none { row.outcome is :unverified }
  }

  evidence.notices.map(notice => {
    alone = Evidence { origin: evidence.origin, notices: [notice], shaking: evidence.shaking }
    Comparison {
      notice,
      error: evidence.shaking.map(shaking => notice.forecast - shaking.peak),
      lead: delays.lead(alone, criteria),
      outcome: alone.outcome(criteria),
      cause: delays.cause(alone, criteria),
    }
  })
}
