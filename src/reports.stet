// Writes the library's results as text for people. Each command has a part, and this file has what
// several of them share.
part reports/report, reports/explain, reports/what_if, reports/verdict

import ./assessment { Assessment, CityRow, ThresholdRow, VerdictTotals }
import ./card { Card, Grade }
import ./comparison { Comparison }
import ./criteria { Intensity }
import ./delays { Cause }
import ./grading { Evidence, Notice, Outcome }
import ./judgment { Judgment, Score }
import ./layout { columns, level, line, percent, seconds, utc }
import ./records { City, CityKey }
import ./review { Entry, Event, Review }
import ./tally { Tally }
import ./trial { Change, Trial }

table cause_label(cause: Cause?) -> Str {
  :no_forecast                      => "no forecast"
  :underestimated                   => "underestimated"
  :slow_detection                   => "slow detection"
  :slow_delivery                    => "slow delivery"
  :not_delivered                    => "not delivered"
  :slow_detection_and_not_delivered => "slow detection and not delivered"
  none                              => "-"
}

const unmatched_heading = "Revisions that match no earthquake"

fn earthquake_heading(event: Event) -> Text {
  line("Earthquake {event.earthquake.id}, {utc(event.earthquake.source.origin)}")
}

fn revision_label(alert: Str, number: Int) -> Text { "{alert}/{number}" }

const estimate_mark = "(estimated)"

fn marked(text: Str, is_estimate: Bool) -> Text {
  if is_estimate { "{text} {estimate_mark}" } else { text }
}

fn tally_table(title: Str, take rows: List<List<Text>>) -> Text {
  columns([(title, :left), ("Cities", :right), ("People", :right)], rows)
}

fn tally_row(title: Str, tally: Tally) -> List<Text> {
  [title, tally.cities.with_commas(), tally.people.with_commas()]
}

fn revision_doubt(entry: Entry) -> Text {
  label = revision_label(entry.id.alert, entry.id.number)
  if entry.candidates.is_empty() {
    line("Check {label}: its own estimate fits no earthquake, so it follows its alert.")
  } else {
    line("Check {label}: its estimate fits {entry.candidates.join(" and ")}.")
  }
}

fn city_doubt(city: City) -> Text {
  line("Check {city.name}: a station that shook strongly has no onset.")
}
