// How values and tables look in the reports.
import time
import unicode
import ./criteria { Level, Percent }

pub fn level(value: Level?) -> Text {
  known = value else return "-"
  known.text().without_trailing_zeros()
}

pub fn percent(share: Percent?) -> Text {
  known = share else return "-"
  "{known.text()}%"
}

// This doesn't round, since a lead that was just too short mustn't look long enough.
pub fn seconds(duration: Duration?) -> Text {
  known = duration else return "-"
  "{ExactSeconds.units(known.micros()).text().without_trailing_zeros()} s"
}

type ExactSeconds = Decimal(6)

pub fn utc(moment: Moment?) -> Text {
  known = moment else return "-"
  "{time.Timestamp.of(known)}"
}

// Names come from the input, so every line goes through format_table, which disarms control
// characters.
pub fn line(text: Str) -> Text { unicode.format_table([[text]], []) }

pub fn columns(headings: [(Str, unicode.Align)], take rows: List<List<Text>>) -> Text {
  rows.insert(0, headings.map(((title, _)) => "{title}"))
  unicode.format_table(rows, headings.map(((_, align)) => align))
}
