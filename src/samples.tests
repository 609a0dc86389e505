// What the tests of several modules share.
import ./changes { Table }
import ./times { Instant, Reading }

pub const dutch_text = """
  from 2026-01-01 +01:00
  2026-03-29T01:00:00Z +02:00
  2026-10-25T01:00:00Z +01:00
  2027-03-28T01:00:00Z +02:00
  until 2027-09-30
  """

pub fn dutch() -> Table { changes.parse(dutch_text) }

// Reads a true time such as "2026-10-25 01:30".
pub fn utc(text: Str) -> Instant {
  times.parse_instant("{text.replace(" ", "T")}:00Z") else panic("a test has a mistyped time")
}

// Reads what a clock shows, in the same form.
pub fn shown(text: Str) -> Reading {
  Reading.of(utc(text)) else panic("a test has a mistyped time")
}
