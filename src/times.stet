// What a clock shows, what time it really is, and the offset between the two.
import time

part proofs/times

pub const hour = 3_600
pub const day = 86_400

// A true time, in seconds since 1970 in universal time. It lies in the years 0 to 9999.
pub type Instant = Int where -62_167_219_200 <= it <= 253_402_300_799

// How many seconds a clock is ahead of universal time. A file's name only has room for minutes.
pub type Offset = Int where -day < it < day and it % 60 == 0

// What a machine's clock showed, in seconds since it showed 1970. It keeps a day clear of the ends
// of Instant's range, so that any offset can be taken from it.
pub data Reading { seconds: ReadingSeconds }
type ReadingSeconds = Int where -62_167_219_200 + day <= it <= 253_402_300_799 - day

pub fn Reading.of(seconds: Int) -> Reading? { Reading { seconds: try ReadingSeconds.of(seconds) } }

// Returns the true time, if the clock was this far ahead.
pub fn Reading.at_offset(self, offset: Offset) -> Instant { @seconds - offset }

// How the parts of a file's path are spelled.
pub spec fn spelled_day(seconds: Int) -> [u8] {
  time.date_text(time.date_of_epoch_day(seconds.floor_div(day)))
}

pub spec fn spelled_hour(seconds: Int) -> [u8] { zero_padded(seconds.floor_mod(day) / hour, 2) }

pub spec fn spelled_time(seconds: Int) -> [u8] {
  past = seconds.floor_mod(hour)
  spelled_hour(seconds) + zero_padded(past / 60, 2) + zero_padded(past % 60, 2)
}

pub spec fn spelled_instant(instant: Int) -> [u8] {
  spelled_day(instant).replace("-", "") + "T" + spelled_time(instant) + "Z"
}

pub spec fn spelled_offset(offset: Int) -> [u8] {
  sign = if offset < 0 { "-" } else { "+" }
  minutes = offset.abs() / 60
  sign.bytes + zero_padded(minutes / 60, 2) + zero_padded(minutes % 60, 2)
}

// Returns the first second of a day that's written as 2026-10-25.
pub fn parse_day(text: Str) -> Instant? {
  claim every seconds: Instant {
    if text == spelled_day(seconds) { result == seconds - seconds.floor_mod(day) }
  } by {
    day_reads_back(seconds)
  }

  (try time.Date.parse(text)).day_number() * day
}

// Reads a time of day that's written as 021530, and returns its seconds since midnight.
pub fn parse_time_of_day(text: Str) -> Int? {
  claim every seconds: Instant {
    if text == spelled_time(seconds) { result == seconds.floor_mod(day) }
  } by {
    time_reads_back(seconds)
  }

  if text.size != 6 { return none }
  digits = try text.parse_digits(10)
  parsed = try time.TimeOfDay.of(digits / 10_000, digits / 100 % 100, digits % 100)
  parsed.ms_since_midnight() / 1_000
}

// Reads 2026-10-25T01:00:00Z, or the same without its dashes and colons.
pub fn parse_instant(text: Str) -> Instant? {
  claim every instant: Instant {
    if text == spelled_instant(instant) { result == instant }
  } by {
    instant_reads_back(instant)
  }

  (date, some(rest)) = text.cut('T') else return none
  digits = try date.replace("-", "").parse_digits(10)
  midnight =
    (try time.Date.of(digits / 10_000, digits / 100 % 100, digits % 100)).day_number() * day
  seconds = try parse_time_of_day((try rest.strip_suffix("Z")).replace(":", ""))
  instant = try Instant.of(midnight + seconds)
  if text == instant_text(instant) or text == compact_instant(instant) { instant } else { none }
}

// Reads what a clock shows, which is written in the same way but has no Z.
pub fn parse_reading(text: Str) -> Reading? { Reading.of(try parse_instant("{text}Z")) }

// Reads +02:00, or the same without its colon.
pub fn parse_offset(text: Str) -> Offset? {
  claim every offset: Offset {
    if text == spelled_offset(offset) { result == offset }
  } by {
    offset_reads_back(offset)
  }

  digits = try (text.strip_prefix("+") else text.strip_prefix("-"))
  size = try parse_time_of_day("{digits.replace(":", "")}00")
  offset = try Offset.of(if text.starts_with("-") { -size } else { size })
  if text == offset_text(offset) or text == compact_offset(offset) { offset } else { none }
}

// The next three write the parts of a reading as well as those of a true time.
pub fn day_text(seconds: Instant) -> Text {
  claim result == spelled_day(seconds)

  "{time.Date.from_day_number(seconds.floor_div(day))}"
}

pub fn hour_text(seconds: Instant) -> Text { (seconds.floor_mod(day) / hour).zero_pad(2) }

pub fn time_of_day_text(seconds: Instant, separator: Str = "") -> Text {
  claim if separator.is_empty() { result == spelled_time(seconds) }

  past = seconds.floor_mod(hour)
  "{hour_text(seconds)}{separator}{(past / 60).zero_pad(2)}{separator}{(past % 60).zero_pad(2)}"
}

pub fn instant_text(instant: Instant) -> Text {
  "{day_text(instant)}T{time_of_day_text(instant, ":")}Z"
}

pub fn offset_text(offset: Offset) -> Text {
  sign = if offset < 0 { "-" } else { "+" }
  minutes = offset.abs() / 60
  "{sign}{(minutes / 60).zero_pad(2)}:{(minutes % 60).zero_pad(2)}"
}

// The compact forms go in file names, where a colon would trouble other systems.
pub fn compact_instant(instant: Instant) -> Text {
  claim result == spelled_instant(instant)

  "{day_text(instant).replace("-", "")}T{time_of_day_text(instant)}Z"
}

pub fn compact_offset(offset: Offset) -> Text {
  claim result == spelled_offset(offset)

  offset_text(offset).replace(":", "")
}
