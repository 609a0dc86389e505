// The paths of log files. A path says where its file has got to, and always gives back what the
// machine's clock showed. So one rename both moves a file and records that it has been moved.
//
//   local    2026-10-25/02/belt7_021530_000123.log
//   refiled  2026-10-25/00/belt7_001530Z_000123_was+0200.log
//   aside    ambiguous/2026-10-25/02/belt7_021530_000123_20261025T001530Z-or-20261025T011530Z.log
import ./times { Instant, Offset, Reading }

pub const aside_folder = "ambiguous"

pub type Counter = Int where it >= 0

pub type Place =
  | local                 // as the machine filed it
  | refiled(Offset)       // in universal time, which the machine's clock was this far ahead of
  | aside(List<Instant>)  // with the times that it could have

// All that a file's path says, apart from its place.
pub data Log {
  machine: Text,
  counter: Counter,
  counter_width: Size,  // how many digits it's written with
  reading: Reading,
  extension: Text,  // with its dot, or empty
}

pub data LogFile { log: Log, place: Place }

// Returns the file's true time, if it has been refiled.
pub fn LogFile.refiled_time(self) -> Instant? {
  if @place is :refiled(offset) { @log.reading.at_offset(offset) } else { none }
}

pub fn LogFile.folder(self) -> Text { @log.folder(@place) }

pub fn LogFile.path(self) -> Text { @log.path(@place) }

pub fn Log.folder(self, place: Place) -> Text {
  match place {
    :local => hour_folder(@reading.seconds)
    :refiled(offset) => hour_folder(@reading.at_offset(offset))
    :aside(_) => "{aside_folder}/{hour_folder(@reading.seconds)}"
  }
}

pub fn Log.path(self, place: Place) -> Text {
  (time, mark) = match place {
    :local => (times.time_of_day_text(@reading.seconds), "")
    :refiled(offset) => (
      "{times.time_of_day_text(@reading.at_offset(offset))}Z",
      "_was{times.compact_offset(offset)}",
    )
    :aside(possible) => (
      times.time_of_day_text(@reading.seconds),
      "_{possible.map(instant => times.compact_instant(instant)).join("-or-")}",
    )
  }

  "{@folder(place)}/{@machine}_{time}_{@counter.zero_pad(@counter_width)}{mark}{@extension}"
}

fn hour_folder(seconds: Instant) -> Text { "{times.day_text(seconds)}/{times.hour_text(seconds)}" }

// Returns none unless `path` is spelled exactly as a log file's is. That also refuses a name whose
// hour isn't its folder's, and a file that was dragged into or out of the ambiguous folder.
pub fn parse(path: Str) -> LogFile? {
  claim if result is some(file) { file.path() == path }

  [date, _, name] = path.trim_prefix("{aside_folder}/").split('/').list() else return none
  file = try parse_name(name, try times.parse_day(date))
  if file.path() == path { file } else { none }
}

// Reads from the right, since a machine's name may have underscores and dots in it.
fn parse_name(name: Str, midnight: Instant) -> LogFile? {
  if name.starts_with(".") { return none }  // Editors and rsync keep their drafts under such names.
  (front, some(tail)) = name.cut_last('_') else return none
  ending = tail.cut('.').0
  extension = tail[ending.size..]
  place = try parse_mark(ending)

  (rest, counter_text) = if place is :local { (front, some(ending)) } else { front.cut_last('_') }
  digits = try counter_text
  counter = try Counter.of(try digits.parse_digits(10))
  (machine, some(time)) = rest.cut_last('_') else return none
  if machine.is_empty() { return none }

  named = midnight + try times.parse_time_of_day(time.trim_suffix("Z"))
  reading = try Reading.of(if place is :refiled(offset) { named + offset } else { named })
  LogFile { log: Log { machine, counter, counter_width: digits.size, reading, extension }, place }
}

// Reads what comes between a name's last underscore and its extension.
fn parse_mark(ending: Str) -> Place? {
  if ending.strip_prefix("was") is some(offset) { return :refiled(try times.parse_offset(offset)) }
  if not ending.contains("-or-") { return :local }

  var possible = List<Instant>()
  for text in ending.split_text("-or-") { possible.push(try times.parse_instant(text)) }
  :aside(possible)
}
