// The paths of log files. A path says where its file has got to, and always gives back what the
// machine's clock showed. So one rename both moves a file and records that it has been moved.
//
//   local    2026-10-25/02/belt7_021530_000123.log
//   refiled  2026-10-25/00/belt7_001530Z_000123_was+0200.log
//   aside    ambiguous/2026-10-25/02/belt7_021530_000123_20261025T001530Z-or-20261025T011530Z.log
import ./times { Instant, Offset, Reading }

part proofs/names

pub const aside_folder = "ambiguous"

pub type Counter = Int where it >= 0

pub type Place =
  | local                 // as the machine filed it
  | refiled(Offset)       // in universal time, which the machine's clock was this far ahead of
  | aside(List<Instant>)  // with the times that it could have

// All that a file's path says, apart from its place.
pub data Log {
  machine: Text,
  counter: Counter,
  counter_width: Size,  // how many digits it's written with
  reading: Reading,
  extension: Text,  // with its dot, or empty
}

pub data LogFile { log: Log, place: Place }

// Whether a path can hold all of this. Whatever was read from a path can be written to another.
pub spec fn Log.is_nameable(self) -> Bool {
  @machine.size > 0
    and @machine.bytes[0] != '.'
    and not @machine.bytes.has('/')
    and @counter_width == zero_padded(@counter, @counter_width).size
    and (@extension.size == 0 or @extension.bytes[0] == '.')
    and not @extension.bytes.has('_')
    and not @extension.bytes.has('/')
}

pub spec fn Place.is_nameable(self) -> Bool { self is not :aside(possible) or possible.size >= 2 }

pub spec fn LogFile.is_nameable(self) -> Bool { @log.is_nameable() and @place.is_nameable() }

// Returns the file's true time, if it has been refiled.
pub fn LogFile.refiled_time(self) -> Instant? {
  if @place is :refiled(offset) { @log.reading.at_offset(offset) } else { none }
}

pub fn LogFile.folder(self) -> Text { @log.folder(@place) }

pub fn LogFile.path(self) -> Text { @log.path(@place) }

pub fn Log.folder(self, place: Place) -> Text {
  claim result == spelled_folder(self, place)

  match place {
    :local => hour_folder(@reading.seconds)
    :refiled(offset) => hour_folder(@reading.at_offset(offset))
    :aside(_) => @aside_folder()
  }
}

// Returns the folder that the log is in while it's set aside, whatever its times.
pub fn Log.aside_folder(self) -> Text { "{aside_folder}/{hour_folder(@reading.seconds)}" }

pub fn Log.path(self, place: Place) -> Text {
  claim result == spelled_path(self, place)

  (time, mark) = match place {
    :local => (times.time_of_day_text(@reading.seconds), "")
    :refiled(offset) => (
      "{times.time_of_day_text(@reading.at_offset(offset))}Z",
      "_was{times.compact_offset(offset)}",
    )
    :aside(possible) => (
      times.time_of_day_text(@reading.seconds),
      "_{possible.map(instant => times.compact_instant(instant)).join("-or-")}",
    )
  }

  "{@folder(place)}/{@machine}_{time}_{@counter.zero_pad(@counter_width)}{mark}{@extension}"
}

fn hour_folder(seconds: Instant) -> Text { "{times.day_text(seconds)}/{times.hour_text(seconds)}" }

// Whether a log could be in this folder, or below it.
pub fn is_log_folder(path: Str) -> Bool {
  if path == aside_folder { return true }
  (date, hour) = path.trim_prefix("{aside_folder}/").cut('/')
  times.parse_day(date) is not none and times.parse_time_of_day("{hour else "00"}0000") is not none
}

// Whether this is a day's folder or one of its hours', for yesterday, today or tomorrow.
pub spec fn is_near_today(path: Str, now: Int) -> Bool {
  any seconds: Instant {
    is_folder_of(path, seconds) and is_within_a_day(seconds, now)
  }
}

spec fn is_folder_of(path: Str, seconds: Int) -> Bool {
  path == times.spelled_day(seconds) or path == spelled_hour_folder(seconds)
}

spec fn is_within_a_day(seconds: Int, now: Int) -> Bool {
  -1 <= seconds.floor_div(times.day) - now.floor_div(times.day) <= 1
}

// Whether machines may be writing in this folder. No clock is a whole day from universal time.
pub fn is_current_folder(path: Str, now: Int) -> Bool {
  claim every seconds: Instant {
    if is_folder_of(path, seconds) { result == is_within_a_day(seconds, now) }
  } by {
    folder_splits(seconds)
  }

  claim if is_near_today(path, now) { result }

  midnight = times.parse_day(path.cut('/').0) else return false
  is_log_folder(path) and (midnight / times.day - now.floor_div(times.day)).abs() <= 1
}

// Returns none unless `path` is spelled exactly as a log file's is. That also refuses a name whose
// hour isn't its folder's, and a file that was dragged into or out of the ambiguous folder.
pub fn parse(path: Str) -> LogFile? {
  claim if result is some(file) { file.path() == path }
  claim if result is some(file) { file.is_nameable() }

  claim every file: LogFile {
    if file.is_nameable() and path == spelled_path(file.log, file.place) { result == file }
  } by {
    path_splits(file)
  }

  [date, _, name] = path.trim_prefix("{aside_folder}/").split('/').list() else return none
  file = try parse_name(name, try times.parse_day(date))
  if file.path() == path { file } else { none }
}

// Wherever a file is moved, its new path reads back as the same log, in that place.
pub proof fn path_reads_back(log: Log, place: Place) {
  require log.is_nameable(), place.is_nameable()

  claim parse(log.path(place)) == LogFile { log, place }
}

// Reads from the right, since a machine's name may have underscores and dots in it.
fn parse_name(name: Str, midnight: Instant) -> LogFile? {
  claim every file: LogFile {
    if file.is_nameable()
        and name == spelled_name(file.log, file.place)
        and midnight == midnight_of(file) {
      result == file
    }
  } by {
    name_splits(file)
  }

  claim if result is some(file) and not name.bytes.has('/') { file.is_nameable() }

  if name.starts_with(".") { return none }  // Editors and rsync keep their drafts under such names.
  (front, some(tail)) = name.cut_last('_') else return none
  ending = tail.cut('.').0
  extension = tail[ending.size..]
  place = try parse_mark(ending)

  (rest, counter_text) = if place is :local { (front, some(ending)) } else { front.cut_last('_') }
  digits = try counter_text
  counter = try Counter.of(try digits.parse_digits(10))
  proof fits_its_width(digits.bytes)
  (machine, some(time)) = rest.cut_last('_') else return none
  if machine.is_empty() { return none }

  named = midnight + try times.parse_time_of_day(time.trim_suffix("Z"))
  reading = try Reading.of(if place is :refiled(offset) { named + offset } else { named })
  LogFile { log: Log { machine, counter, counter_width: digits.size, reading, extension }, place }
}

// Reads what comes between a name's last underscore and its extension.
fn parse_mark(ending: Str) -> Place? {
  claim if times.is_digits(ending) { result == Place.local }
  claim every offset: Offset {
    if ending == "was".bytes + times.spelled_offset(offset) { result == Place.refiled(offset) }
  }

  claim every possible: List<Instant> {
    if possible.size >= 2 and ending == spelled_times(possible) { result == Place.aside(possible) }
  } by {
    times_split(possible)
  }

  claim if result is some(place) { place.is_nameable() }

  if ending.strip_prefix("was") is some(offset) { return :refiled(try times.parse_offset(offset)) }
  if not ending.contains("-or-") { return :local }

  var possible = List<Instant>()
  for text in ending.split_text("-or-") { possible.push(try times.parse_instant(text)) }
  :aside(possible)
}
