// A slow, plain model of what becomes of a machine that has too few files to show a pace. It's
// written from README.md and NOTES.md, and shares no code with what it checks.
import ./clocks { Clock }
import ./names { LogFile, Place }
import ./times
import ./zones { Zone }

// Returns a place for each file, or none if the machine is to be left alone. The files are in the
// order of their counters.
pub fn places(files: [LogFile], zone: Zone, told: Clock?) -> List<Place>? {
  places_in(timelines(files, zone, try (told else clock_of(files, zone))), files)
}

fn places_in(fitting: [List<Int>], files: [LogFile]) -> List<Place>? {
  if fitting.is_empty() { return none }

  List.filled_by(files.size, i => {
    left = Set.of(fitting.map(timeline => timeline[i])).keys().sorted()
    if left is [time] { :refiled(reading(files[i]) - time) } else { :aside(left.map(t => t)) }
  })
}

fn reading(file: LogFile) -> Int { file.log.reading.seconds }

fn earlier_offset(file: LogFile) -> Int? {
  if file.place is :refiled(offset) { offset } else { none }
}

// Returns the offsets on which a clock that's kept right can show this reading.
fn right_offsets(zone: Zone, shown: Int) -> List<Int> {
  zone.offsets.filter(offset => zone.offset_at(shown - offset) == offset)
}

fn clock_of(files: [LogFile], zone: Zone) -> Clock? {
  shows_skipped = files.any(file => right_offsets(zone, reading(file)).is_empty())
  steps_back = range(1, files.size).any(i => reading(files[i]) < reading(files[i - 1]))
  fits_changing = files.all(file => {
    earlier_offset(file) is not some(offset) or right_offsets(zone, reading(file)).has(offset)
  })

  if fits_changing and not shows_skipped { return :changing }
  if steps_back { return none }

  earlier = Set.of(files.filter_map(earlier_offset)).keys()
  if earlier.size > 1 { return none }
  if earlier is [offset] { return :fixed([offset]) }
  if right_offsets(zone, reading(files[0])) is [offset] { return :fixed([offset]) }
  :fixed([zone.offsets[0], zone.offsets[1]])
}

fn range(from: Int, to: Int) -> List<Int> { List.filled_by(to - from, i => from + i) }

// Lists every way to give the files true times.
fn timelines(files: [LogFile], zone: Zone, clock: Clock) -> List<List<Int>> {
  match clock {
    :changing => in_order(files, shown => right_offsets(zone, shown))
    :fixed(offsets) => offsets.flat_map(offset => in_order(files, _ => [offset]))
  }
}

fn in_order(files: [LogFile], offsets_for: fn(Int) -> List<Int>) -> List<List<Int>> {
  var found: List<List<Int>> = [[]]
  for i, file in files {
    var offsets = offsets_for(reading(file))
    if earlier_offset(file) is some(earlier) { offsets.retain(offset => offset == earlier) }

    is_together = i > 0 and files[i - 1].log.counter == file.log.counter
    found = extended(found, offsets.map(offset => reading(file) - offset), is_together)
  }

  found
}

// Lists every way to add one of these times to one of the timelines.
fn extended(found: [List<Int>], next: [Int], is_together: Bool) -> List<List<Int>> {
  var longer = List<List<Int>>()
  for timeline in found {
    for time in next {
      fits = timeline.last() is not some(last)
        or if is_together { last == time } else { last <= time }
      if fits { longer.push(timeline + [time]) }
    }
  }

  longer
}

// One line of a machine's history. A clock is its offset, or none if it changes.
pub type Event = at_first(Int?) | set(offset: Int?, from: Int) | restart(Int)

fn clock_text(offset: Int?) -> Text {
  if offset is some(fixed) { times.offset_text(fixed) } else { "changing" }
}

// Writes the history of machine m.
pub fn history_text(events: [Event]) -> Text {
  events
    .map(event => match event {
      :at_first(offset) => "m {clock_text(offset)}\n"
      :set(offset, from) => "m {clock_text(offset)} from {from}\n"
      :restart(at) => "m restart {times.instant_text(at).trim_suffix("Z")}\n"
    })
    .join("")
}

// Where a history puts a file.
pub data Spot { series: Int = 0, line: Int = 0, offset: Int? = none }

pub fn spot(file: LogFile, events: [Event]) -> Spot {
  series = events.count(event => event is :restart(at) and at <= reading(file))
  var current = Spot {}, found = Spot {}
  for line, event in events {
    current.line = line
    match event {
      :at_first(offset) | :set(offset, _) => current.offset = offset
      :restart(_) => current.series += 1
    }

    is_too_low = event is :set(_, from) and file.log.counter < from
    if current.series == series and not is_too_low { found = current }
  }

  found
}

// The same as `places`, for a machine with a history. The files are in the order of their series,
// and then of their counters.
pub fn places_by_history(files: [LogFile], zone: Zone, events: [Event]) -> List<Place>? {
  var found: List<List<Int>> = [[]]
  for i, file in files {
    here = spot(file, events)
    var offsets: List<Int> = if here.offset is some(fixed) {
      [fixed]
    } else {
      right_offsets(zone, reading(file))
    }

    if earlier_offset(file) is some(earlier) { offsets.retain(offset => offset == earlier) }

    is_together = i > 0
      and files[i - 1].log.counter == file.log.counter
      and spot(files[i - 1], events).series == here.series
    found = extended(found, offsets.map(offset => reading(file) - offset), is_together)
  }

  places_in(found, files)
}

// Returns the files as they'd be if the operator had moved each PATH=TIME's file by hand.
pub fn moved_by_hand(files: [LogFile], settings: [Text]) -> List<LogFile> {
  var moved = copy files
  for edit file in moved {
    :aside(possible) = copy file.place else continue
    for time in possible {
      if settings.has("{file.path()}={times.instant_text(time)}") {
        file.place = :refiled(reading(file) - time)
      }
    }
  }

  moved
}
