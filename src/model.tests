// A slow, plain model of what becomes of a machine that has too few files to show a pace. It's
// written from README.md and NOTES.md, and shares no code with what it checks.
import ./clocks { Clock }
import ./names { LogFile, Place }
import ./zones { Zone }

// Returns a place for each file, or none if the machine is to be left alone. The files are in the
// order of their counters.
pub fn places(files: [LogFile], zone: Zone, told: Clock?) -> List<Place>? {
  fitting = timelines(files, zone, try (told else clock_of(files, zone)))
  if fitting.is_empty() { return none }

  List.filled_by(files.size, i => {
    times = Set.of(fitting.map(timeline => timeline[i])).keys().sorted()
    if times is [time] { :refiled(reading(files[i]) - time) } else { :aside(times.map(t => t)) }
  })
}

fn reading(file: LogFile) -> Int { file.log.reading.seconds }

fn earlier_offset(file: LogFile) -> Int? {
  if file.place is :refiled(offset) { offset } else { none }
}

// Returns the offsets on which a clock that's kept right can show this reading.
fn right_offsets(zone: Zone, shown: Int) -> List<Int> {
  zone.offsets.filter(offset => zone.offset_at(shown - offset) == offset)
}

fn clock_of(files: [LogFile], zone: Zone) -> Clock? {
  shows_skipped = files.any(file => right_offsets(zone, reading(file)).is_empty())
  steps_back = range(1, files.size).any(i => reading(files[i]) < reading(files[i - 1]))
  fits_changing = files.all(file => {
    earlier_offset(file) is not some(offset) or right_offsets(zone, reading(file)).has(offset)
  })

  if fits_changing and not shows_skipped { return :changing }
  if steps_back { return none }

  earlier = Set.of(files.filter_map(earlier_offset)).keys()
  if earlier.size > 1 { return none }
  if earlier is [offset] { return :fixed([offset]) }
  if right_offsets(zone, reading(files[0])) is [offset] { return :fixed([offset]) }
  :fixed([zone.offsets[0], zone.offsets[1]])
}

fn range(from: Int, to: Int) -> List<Int> { List.filled_by(to - from, i => from + i) }

// Lists every way to give the files true times.
fn timelines(files: [LogFile], zone: Zone, clock: Clock) -> List<List<Int>> {
  match clock {
    :changing => in_order(files, shown => right_offsets(zone, shown))
    :fixed(offsets) => offsets.flat_map(offset => in_order(files, _ => [offset]))
  }
}

fn in_order(files: [LogFile], offsets_for: fn(Int) -> List<Int>) -> List<List<Int>> {
  var found: List<List<Int>> = [[]]
  for i, file in files {
    offsets: List<Int> = if earlier_offset(file) is some(offset) {
      [offset]
    } else {
      offsets_for(reading(file))
    }

    var longer = List<List<Int>>()
    for timeline in found {
      for offset in offsets {
        time = reading(file) - offset
        is_together = i > 0 and files[i - 1].log.counter == file.log.counter
        fits = i == 0 or if is_together { timeline[i - 1] == time } else { timeline[i - 1] <= time }
        if fits { longer.push(timeline + [time]) }
      }
    }

    found = longer
  }

  found
}
