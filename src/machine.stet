// Decides where each of one machine's files belongs. The files are in the order of their counters,
// or with a history, of their series and then their counters.
import ./changes { Table }
import ./clocks { Clock, Finding }
import ./crossings
import ./history { History }
import ./names { Log, LogFile, Place }
import ./operator { Told }
import ./pace
import ./timeline { Gap }
import ./times { Instant, Offset, Reading }
import ./trouble { Trouble }

// One stretch of a machine's history, and how many files are in it.
pub data Tally { clock: Clock, files: Size }

// How a machine's files were read, as the report tells it.
pub type Timing = one_clock(Finding) | by_history(List<Tally>)

pub data Placed { timing: Timing, places: List<Place> }

// Whether the files are in the order of their counters, within any series that the operator gives.
pub spec fn are_in_counter_order(files: [LogFile], told: read Told?) -> Bool {
  if told is some(said) { return said.history.orders(files) }
  every i in 0..files.size {
    every j in i..files.size { files[i].log.counter <= files[j].log.counter }
  }
}

// A file that has been refiled stays as it is.
pub spec fn is_left_if_refiled(file: LogFile, place: Place) -> Bool {
  if file.place is :refiled(_) { place == file.place }
}

// If both files are refiled, the first is no later than the second.
pub spec fn is_in_order(first: Log, first_place: Place, second: Log, second_place: Place) -> Bool {
  if first_place is :refiled(first_offset) and second_place is :refiled(second_offset) {
    first.reading.seconds - first_offset <= second.reading.seconds - second_offset
  }
}

// Whether a machine with this clock could have written the file at this time. A file that has been
// refiled is believed.
spec fn could_write(clock: Clock, table: Table, file: LogFile, time: Instant) -> Bool {
  ahead = file.log.reading.seconds - time
  if file.place is :refiled(offset) { return ahead == offset }
  match clock {
    :changing => ahead == table.offset_at(time)
    :fixed(offsets) => any offset in offsets { ahead == offset }
  }
}

spec fn keeps_pace(files: [LogFile], table: Table, times: [Instant]) -> Bool {
  every change in table.changes {
    if crossings.of(files, change) returns crossing { crossing.is_kept_by(files, times) }
  }
}

// Neighbors that are yet to be refiled are on the same offset.
spec fn keeps_offset(files: [LogFile], times: [Instant]) -> Bool {
  every i in 1..min(files.size, times.size) {
    files[i - 1].place is :refiled(_)
      or files[i].place is :refiled(_)
      or files[i].log.reading.seconds - times[i] == files[i - 1].log.reading.seconds - times[i - 1]
  }
}

// Whether these could be the true times of a machine's files, if it has this clock.
spec fn could_be_true(times: [Instant], files: [LogFile], clock: Clock, table: Table) -> Bool {
  pace.are_in_step(files, times)
    and (every i in 0..files.size { could_write(clock, table, files[i], times[i]) })
    and if clock is :changing {
      keeps_pace(files, table, times)
    } else {
      keeps_offset(files, times)
    }
}

// The history that the files are read by. It's the operator's, or else it has just the clock that
// the files show, and is none if they contradict each other.
pub spec fn history_of(files: [LogFile], table: Table, told: read Told?) -> History? {
  if told is some(said) { return said.history }
  if clocks.find(files, table) returns found { History.of_clock(found.clock) } else { none }
}

// Whether the timing gives the history's one clock, or for a history file, counts each stretch.
pub spec fn Timing.describes(self, files: [LogFile], history: History, told: read Told?) -> Bool {
  is_from_file = told is some(said) and said.source is :history_file
  match self {
    :one_clock(finding) => not is_from_file and history.is_just(finding.clock)
    :by_history(tallies) => is_from_file and is_tallied(tallies, files, history)
  }
}

spec fn is_tallied(tallies: [Tally], files: [LogFile], history: History) -> Bool {
  tallies.size == history.stretches.size and every i, counted in tallies {
    counted.clock == history.stretches[i].clock
      and counted.files == files.count(file => history.stretch_of(file.log) == i)
  }
}

// The file is refiled at its true time, or set aside with that among its times.
pub spec fn admits(log: Log, place: Place, true_time: Instant) -> Bool {
  match place {
    :local => false
    :refiled(offset) => log.reading.seconds - offset == true_time
    :aside(possible) => possible.size >= 2 and possible.has(true_time)
  }
}

// The place gives the log only times at which this clock shows its reading. Here a file that has
// been refiled isn't just believed.
spec fn fits_clock(clock: Clock, table: Table, log: Log, place: Place) -> Bool {
  file = LogFile { log, place: :local }
  match place {
    :local => false
    :refiled(offset) => could_write(clock, table, file, log.reading.at_offset(offset))
    :aside(possible) => possible.size >= 2
      and every time in possible { could_write(clock, table, file, time) }
  }
}

// The same, by the clock of the log's stretch.
pub spec fn fits_history(history: History, table: Table, log: Log, place: Place) -> Bool {
  fits_clock(history.clock_of(log), table, log, place)
}

// The table covers the files, and those that have been refiled fit their stretches' clocks.
pub spec fn can_follow(files: [LogFile], history: History, table: Table) -> Bool {
  every file in files {
    table.covers(file.log.reading)
      and if file.place is :refiled(_) { fits_history(history, table, file.log, file.place) }
  }
}

// Whether the files from `start` up to `end` are one stretch's, and all of them.
spec fn is_stretch(files: [LogFile], history: History, start: Int, end: Int) -> Bool {
  0 <= start < end <= files.size and every i in 0..files.size {
    (history.stretch_of(files[i].log) == history.stretch_of(files[start].log)) == (start <= i < end)
  }
}

// Whether these could be the true times of a machine's files, if it has this history.
pub spec fn could_be_history(
  times: [Instant],
  files: [LogFile],
  history: History,
  table: Table,
) -> Bool {
  times.size == files.size
    and (every i in 1..times.size { times[i - 1] <= times[i] })
    and every start in 0..files.size {
      every end in start + 1..=files.size {
        if is_stretch(files, history, start, end) {
          could_be_true(
            times[start..end],
            files[start..end],
            history.clock_of(files[start].log),
            table,
          )
        }
      }
    }
}

// So what's claimed of any history holds of a machine that has just one clock.
pub proof fn one_clock_is_a_history(
  times: [Instant],
  files: [LogFile],
  history: History,
  clock: Clock,
  table: Table,
) {
  require not files.is_empty(), history.is_just(clock)

  claim could_be_history(times, files, history, table) == could_be_true(times, files, clock, table)
  claim every log: Log {
    history.clock_of(log) == clock and history.series_of(log) == 0
  }

  prove is_stretch(files, history, 0, files.size)
}

// Reads the files by what the operator has told of their machine, or else by the clock that they
// show.
pub fn place_files(files: [LogFile], table: Table, told: read Told? = none) -> Placed {
  require not files.is_empty()
  proved require are_in_counter_order(files, told)

  claim if succeeds {
    result.places.size == files.size
      and every i in 0..files.size { is_left_if_refiled(files[i], result.places[i]) }
  }

  claim if succeeds {
    every i in 0..files.size {
      every j in i..files.size {
        is_in_order(files[i].log, result.places[i], files[j].log, result.places[j])
      }
    }
  }

  // Every file fits the clock that's reported for it, even one that an earlier run refiled.
  claim if succeeds {
    history_of(files, table, told) is some(history)
      and result.timing.describes(files, history, told)
      and can_follow(files, history, table)
      and every i in 0..files.size { fits_history(history, table, files[i].log, result.places[i]) }
  }

  // Whatever the true times are, each file is refiled at its own, or else set aside with it.
  claim if history_of(files, table, told) is some(history) and can_follow(files, history, table) {
    every truth: List<Instant> {
      if could_be_history(truth, files, history, table) {
        succeeds and every i in 0..files.size { admits(files[i].log, result.places[i], truth[i]) }
      }
    }
  }

  check_covered(files, table)
  if told is some(said) {
    return Placed { places: follow(files, table, said.history), timing: timing_of(said, files) }
  }

  finding = clocks.find(files, table)
  Placed {
    places: follow(files, table, History.of_clock(finding.clock)),
    timing: :one_clock(finding),
  }
}

// Reads each file by the clock of its stretch.
fn follow(files: [LogFile], table: Table, history: History) -> List<Place> {
  require not files.is_empty()
  proved require history.orders(files)

  check_refiled(files, history, table)
  possible = files.map(file => possible_times(file, history.clock_of(file.log), table))
  places(files, possible, history_gaps(files, possible, history, table))
}

fn timing_of(told: Told, files: [LogFile]) -> Timing {
  match told.source {
    :clock_option => :one_clock(Finding { clock: told.history.first_clock(), basis: :operator })
    :history_file => :by_history(tally(files, told.history))
  }
}

fn tally(files: [LogFile], history: History) -> List<Tally> {
  claim is_tallied(result, files, history)

  var tallies = history.stretches.map(stretch => Tally { clock: stretch.clock, files: 0 })
  for file in files { tallies[history.stretch_of(file.log)].files += 1 }
  tallies
}

fn check_covered(files: [LogFile], table: Table) {
  if files.first_where(file => not table.covers(file.log.reading)) is some(file) {
    fail Trouble.not_covered(file)
  }
}

fn check_refiled(files: [LogFile], history: History, table: Table) {
  if files.first_where(file => history.clock_of(file.log).is_misfit(file, table)) is some(file) {
    fail Trouble.refiled_otherwise(file)
  }
}

// From one stretch to the next, all that's known is that time doesn't run backward.
fn history_gaps(
  files: [LogFile],
  possible: [List<Instant>],
  history: History,
  table: Table,
) -> List<Gap> {
  proved require history.orders(files)

  claim if not files.is_empty() { result.size == files.size - 1 }
  claim every truth: List<Instant> {
    if not files.is_empty() and could_be_history(truth, files, history, table) {
      timeline.keeps_to(truth, result) and every i, file in files {
        could_write(history.clock_of(file.log), table, file, truth[i])
      }
    }
  }

  var gaps = List<Gap>(), start: Size = 0
  while start < files.size {
    invariant start <= files.size and gaps.size == min(start, max(files.size - 1, 0))
    invariant every i in 0..start {
      every j in start..files.size {
        history.stretch_of(files[i].log) < history.stretch_of(files[j].log)
      }
    }

    invariant every truth: List<Instant> {
      if could_be_history(truth, files, history, table) {
        (every i in 0..gaps.size { timeline.is_within(gaps[i], truth[i + 1] - truth[i]) })
          and every i in 0..start {
            could_write(history.clock_of(files[i].log), table, files[i], truth[i])
          }
      }
    }

    stretch = history.stretch_of(files[start].log)
    count = files[start..].find_where(file => history.stretch_of(file.log) != stretch)
    end = start + (count else files.size - start)
    prove is_stretch(files, history, start, end)
    clock = history.stretches[stretch].clock
    gaps.append(clock_gaps(files[start..end], possible[start..end], clock, table))
    if end < files.size { gaps.push(Gap {}) }
    start = end
  }

  gaps
}

fn clock_gaps(
  files: [LogFile],
  possible: [List<Instant>],
  clock: Clock,
  table: Table,
) -> List<Gap> {
  claim result.size == files.size - 1
  claim every truth: List<Instant> {
    if could_be_true(truth, files, clock, table) { timeline.keeps_to(truth, result) }
  }

  match clock {
    :changing => changing_gaps(files, possible, table)
    :fixed(_) => fixed_gaps(files)
  }
}

fn changing_gaps(files: [LogFile], possible: [List<Instant>], table: Table) -> List<Gap> {
  claim every truth: List<Instant> {
    if pace.are_in_step(files, truth) and keeps_pace(files, table, truth) {
      timeline.keeps_to(truth, result)
    }
  }

  var gaps = pace.gaps(files, none)
  for change in table.changes {
    crossings.of(files, change).tighten(files, possible, edit gaps)
  }

  gaps
}

// A fixed clock shows just how much time has passed, even if its offset is in doubt. Otherwise a
// step back in its readings could be explained by giving two files different offsets.
fn fixed_gaps(files: [LogFile]) -> List<Gap> {
  claim every truth: List<Instant> {
    if pace.are_in_step(files, truth) and keeps_offset(files, truth) {
      timeline.keeps_to(truth, result)
    }
  }

  gaps = pace.gaps(files, none)
  List.filled_by(gaps.size, i => {
    if files[i].place is :refiled(_) or files[i + 1].place is :refiled(_) { return gaps[i] }
    gaps[i].only(files[i + 1].log.reading.seconds - files[i].log.reading.seconds)
  })
}

// A file that has been refiled keeps its time. One that was set aside gets another chance, since
// files that have arrived since may settle it.
fn possible_times(file: LogFile, clock: Clock, table: Table) -> List<Instant> {
  claim every time: Instant { result.has(time) == could_write(clock, table, file, time) }

  if file.refiled_time() is some(time) { [time] } else { clock.times_of(file.log.reading, table) }
}

fn places(files: [LogFile], possible: [List<Instant>], gaps: [Gap]) -> List<Place> {
  require possible.size == files.size, gaps.size == files.size - 1

  // If the true times are among the possible ones and keep to the gaps, then each file is refiled
  // at its true time, or else set aside with it and another.
  claim every truth: List<Instant> {
    if timeline.is_timeline(truth, possible, gaps) {
      succeeds and every i in 0..files.size { admits(files[i].log, result[i], truth[i]) }
    }
  }

  // It gives a file no time but its possible ones.
  claim if succeeds {
    result.size == files.size and every i in 0..files.size {
      match result[i] {
        :local => false
        :refiled(offset) => possible[i].has(files[i].log.reading.at_offset(offset))
        :aside(aside) => aside.size >= 2 and every time in aside { possible[i].has(time) }
      }
    }
  }

  left = timeline.narrow(possible, gaps) catch dead_end {
    if possible[dead_end.at].is_empty() { fail Trouble.skipped_hour(files[dead_end.at]) }
    fail Trouble.out_of_order(files[dead_end.at - 1], files[dead_end.at])
  }

  List.filled_by(files.size, i => place_for(files[i].log.reading, left[i]))
}

fn place_for(reading: Reading, left: [Instant]) -> Place {
  if left is [time] { :refiled(Offset(reading.seconds - time)) } else { :aside(copy left) }
}
