// Decides where each of one machine's files belongs. The files are in the order of their counters.
import ./changes { Table }
import ./clocks { Clock, Finding }
import ./crossings
import ./names { LogFile, Place }
import ./pace
import ./timeline
import ./times { Instant, Offset, Reading }
import ./trouble { Trouble }

pub data Settled { finding: Finding, places: List<Place> }

// `told` is the clock that the operator says the machine has.
pub fn settle(files: [LogFile], table: Table, told: Clock? = none) -> Settled {
  require not files.is_empty()

  if files.first_where(file => not table.covers(file.log.reading)) is some(file) {
    fail Trouble.not_covered(file)
  }

  finding = if told is some(clock) {
    clocks.as_told(clock, files, table)
  } else {
    clocks.find(files, table)
  }

  Settled { places: places(files, finding.clock, table), finding }
}

// Returns a place for each file.
fn places(files: [LogFile], clock: Clock, table: Table) -> List<Place> {
  require not files.is_empty()

  possible = files.map(file => possible_times(file, clock, table))
  var gaps = pace.gaps(files, none)
  if clock is :changing {
    for change in table.changes {
      crossings.of(files, change).tighten(files, possible, edit gaps)
    }
  }

  left = timeline.narrow(possible, gaps) catch dead_end {
    if possible[dead_end.at].is_empty() { fail Trouble.skipped_hour(files[dead_end.at]) }
    fail Trouble.out_of_order(files[dead_end.at - 1], files[dead_end.at])
  }

  List.filled_by(files.size, i => place_for(files[i].log.reading, left[i]))
}

// A file that has been refiled keeps its time. One that was set aside gets another chance, since
// files that have arrived since may settle it.
fn possible_times(file: LogFile, clock: Clock, table: Table) -> List<Instant> {
  if file.refiled_time() is some(time) { [time] } else { clock.times_of(file.log.reading, table) }
}

fn place_for(reading: Reading, left: [Instant]) -> Place {
  if left is [time] { :refiled(Offset(reading.seconds - time)) } else { :aside(copy left) }
}
