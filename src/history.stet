// What the operator has written down about machines whose clocks were set or counters restarted.
import ./changes { Table }
import ./clocks { Clock }
import ./names { Counter, Log, LogFile }
import ./times { Reading }

// What one line of a history begins.
pub data Stretch {
  clock: Clock,
  series: Size = 0,       // how many restarts came before it
  from: Counter? = none,  // none if it's the first of its series
}

// One machine's history, in the order of events.
pub type History { pub readonly restarts: List<Reading>, pub readonly stretches: List<Stretch> }
  claim are_rising(@restarts)
  claim are_consecutive(@stretches) and @stretches[@stretches.size - 1].series == @restarts.size

spec fn are_rising(restarts: [Reading]) -> Bool {
  every j in 0..restarts.size {
    every i in 0..j { restarts[i].seconds < restarts[j].seconds }
  }
}

// Each series has a first stretch, and then any others in the order of their counters.
spec fn are_consecutive(stretches: [Stretch]) -> Bool {
  stretches.size > 0
    and stretches[0].series == 0
    and stretches[0].from is none
    and (every i in 1..stretches.size {
      stretches[i].series == stretches[i - 1].series + if stretches[i].from is none { 1 } else { 0 }
    })
    and every j in 0..stretches.size {
      every i in 0..j { begins_before(stretches[i], stretches[j]) }
    }
}

spec fn begins_before(first: Stretch, second: Stretch) -> Bool {
  first.series < second.series
    or (first.series == second.series and (first.from else -1) < (second.from else -1))
}

pub table Problem | message: Str {
  no_first_line   | "expected a machine's first line, such as: belt3 +01:00"
  not_an_event    | "expected MACHINE CLOCK from COUNTER, or MACHINE restart YYYY-MM-DDTHH:MM:SS"
  early_counter   | "this counter isn't higher than an earlier one in its series"
  early_restart   | "this restart isn't later than the machine's previous one"
  repeated_time   | "a restart can't be at a time that the clocks repeat"
}

pub data BadHistory { line_number: Int, problem: Problem }

// Whether this history gives every file that clock, in one series.
pub spec fn History.is_just(self, clock: Clock) -> Bool {
  @restarts.is_empty() and @stretches.size == 1 and @stretches[0].clock == clock
}

// Returns the history of a machine that has always had this clock, and whose counter never
// restarts.
pub fn History.of_clock(take clock: Clock) -> History {
  claim result.is_just(old clock)

  History { restarts: [], stretches: [Stretch { clock }] }
}

pub fn History.first_clock(self) -> read Clock { @stretches[0].clock }

pub fn History.series_of(self, log: Log) -> Size {
  // It's that of the last restart at or before the reading, or else the first.
  claim result <= @restarts.size
  claim every i, restart in @restarts { (i < result) == (restart.seconds <= log.reading.seconds) }

  @restarts.partition_point(restart => restart.seconds <= log.reading.seconds)
}

// Returns the stretch's index.
pub fn History.stretch_of(self, log: Log) -> Size {
  // Of the stretches in the file's series, it's the last whose counter the file has reached.
  claim result < @stretches.size and @stretches[result].series == @series_of(log)
  claim every i, stretch in @stretches {
    if stretch.series == @series_of(log) { (i <= result) == ((stretch.from else 0) <= log.counter) }
  }

  series = @series_of(log)
  @stretches.partition_point(stretch => stretch.has_begun_by(series, log.counter)) - 1
}

pub fn History.clock_of(self, log: Log) -> read Clock { @stretches[@stretch_of(log)].clock }

// Whether the first file is in an earlier series, or has a lower counter in the same one.
pub spec fn History.puts_before(self, first: Log, second: Log) -> Bool {
  @series_of(first) < @series_of(second)
    or (@series_of(first) == @series_of(second) and first.counter < second.counter)
}

pub spec fn History.orders(self, files: [LogFile]) -> Bool {
  every i in 0..files.size {
    every j in i..files.size { not @puts_before(files[j].log, files[i].log) }
  }
}

fn Stretch.has_begun_by(self, series: Size, counter: Counter) -> Bool {
  @series < series or (@series == series and (@from else 0) <= counter)
}

// Takes the words that follow the machine's name on its first line.
fn begin(words: [Str]) -> History {
  [text] = words else fail Problem.no_first_line
  History.of_clock(clocks.parse(text) else fail Problem.no_first_line)
}

// Takes those on a later line.
fn History.add_event(edit self, words: [Str], table: Table) {
  match words {
    ["restart", time] => @restart(times.parse_reading(time) else fail Problem.not_an_event, table)
    [clock, "from", counter] => @set_clock(
      clocks.parse(clock) else fail Problem.not_an_event,
      counter.parse_digits(10) else fail Problem.not_an_event,
    )
    else => fail Problem.not_an_event
  }
}

fn History.restart(edit self, at: Reading, table: Table) {
  if @restarts.last() is some(last) and at.seconds <= last.seconds { fail Problem.early_restart }
  if table.times_of(at).size > 1 { fail Problem.repeated_time }

  before = @stretches[@stretches.size - 1]
  @stretches.push(Stretch { clock: before.clock, series: before.series + 1 })
  @restarts.push(at)
}

fn History.set_clock(edit self, take clock: Clock, from: Counter) {
  before = @stretches[@stretches.size - 1]
  if before.from is some(earlier) and from <= earlier { fail Problem.early_counter }
  @stretches.push(Stretch { clock, series: before.series, from })
}

// Returns each history, by machine.
pub fn parse(text: Str, table: Table) -> Map<Text, History> {
  var histories = Map<Text, History>()
  for line in changes.lines_of(text) {
    machine = line.words[0]
    {
      if edit histories.get(machine) is some(history) {
        history.add_event(line.words[1..], table)
      } else {
        histories[machine] = begin(line.words[1..])
      }
    } catch problem {
      fail BadHistory { line_number: line.number, problem }
    }
  }

  histories
}
