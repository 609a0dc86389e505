// What the operator has written down about machines whose clocks were set or counters restarted.
import ./changes { Table }
import ./clocks { Clock }
import ./names { Counter, Log }
import ./times { Reading }

// What one line of a history begins.
pub data Stretch {
  clock: Clock,
  series: Size = 0,       // how many restarts came before it
  from: Counter? = none,  // none if it's the first of its series
}

// One machine's history, in the order of events.
pub type History { pub readonly restarts: List<Reading>, pub readonly stretches: List<Stretch> }

pub table Problem | message: Str {
  no_first_line   | "expected a machine's first line, such as: belt3 +01:00"
  not_an_event    | "expected MACHINE CLOCK from COUNTER, or MACHINE restart YYYY-MM-DDTHH:MM:SS"
  early_counter   | "this counter isn't higher than an earlier one in its series"
  early_restart   | "this restart isn't later than the machine's previous one"
  repeated_time   | "a restart can't be at a time that the clocks repeat"
}

pub data BadHistory { line_number: Int, problem: Problem }

pub fn History.series_of(self, log: Log) -> Size {
  @restarts.partition_point(restart => restart.seconds <= log.reading.seconds)
}

// Returns the stretch's index.
pub fn History.stretch_of(self, log: Log) -> Size {
  series = @series_of(log)
  @stretches.partition_point(stretch => stretch.has_begun_by(series, log.counter)) - 1
}

pub fn History.clock_of(self, log: Log) -> Clock { @stretches[@stretch_of(log)].clock }

fn Stretch.has_begun_by(self, series: Size, counter: Counter) -> Bool {
  @series < series or (@series == series and (@from else 0) <= counter)
}

// Takes the words that follow the machine's name on its first line.
fn begin(words: [Str]) -> History {
  [text] = words else fail Problem.no_first_line
  clock = clocks.parse(text) else fail Problem.no_first_line
  History { restarts: [], stretches: [Stretch { clock }] }
}

// Takes those on a later line.
fn History.add_event(edit self, words: [Str], table: Table) {
  match words {
    ["restart", time] => @restart(times.parse_reading(time) else fail Problem.not_an_event, table)
    [clock, "from", counter] => @set_clock(
      clocks.parse(clock) else fail Problem.not_an_event,
      counter.parse_digits(10) else fail Problem.not_an_event,
    )
    else => fail Problem.not_an_event
  }
}

fn History.restart(edit self, at: Reading, table: Table) {
  if @restarts.last() is some(last) and at.seconds <= last.seconds { fail Problem.early_restart }
  if table.times_of(at).size > 1 { fail Problem.repeated_time }

  before = @stretches[@stretches.size - 1]
  @stretches.push(Stretch { clock: before.clock, series: before.series + 1 })
  @restarts.push(at)
}

fn History.set_clock(edit self, take clock: Clock, from: Counter) {
  before = @stretches[@stretches.size - 1]
  if before.from is some(earlier) and from <= earlier { fail Problem.early_counter }
  @stretches.push(Stretch { clock, series: before.series, from })
}

// Returns each history, by machine.
pub fn parse(text: Str, table: Table) -> Map<Text, History> {
  var histories = Map<Text, History>()
  for line in changes.lines_of(text) {
    machine = line.words[0]
    {
      if edit histories.get(machine) is some(history) {
        history.add_event(line.words[1..], table)
      } else {
        histories[machine] = begin(line.words[1..])
      }
    } catch problem {
      fail BadHistory { line_number: line.number, problem }
    }
  }

  histories
}
