// The table of clock changes, which says what a clock that's kept right shows at any time.
import ./times { Instant, Offset, Reading }

pub data Change { at: Instant, before: Offset, after: Offset }

// The readings from `from` up to `to`, which a change skips or repeats.
pub data Window { from: Int, to: Int }

pub type Table {
  days: Window,  // the readings that the table has every change for
  first_offset: Offset,
  pub readonly changes: List<Change>,
}
  claim are_consecutive(@first_offset, @changes)

// The changes are in order of time, and each starts from the offset that the one before it left.
spec fn are_consecutive(first_offset: Offset, changes: [Change]) -> Bool {
  (every j in 0..changes.size {
    every i in 0..j { changes[i].at < changes[j].at }
  })
    and every i, change in changes {
      change.before == if i == 0 { first_offset } else { changes[i - 1].after }
    }
}

pub table Problem | message: Str {
  no_from         | "expected a first line such as: from 2026-01-01 +01:00"
  not_a_change    | "expected a change such as: 2026-03-29T01:00:00Z +02:00"
  no_until        | "expected a last line such as: until 2026-12-31"
  out_of_order    | "this isn't later than the line before it"
  same_offset     | "this change leaves the offset as it was"
}

pub data BadTable { line_number: Int, problem: Problem }

pub fn Change.size(self) -> Size { (Int(@after) - @before).abs() }

pub fn Change.is_forward(self) -> Bool { @after > @before }

pub fn Change.window(self) -> Window {
  Window { from: @at + min(@before, @after), to: @at + max(@before, @after) }
}

pub fn Window.has(self, reading: Reading) -> Bool { @from <= reading.seconds < @to }

pub fn Table.covers(self, reading: Reading) -> Bool { @days.has(reading) }

pub fn Table.offset_at(self, instant: Instant) -> Offset {
  // A change's offset is in force from its very second, up to the next change.
  claim if @changes.is_empty() or instant < @changes[0].at { result == @first_offset }
  claim every i, change in @changes {
    if change.at <= instant and (i + 1 == @changes.size or instant < @changes[i + 1].at) {
      result == change.after
    }
  }

  @changes.last_where(change => change.at <= instant)?.after else @first_offset
}

// Returns each time at which a clock that's kept right shows this reading, earliest first. There
// are two in the hour that's repeated, and none in the hour that's skipped.
pub fn Table.times_of(self, reading: Reading) -> List<Instant> {
  claim every time: Instant {
    result.has(time) == (time + @offset_at(time) == reading.seconds)
  }

  var offsets: List<Offset> = [@first_offset]
  for change in @changes { offsets.push_unique(change.after) }

  prove every time: Instant { offsets.has(@offset_at(time)) }
  offsets.retain(offset => @offset_at(reading.at_offset(offset)) == offset)
  offsets.map(offset => reading.at_offset(offset)).sorted()
}

// Returns the offset that's in force at a reading. If a change skips or repeats the reading, it
// returns the offsets on both sides, the greater first.
pub fn Table.offsets_at(self, reading: Reading) -> List<Offset> {
  change = @changes.last_where(each_change => each_change.window().from <= reading.seconds)
    else return [@first_offset]

  if not change.window().has(reading) { return [change.after] }
  [max(change.before, change.after), min(change.before, change.after)]
}

pub data Line { number: Int, words: List<Str> }

fn Line.bad(self, problem: Problem) -> BadTable { BadTable { line_number: @number, problem } }

// Leaves out comments and blank lines.
pub fn lines_of(text: Str) -> List<Line> {
  var lines = List<Line>()
  for index, line in text.trim_prefix("\u{feff}").lines() {
    words = line.cut('#').0.words().list()
    if not words.is_empty() { lines.push(Line { number: index + 1, words }) }
  }

  lines
}

fn parse_from(line: Line) -> (Instant, Offset)? {
  ["from", date, offset] = line.words else return none
  (try times.parse_day(date), try times.parse_offset(offset))
}

fn parse_change(line: Line, before: Offset) -> Change? {
  [at, after] = line.words else return none
  Change { at: try times.parse_instant(at), before, after: try times.parse_offset(after) }
}

fn parse_until(line: Line) -> Instant? {
  ["until", date] = line.words else return none
  times.parse_day(date)
}

pub fn parse(text: Str) -> Table {
  lines = lines_of(text)
  first = lines.first() else fail BadTable { line_number: 1, problem: :no_from }
  (first_day, first_offset) = parse_from(first) else fail first.bad(:no_from)
  last = lines[lines.size - 1]
  last_day = parse_until(last) else fail last.bad(:no_until)

  var changes = List<Change>(), reached: Int = first_day
  for line in lines[1..lines.size - 1] {
    previous = changes.last()
    change = parse_change(line, previous?.after else first_offset) else fail line.bad(:not_a_change)
    if change.after == change.before { fail line.bad(:same_offset) }
    if previous is some(earlier) and change.at <= earlier.at { fail line.bad(:out_of_order) }
    if change.window().from < reached { fail line.bad(:out_of_order) }
    reached = change.window().to
    changes.push(change)
  }

  days = Window { from: first_day, to: last_day + times.day }
  if last_day < first_day or days.to < reached { fail last.bad(:out_of_order) }
  Table { days, first_offset, changes }
}
