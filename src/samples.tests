// What the tests of several modules share.
import ./changes { Table }
import ./history
import ./names { Log, LogFile }
import ./operator { Told }
import ./times { Instant, Reading }

pub const dutch_text = """
  from 2026-01-01 +01:00
  2026-03-29T01:00:00Z +02:00
  2026-10-25T01:00:00Z +01:00
  2027-03-28T01:00:00Z +02:00
  until 2027-09-30
  """

pub fn dutch() -> Table { changes.parse(dutch_text) }

// Reads machine m's history from its lines, which leave out its name.
pub fn told_by(lines: [Str]) -> Told {
  histories = history.parse(lines.map(line => "m {line}").join("\n"), dutch())
  operator.combine(Map(), histories)["m"]
}

// Reads a true time such as "2026-10-25 01:30".
pub fn utc(text: Str) -> Instant {
  times.parse_instant("{text.replace(" ", "T")}:00Z") else panic("a test has a mistyped time")
}

// Reads what a clock shows, in the same form.
pub fn shown(text: Str) -> Reading {
  Reading.of(utc(text)) else panic("a test has a mistyped time")
}

// Makes a machine's unmoved files, with the counters 1, 2, 3 and so on, from its clock's readings.
pub fn files_showing(readings: [Reading]) -> List<LogFile> {
  List.filled_by(readings.size, i => {
    log = Log {
      machine: "m",
      counter: i + 1,
      counter_width: 4,
      reading: readings[i],
      extension: "",
    }

    LogFile { log, place: :local }
  })
}

// The same, from times of one day, such as "01:50 02:10".
pub fn files_on(date: Str, readings: Str) -> List<LogFile> {
  files_showing(readings.words().map(time => shown("{date} {time}")))
}

// Makes the files of a machine whose counter rises by 20 from one to the next. They have these
// readings in the night of the autumn change. On either side, they're `hours` apart and an hour
// more than that, by turns.
pub fn uneven_files(readings: Str, hours: Int) -> List<LogFile> {
  var all = readings.words().map(time => shown("{autumn} {time}"))
  for i in 0..32 {
    step = (hours + i % 2) * times.hour
    all.insert(0, Reading { seconds: all[0].seconds - step })
    all.push(Reading { seconds: all[all.size - 1].seconds + step })
  }

  var files = files_showing(all)
  for edit file in files { file.log.counter *= 20 }
  files
}

pub const spring = "2026-03-29"
pub const autumn = "2026-10-25"

// Makes the files of a machine that writes one every so many minutes, `count` times from the true
// time `first`. Its clock is on the `fixed` offset, or else is kept right.
pub fn steady_files(first: Str, minutes: Int, count: Size, fixed: Int? = none) -> List<LogFile> {
  table = dutch()
  start = utc(first)
  files_showing(List.filled_by(count, i => {
    time = start + i * minutes * 60
    Reading { seconds: time + (fixed else table.offset_at(time)) }
  }))
}
