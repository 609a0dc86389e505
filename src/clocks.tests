import ./samples {
  autumn, dutch, files_on, files_showing, shown, spring, steady_files, uneven_files, utc,
}

fn found(files: [LogFile]) -> Finding { find(files, dutch()) }

fn trouble(files: [LogFile]) -> Trouble? {
  _ = found(files) catch Trouble(e) { return e }
  none
}

fn files_at(readings: [Str]) -> List<LogFile> { files_showing(readings.map(text => shown(text))) }

const spring_change = utc("2026-03-29 01:00")
const autumn_change = utc("2026-10-25 01:00")

test "a clock that runs backward in autumn was changed" {
  expect found(files_on(autumn, "02:40 02:05"))
    == Finding { clock: :changing, basis: :made(autumn_change) }
}

test "a clock that shows the skipped hour is fixed, on the offset of its first file" {
  expect found(files_on(spring, "01:59 02:00"))
    == Finding { clock: :fixed([3_600]), basis: :missed(spring_change) }
  expect found(files_at(["2026-07-01 12:00", "2027-03-28 02:59"])).clock == :fixed([7_200])
}

test "a fixed clock whose first file is at a change could be on either offset" {
  expect found(files_on(spring, "02:30 12:00")).clock == :fixed([7_200, 3_600])
  expect found(files_at(["2026-10-25 02:30", "2027-03-28 02:30"])).clock == :fixed([7_200, 3_600])
}

test "a machine that shows nothing is taken to change its clock" {
  files = files_on(each(spring, autumn), each("12:00", "01:59 03:00"))
  expect found(files) == Finding { clock: :changing, basis: :assumed }
}

test "a machine that made a change and missed another is left to a person" {
  expect trouble(files_at(["2026-03-29 02:30", "2026-10-25 02:40", "2026-10-25 02:05"]))
    == :erratic(autumn_change, spring_change)
}

test "a fixed clock is remembered after the files that showed it are gone" {
  var files = files_at(["2026-12-01 12:00", "2026-12-02 12:00"])
  files[0].place = :refiled(7_200)
  expect found(files) == Finding { clock: :fixed([7_200]), basis: :earlier_run }
}

test "a steady machine that goes through the repeated hour only once is left to a person" {
  files = steady_files("2026-10-24 12:10", each(5, 25, 60), 300, fixed: 7_200)
  expect trouble(files) == :missed_or_stopped(autumn_change)
}

test "a clock that missed autumn is fixed if it missed a spring change too, before or after" {
  expect found(steady_files("2026-03-28 12:10", 60, 5_100, fixed: 3_600))
    == Finding { clock: :fixed([3_600]), basis: :missed(spring_change) }
  expect found(steady_files("2026-10-24 12:10", 60, 3_800, fixed: 7_200))
    == Finding { clock: :fixed([7_200]), basis: :missed(autumn_change) }
}

test "a clock that missed autumn is fixed if a refiled file fits only a fixed clock" {
  var files = steady_files("2026-10-24 12:10", 30, 100, fixed: 7_200)
  files[0].place = :refiled(7_200)
  expect trouble(files) == :missed_or_stopped(autumn_change)
  files[99].place = :refiled(7_200)
  expect found(files) == Finding { clock: :fixed([7_200]), basis: :missed(autumn_change) }
}

test "two autumns show no more than one, and the first is named" {
  table = changes.parse("""
    from 2026-07-01 +02:00
    2026-10-25T01:00:00Z +01:00
    2027-03-28T01:00:00Z +02:00
    2027-10-31T01:00:00Z +01:00
    until 2027-12-31
    """)
  files = steady_files("2026-10-23 12:10", 30, 200, fixed: 7_200)
    + steady_files("2027-10-29 12:10", 30, 200, fixed: 7_200)
  expect find(
    files_showing(files.map(file => file.log.reading)),
    table,
  ) fails Trouble.missed_or_stopped(autumn_change)
}

test "a steady machine whose readings jump made the change" {
  minutes = each(5, 60, 120)
  expect found(steady_files("2026-03-28 12:10", minutes, 300)).basis == :made(spring_change)
  expect found(steady_files("2026-10-24 12:10", minutes, 300)).basis == :made(autumn_change)
}

test "files that have gone missing still count toward the pace" {
  var files = steady_files("2026-10-24 20:00", 10, 60)
  files.remove_range(27, 33)  // The readings now go from 02:20 to 02:30.
  expect found(files).basis == :made(autumn_change)
}

test "a job that runs by the machine's own clock isn't taken for a fixed clock" {
  files = steady_files("2026-10-19 00:30", each(120, 1_440), 100, fixed: 7_200)
  expect found(files).basis == :assumed
}

test "a job by the machine's own clock isn't taken for a fixed clock over one short step" {
  var files = steady_files("2026-10-23 12:00", 75, 60, fixed: 7_200)
  for edit file in files[20..] { file.log.reading.seconds -= 16 * 60 }
  expect found(files).basis == :assumed
}

test "a machine that rests for an hour a night, or has too few files, isn't taken for fixed" {
  var resting = steady_files("2026-10-23 12:00", 10, 432, fixed: 7_200)
  resting.retain(file => times.hour_text(file.log.reading.seconds) != "04")
  expect found(files_showing(resting.map(file => file.log.reading))).basis == :assumed
  expect found(steady_files("2026-10-24 23:10", 10, 20, fixed: 7_200)).basis == :assumed
}

test "a clock that's put forward a moment late isn't taken for a fixed one" {
  var files = steady_files("2026-03-28 20:00", 10, 60)
  files[30].log.reading = shown("2026-03-29 02:00")
  expect trouble(files) == :erratic(spring_change, spring_change)
}

test "a counter that leaps says nothing" {
  var files = steady_files("2026-10-24 20:00", 10, 60, fixed: 7_200)
  for edit file in files[27..] { file.log.counter += Int.max_value() - 60 }
  expect found(files).basis == :assumed
}

test "uneven steps of many counts aren't taken for a fixed clock's steady pace" {
  expect found(uneven_files("01:10 03:10", 1)).basis == :assumed
}

test "where the change is half an hour, it takes a file every half hour to seem to miss it" {
  table = changes.parse("from 2026-01-01 +02:00\n2026-10-25T01:00:00Z +01:30\nuntil 2026-12-31")
  expect find(
    steady_files("2026-10-24 12:10", 30, 100, fixed: 7_200),
    table,
  ) fails Trouble.missed_or_stopped(autumn_change)
  expect find(steady_files("2026-10-24 12:10", 60, 100, fixed: 7_200), table).basis == :assumed
}
