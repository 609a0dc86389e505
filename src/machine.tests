import ./samples { autumn, dutch, files_on, spring, steady_files, told_by, uneven_files }

fn minute_text(time: Instant) -> Text { times.time_of_day_text(time, ":")[..5] }

// Shows each file's true time, or the times that it's set aside with.
fn places_text(files: [LogFile], found: [Place]) -> Text {
  var shown = List<Text>()
  for i, place in found {
    shown.push(match place {
      :local => "local"
      :refiled(offset) => minute_text(files[i].log.reading.at_offset(offset))
      :aside(possible) => possible.map(time => minute_text(time)).join("|")
    })
  }

  shown.join(" ")
}

fn outcome(files: [LogFile]) -> Text { places_text(files, place_files(files, dutch()).places) }

fn trouble(files: [LogFile]) -> Trouble? {
  _ = place_files(files, dutch()) catch Trouble(e) { return e }
  none
}

test "counters untangle the hour that happens twice" {
  expect outcome(files_on(autumn, "01:50 02:10 02:40 02:05 02:45 03:10"))
    == "23:50 00:10 00:40 01:05 01:45 02:10"
}

test "files that could be in either hour are set aside with both times" {
  expect outcome(files_on(autumn, "01:50 02:10 02:40 03:10"))
    == "23:50 00:10|01:10 00:40|01:40 02:10"
}

test "the hour that's skipped leaves no hole" {
  expect outcome(files_on(spring, "01:50 03:00")) == "00:50 01:00"
}

test "a refiled file keeps its time, and settles its neighbors" {
  var files = files_on(autumn, "02:10 02:20 02:30")
  files[1].place = :refiled(3_600)
  expect outcome(files) == "00:10|01:10 01:20 01:30"
}

test "a file that was set aside is settled by one that arrives later" {
  var files = files_on(autumn, "02:40 02:05")
  files[0].place = place_files(files[..1], dutch()).places[0]
  expect files[0].place is :aside(_)
  expect outcome(files) == "00:40 01:05"
}

test "files with the same counter stay together" {
  var files = files_on(autumn, "02:40 02:05 02:05")
  files[2].log.counter = 2
  expect outcome(files) == "00:40 01:05 01:05"

  files[2].log.reading.seconds += 1
  expect trouble(files) == :out_of_order(files[1], files[2])
}

test "a machine whose files can't be put in order is refused" {
  files = files_on(autumn, each("12:00 13:00 12:59", "02:50 02:30 02:10"))
  expect trouble(files) == :out_of_order(files[1], files[2])
}

test "a machine is refused if the table doesn't cover one of its files" {
  early = files_on("1970-01-01", "00:00")
  expect trouble(early) == :not_covered(early[0])

  late =
    samples.files_showing([samples.shown("2027-09-30 23:59"), samples.shown("2027-10-01 00:00")])
  expect trouble(late) == :not_covered(late[1])
}

test "a clock that's said to change can't show the hour that's skipped" {
  files = files_on(spring, "01:30 02:30")
  expect followed(files, ["changing"]) fails Trouble.skipped_hour(_)
}

test "the first refiled file that a given clock doesn't fit is named, ahead of any disorder" {
  var files = files_on("2026-06-01", "13:00 09:00 11:00 11:01")
  files[1].place = :refiled(7_200)
  for edit file in files[2..] { file.place = :refiled(3_600) }
  (told, first) = each(("changing", 2), ("+02:00", 2), ("+01:00", 1))
  expect trouble_following(files, [told]) == :refiled_otherwise(files[first])

  // Only a file that the table doesn't cover comes before it.
  files[3].log.reading = samples.shown("2028-01-01 12:00")
  expect trouble_following(files, [told]) == :not_covered(files[3])
}

test "new files that disprove an earlier run's assumption stop the machine's refiling" {
  readings = ["2026-07-01 12:00", "2026-12-01 12:00", "2027-03-28 02:30"]
  var files = samples.files_showing(readings.map(text => samples.shown(text)))
  files[0].place = :refiled(7_200)
  files[1].place = :refiled(3_600)
  expect trouble(files) == :refiled_otherwise(files[1])
}

test "a clock that never changed keeps its offset" {
  expect outcome(files_on(spring, "01:30 02:30 03:30")) == "00:30 01:30 02:30"
  expect outcome(files_on(spring, "02:30 03:30")) == "00:30|01:30 01:30|02:30"
}

test "a fixed clock whose offset is in doubt is never given one for some files and one for others" {
  stepped_back = files_on(spring, "02:30 12:10 12:09")
  expect trouble(stepped_back) == :out_of_order(stepped_back[1], stepped_back[2])

  var an_hour_apart = files_on(spring, "02:30 12:10 13:10")
  an_hour_apart[2].log.counter = 2
  expect trouble(an_hour_apart) == :out_of_order(an_hour_apart[1], an_hour_apart[2])
}

test "a steady pace settles files that their order doesn't" {
  expect outcome(steady_files("2026-10-24 18:30", 60, 14)).contains("23:30 00:30 01:30 02:30")
  expect outcome(steady_files("2026-10-24 12:30", 120, 14)).contains("22:30 00:30 02:30")
  expect outcome(steady_files("2026-10-24 13:30", 120, 14)).contains("23:30 01:30 03:30")
}

test "a pace that's broken at the change settles nothing" {
  var files = steady_files("2026-10-24 12:30", 120, 14)
  for edit file in files[7..] { file.log.reading.seconds += 5 * times.hour }
  expect outcome(files).contains("22:30 00:30|01:30 07:30")
}

test "uneven steps that only look steady because each spans many counts settle nothing" {
  expect outcome(uneven_files("01:30 02:10 04:00", 2)).contains("23:30 00:10|01:10 03:00")
}

test "the pace of a nightly job that runs by the machine's own clock settles nothing" {
  readings =
    "02:15 02:30 02:20 02:25 02:25 02:31 02:15 02:20 02:25 02:20 02:25 02:20 02:25".words().list()
  files = samples.files_showing(List.filled_by(readings.size, i => {
    samples.shown("2026-10-{19 + i} {readings[i]}")
  }))

  expect outcome(files).contains("00:31 00:15|01:15 01:20")
}

fn followed(files: [LogFile], lines: [Str]) -> Text {
  places_text(files, place_files(files, dutch(), told_by(lines)).places)
}

fn trouble_following(files: [LogFile], lines: [Str]) -> Trouble? {
  _ = followed(files, lines) catch Trouble(e) { return e }
  none
}

test "each file is read by its stretch's clock" {
  files = files_on(spring, "01:30 02:30 07:30 09:30")
  expect followed(files, ["+01:00", "changing from 4"]) == "00:30 01:30 06:30 07:30"
}

test "order across stretches settles a file, from either side" {
  files = files_on(autumn, "02:20 02:30")
  expect followed(files, ["changing"]) == "00:20|01:20 00:30|01:30"
  expect followed(files, ["+01:00", "changing from 2"]) == "01:20 01:30"
  expect followed(files, ["changing", "+02:00 from 2"]) == "00:20 00:30"
  expect followed(files, ["+02:00", "changing from 2"]) == "00:20 00:30|01:30"
}

test "equal counters mean equal times only within a series" {
  var files = files_on("2026-06-01", "11:00 13:00")
  files[1].log.counter = 1
  expect followed(files, ["changing", "restart 2026-06-01T13:00:00"]) == "09:00 11:00"
  expect trouble_following(files, ["changing", "restart 2026-06-01T13:00:01"])
    == :out_of_order(files[0], files[1])
}

test "a pace is measured and used only within one stretch" {
  // The seventh file is in the repeated hour. It takes six files on each side to show a pace.
  files = steady_files("2026-10-24 12:30", 120, 14)
  expect followed(files, ["changing", "changing from 14"]).contains("22:30 00:30 02:30")
  expect followed(files, ["changing", "changing from {each(2, 7, 8, 13)}"])
    .contains("22:30 00:30|01:30 02:30")
}

test "no clock is guessed for a machine with a history" {
  stopped = steady_files("2026-10-24 18:30", 60, 14, fixed: 7_200)
  expect trouble(stopped) is some(:missed_or_stopped(_))
  expect followed(stopped, ["changing"]).contains("23:30 00:30|01:30 02:30")

  files = files_on(spring, "01:30 02:30")
  expect trouble_following(files, ["+01:00", "changing from 2"]) == :skipped_hour(files[1])
}

test "a machine with a history is refused if time would run backward across stretches" {
  files = files_on("2026-06-01", "12:00 12:30")
  expect trouble_following(files, ["+01:00", "+02:00 from 2"]) == :out_of_order(files[0], files[1])
}

test "a machine is refused if the table doesn't cover a file, even in a fixed stretch" {
  files = files_on("2025-12-31", "12:00")
  expect trouble_following(files, ["+01:00"]) == :not_covered(files[0])
}

test "the first refiled file that its stretch doesn't fit is named, ahead of any disorder" {
  var files = files_on("2026-06-01", "09:00 11:00 11:01 11:02")
  for edit file in files[..3] { file.place = :refiled(3_600) }
  expect trouble_following(files, ["+01:00", "changing from 2"]) == :refiled_otherwise(files[1])
  expect trouble_following(files, ["+02:00"]) == :refiled_otherwise(files[0])
}

test "a refiled file that fits settles its neighbors, and one that was set aside comes back" {
  var files = files_on(autumn, "02:10 02:20 02:30")
  files[1].place = :refiled(3_600)
  files[2].place = place_files(files[2..], dutch()).places[0]
  expect followed(files, ["changing", "changing from 3"]) == "00:10|01:10 01:20 01:30"
}
