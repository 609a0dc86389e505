import ./samples { shown, utc }

fn belt_log(reading: Str) -> Log {
  Log {
    machine: "belt7",
    counter: 123,
    counter_width: 6,
    reading: shown(reading),
    extension: ".log",
  }
}

fn expect_path(log: Log, place: Place, path: Str) {
  expect log.path(place) == path
  expect parse(path) == LogFile { log, place }
}

test "each place has its own kind of path" {
  log = belt_log("2026-10-25 02:15")
  expect_path(log, :local, "2026-10-25/02/belt7_021500_000123.log")
  expect_path(log, :refiled(7_200), "2026-10-25/00/belt7_001500Z_000123_was+0200.log")
  expect_path(
    log,
    :aside([utc("2026-10-25 00:15"), utc("2026-10-25 01:15")]),
    "ambiguous/2026-10-25/02/belt7_021500_000123_20261025T001500Z-or-20261025T011500Z.log",
  )
}

test "a shift can cross a year, go forward, or be part of an hour" {
  log = belt_log("2027-01-01 00:15")
  expect_path(log, :refiled(3_600), "2026-12-31/23/belt7_231500Z_000123_was+0100.log")
  expect_path(log, :refiled(-12_600), "2027-01-01/03/belt7_034500Z_000123_was-0330.log")
}

test "a path that isn't spelled exactly as a log's isn't one" {
  path = each(
    "2026-10-25/02/notes.txt",
    "2026-10-25/03/belt7_021500_1.log",
    "2026-10-25/2/belt7_021500_1.log",
    "2026-02-30/02/belt7_021500_1.log",
    "2026-10-25/belt7_021500_1.log",
    "2026-10-25/02/old/belt7_021500_1.log",
    "2026-10-25/02/_021500_1.log",
    "2026-10-25/02/.belt7_021500_1.log.swp",
    "2026-10-25/02/belt7_026000_1.log",
    "2026-10-25/02/belt7_021500_.log",
    "2026-10-25/02/belt7_021500_-1.log",
    "2026-10-25/02/belt7_021500_99999999999999999999.log",
    "2026-10-25/02/belt7_021500Z_1.log",
    "2026-10-25/02/belt7_021500_1_was+0200.log",
    "2026-10-25/02/belt7_021500_1_20261025T001500Z-or-20261025T011500Z.log",
    "ambiguous/2026-10-25/02/belt7_021500_1.log",
    "0000-01-01/00/belt7_000000_1.log",
    "9999-12-31/23/belt7_235959Z_1_was+0200.log",
  )
  expect parse(path) is none
}

type Minutes = Int where -1_440 < it < 1_440

test "any file reads back from its path, in any place" (
  reading: Reading,
  counter: Counter,
  minutes: Minutes,
  possible: [Instant; 2],
) {
  machine = each("a", "hall_2.belt_7", "x_021500_1", "x_001500Z_1_was+0200")
  extension = each("", ".log.gz")
  log = Log { machine, counter, counter_width: "{counter}".size + 1, reading, extension }
  places: List<Place> = [:local, :refiled(minutes * 60), :aside([possible[0], possible[1]])]
  for place in places { expect parse(log.path(place)) == LogFile { log, place } }
}

test "every folder on the way to a log is one that the scan enters" (reading: Reading) {
  log = Log { ..belt_log("2026-10-25 02:15"), reading }
  place: Place = each(:local, :refiled(-86_340), :refiled(86_340), :aside([0, 1]))
  parts = log.folder(place).split('/').list()
  for count in 1..=parts.size { expect is_log_folder(parts[..count].join("/")) }
}

test "a damaged path is refused or read exactly" (position: u8, byte: u8) {
  var path = copy "2026-10-25/00/belt7_001500Z_000123_was+0200.log".bytes
  path[Int(position) % path.size] = byte
  text = path.utf8_lossy()
  if parse(text) is some(file) { expect file.path() == text }
}
