const aside = "ambiguous/2026-10-25/02/gate=5_023000_007_20261025T003000Z-or-20261025T013000Z.log"
const first_pass = "2026-10-25T00:30:00Z"
const second_pass = "2026-10-25T01:30:00Z"

fn targets(settings: [Text]) -> List<Text> {
  parse(settings).by_log.map((_, choice) => choice.settled().path())
}

fn problem_with(settings: [Text]) -> Problem? {
  _ = parse(settings) catch e { return e.problem }
  none
}

test "the time follows the last equals sign, and may be either of the file's" {
  expect targets(["{aside}={first_pass}"]) == ["2026-10-25/00/gate=5_003000Z_007_was+0200.log"]
  expect targets(["{aside}={second_pass}"]) == ["2026-10-25/01/gate=5_013000Z_007_was+0100.log"]
}

test "a choice needs a true time" {
  ending = each("", "=", "=01:30", "=2026-10-25T01:30:00", "={second_pass} ")
  expect problem_with([aside + ending]) == :no_time
}

test "a choice needs the path of a file that was set aside, within the tree" {
  path = each(
    "",
    "logs/{aside}",
    "/{aside}",
    "ambiguous/../{aside}",
    "2026-10-25/02/gate=5_023000_007.log",
    "2026-10-25/00/gate=5_003000Z_007_was+0200.log",
  )
  expect problem_with(["{path}={second_pass}"]) == :not_aside
}

test "a time that isn't one of the file's is refused" {
  time = each("2026-10-25T02:30:00Z", "2026-10-25T01:30:01Z", "9999-12-31T23:59:59Z")
  expect problem_with(["{aside}={time}"]) == :other_time
}

test "a time in a made-up name is refused if no offset gives it" {
  time = each("20261025T013001Z", "20261027T013000Z")
  expect problem_with(["{aside.replace("20261025T013000Z", time)}={time}"]) == :no_offset
}

test "a choice may be repeated, but not contradicted" {
  choice = "{aside}={second_pass}"
  expect targets([choice, choice]).size == 1
  expect problem_with([choice, "{aside}={first_pass}"]) == :chosen_twice

  // Both of these files would go to one path.
  expect problem_with([choice, choice.replace("T003000Z", "T023000Z")]) == :chosen_twice
}
