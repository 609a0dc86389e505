import ./samples { files_showing }
import ./times { Reading }

// Makes files that are this many seconds apart, and whose counter rises by `counts` at each.
fn files_apart(steps: [Int], counts: Int = 1) -> List<LogFile> {
  var readings: List<Reading> = [Reading { seconds: 0 }]
  for seconds in steps {
    readings.push(Reading { seconds: readings[readings.size - 1].seconds + seconds })
  }

  var files = files_showing(readings)
  for edit file in files { file.log.counter *= counts }
  files
}

// Whether the steps make a steady pace, if they lead away from a change of an hour on either side.
fn is_steady(steps: [Int], counts: Int = 1) -> Bool {
  regular = files_apart(List.filled(5, steps[0]), counts)
  before = around(files_apart(steps.reversed(), counts), regular, times.hour)
  after = around(regular, files_apart(steps, counts), times.hour)
  expect before == after
  after is not none
}

test "a steady pace varies by less than half of the change" {
  expect is_steady([600, 600, 600, 600, 2_399])
  expect not is_steady([600, 600, 600, 600, 2_400])
}

test "that's over a typical step, however many counts it has" {
  expect is_steady([600, 600, 600, 600, 2_390], counts: 10)
  expect not is_steady([600, 600, 600, 600, 2_400], counts: 10)
}

test "it takes five steps on each side" {
  expect is_steady([600, 600, 600, 600, 600]) and not is_steady([600, 600, 600, 600])
}

test "a pause counts against it if it's within a day of the change" {
  expect not is_steady(List.filled(23, 3_600) + [9_000])
  expect is_steady(List.filled(24, 3_600) + [9_000])
}

test "a gap may stray from the pace by half of the change" {
  (change_size, least, most) = each((3_600, 5_400, 9_200), (1_800, 6_300, 8_300))
  side = files_apart([3_600, 3_600, 3_600, 3_600, 3_700])
  expect gaps(files_apart([0], counts: 2), around(side, side, change_size)) == [Gap { least, most }]
}

test "a machine is frequent if over a quarter of its steps are short, leaving out lost files" {
  slow = files_apart(List.filled(6, 3_661))
  three = files_apart([3_660, 3_660, 3_660, 3_661, 3_661, 3_661])
  four = files_apart([3_660, 3_660, 3_660, 3_660, 3_661, 3_661])
  expect around(three, slow, times.hour)?.is_frequent == false
  expect around(four, slow, times.hour)?.is_frequent == true

  every_other = files_apart(List.filled(6, 7_200), counts: 2)
  expect around(three, every_other, times.hour)?.is_frequent == true
}
