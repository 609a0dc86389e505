import random
import ./samples { files_showing }
import ./times { Reading }

// Makes files that are this many seconds apart, and whose counter rises by `counts` at each.
fn files_apart(steps: [Int], counts: Int = 1) -> List<LogFile> {
  var readings: List<Reading> = [Reading { seconds: 0 }]
  for seconds in steps {
    readings.push(Reading { seconds: readings[readings.size - 1].seconds + seconds })
  }

  var files = files_showing(readings)
  for edit file in files { file.log.counter *= counts }
  files
}

// Whether the steps make a steady pace, if they lead away from a change of an hour on either side.
fn is_steady(steps: [Int], counts: Int = 1) -> Bool {
  regular = files_apart(List.filled(5, steps[0]), counts)
  before = around(files_apart(steps.reversed(), counts), regular, times.hour)
  after = around(regular, files_apart(steps, counts), times.hour)
  expect before == after
  after is not none
}

test "a steady pace varies by less than half of the change" {
  expect is_steady([600, 600, 600, 600, 2_399])
  expect not is_steady([600, 600, 600, 600, 2_400])
}

test "a pace's variation is measured over a typical step, however many counts it has" {
  expect is_steady([600, 600, 600, 600, 2_399], counts: 10)
  expect not is_steady([600, 600, 600, 600, 2_400], counts: 10)
}

test "a steady pace takes five steps on each side of the change" {
  expect is_steady([600, 600, 600, 600, 600]) and not is_steady([600, 600, 600, 600])
}

test "a pause counts against a steady pace if it's within a day of the change" {
  expect not is_steady(List.filled(23, 3_600) + [9_000])
  expect is_steady(List.filled(24, 3_600) + [9_000])
}

test "a gap may stray from the pace by half of the change" {
  (change_size, least, most) = each((3_600, 5_400, 9_200), (1_800, 6_300, 8_300))
  side = files_apart([3_600, 3_600, 3_600, 3_600, 3_700])
  expect gaps(files_apart([0], counts: 2), around(side, side, change_size)) == [Gap { least, most }]
}

test "a machine is frequent if over a quarter of its steps are short, leaving out lost files" {
  slow = files_apart(List.filled(6, 3_661))
  three = files_apart([3_660, 3_660, 3_660, 3_661, 3_661, 3_661])
  four = files_apart([3_660, 3_660, 3_660, 3_660, 3_661, 3_661])
  expect around(three, slow, times.hour)?.is_frequent == false
  expect around(four, slow, times.hour)?.is_frequent == true

  every_other = files_apart(List.filled(6, 7_200), counts: 2)
  expect around(three, every_other, times.hour)?.is_frequent == true
}

// Makes files that are these steps apart, with a counter that's `factor` times as fast.
fn files_by(steps: [Step], factor: Int) -> List<LogFile> {
  var files = files_apart(steps.map(each_step => each_step.seconds))
  for i, each_step in steps {
    files[i + 1].log.counter = files[i].log.counter + each_step.counts * factor
  }

  files
}

// This and the next are NOTES.md's rules for a change of an hour, multiplied out so that nothing is
// rounded.
fn vary_little(steps: [Step]) -> Bool {
  typical = steps.map(each_step => each_step.counts).sorted()[steps.size / 2]
  steps.all(a => {
    steps.all(b => {
      (a.seconds * b.counts - b.seconds * a.counts) * typical < 1_800 * a.counts * b.counts
    })
  })
}

fn strays_little(steps: [Step], counts: Int, seconds: Int) -> Bool {
  seconds >= 0
    and steps.any(quick => (seconds + 1_800) * quick.counts >= counts * quick.seconds)
    and steps.any(slow => (seconds - 1_800) * slow.counts <= counts * slow.seconds)
}

test "the rules for a pace hold to the second, however many counts a step has" (seed: u32) {
  var rng = random.new(seed)
  for _ in 0..20 {
    // The steps are often within a second or two of being too uneven.
    usual = 1 + rng.below(if rng.below(2) == 0 { 3 } else { 3_000 })
    shortest = rng.below(3_600)
    var steps = List.filled(10, Step { seconds: shortest, counts: usual })
    for extra in [0, 1_798 + rng.below(4), rng.below(1_800)] {
      counts = 1 + rng.below(2 * usual)
      steps[rng.below(10)] = Step { seconds: (shortest + extra) * counts / usual, counts }
    }

    for factor in [1, 2 + rng.below(5_000), Int.max_value() / (20 * usual)] {
      found = around(files_by(steps[..5], factor), files_by(steps[5..], factor), times.hour)
      expect (found is not none) == vary_little(steps)
      if found is none { continue }

      counts = 1 + rng.below(5 * usual)
      gap = gaps(files_by([Step { seconds: 0, counts }], factor), found)[0]
      most = try gap.most
      expect strays_little(steps, counts, gap.least) and strays_little(steps, counts, most)
      expect not strays_little(steps, counts, gap.least - 1)
      expect not strays_little(steps, counts, most + 1)
    }
  }
}
