// How fast a machine's counter runs around a clock change, going by the neighboring files. If it's
// steady enough, then an hour too many or too few between two files stands out.
import ./names { Counter, LogFile }
import ./timeline { Gap }
import ./times { Instant }

// The steps from one file to the next that each side of the change has to have.
const min_steps = 5

// A machine that sleeps for an hour after each file still counts as hourly.
const seconds_to_write = 60

// A count may take far less than a second, so the seconds for each are kept as a fraction.
pub type Pace {
  quickest: Step,  // the one with the fewest seconds for each count
  slowest: Step,
  slack: Size,                     // how far a gap may stray from that: half of the change
  pub readonly is_frequent: Bool,  // whether there's a file in every hour, if the change is an hour
} where quickest.is_forward(), slowest.is_forward()

// Whether this many seconds from one file to the next keep to the pace.
pub spec fn Pace.allows(self, earlier: LogFile, later: LogFile, seconds: Int) -> Bool {
  counts = later.log.counter - earlier.log.counter
  counts * @quickest.seconds <= (seconds + @slack) * @quickest.counts
    and (seconds - @slack) * @slowest.counts <= counts * @slowest.seconds
}

// Time never runs backward as the counter rises, and stands still while it doesn't.
pub spec fn is_in_step(earlier: LogFile, later: LogFile, seconds: Int) -> Bool {
  if earlier.log.counter == later.log.counter { seconds == 0 } else { seconds >= 0 }
}

pub spec fn are_in_step(files: [LogFile], times: [Instant]) -> Bool {
  times.size == files.size
    and every i in 1..files.size { is_in_step(files[i - 1], files[i], times[i] - times[i - 1]) }
}

data Step { seconds: Int, counts: Counter }

fn step(earlier: LogFile, later: LogFile) -> Step {
  Step {
    seconds: later.log.reading.seconds - earlier.log.reading.seconds,
    counts: later.log.counter - earlier.log.counter,
  }
}

fn Step.is_forward(self) -> Bool { @seconds >= 0 and @counts > 0 }

// How many more seconds than the other this step takes for each count, times the counts of both.
fn Step.lag(self, other: Step) -> i128 {
  i128(@seconds) * other.counts - i128(other.seconds) * @counts
}

// Takes a machine's files before and after a change of this many seconds, in the order of their
// counters. Returns none unless they keep a steady pace.
pub fn around(before: [LogFile], after: [LogFile], change_size: Size) -> Pace? {
  last = before.size - 1
  earlier = try nearest_steps(last, i => step(before[last - i - 1], before[last - i]))
  later = try nearest_steps(after.size - 1, i => step(after[i], after[i + 1]))
  steps = earlier + later
  if steps.any(each_step => not each_step.is_forward()) { return none }

  var quickest = steps[0], slowest = steps[0]
  for each_step in steps {
    if each_step.lag(quickest) < 0 { quickest = each_step }
    if each_step.lag(slowest) > 0 { slowest = each_step }
  }

  // If most steps span many counts, a little variation in each count can put a whole step an hour
  // off. So it's judged over a typical step.
  usual_counts = steps.map(each_step => each_step.counts).sorted()[steps.size / 2]
  both_counts = i128(slowest.counts) * quickest.counts
  spread = slowest.lag(quickest).mul_div(usual_counts, both_counts, :floor)
    else panic("it's at most one step's seconds times another's counts")
  slack = change_size / 2
  if spread >= slack { return none }
  Pace { quickest, slowest, slack, is_frequent: is_frequent(steps, change_size) }
}

// Goes by the steps with the fewest counts, which no lost file has made longer. An hourly machine
// may be late in about half of those, so it's enough if more than a quarter are short.
fn is_frequent(steps: [Step], change_size: Size) -> Bool {
  fewest = steps.map(each_step => each_step.counts).min()
  single = steps.filter(each_step => each_step.counts == fewest)
  4 * single.count(each_step => each_step.seconds <= change_size + seconds_to_write) > single.size
}

// Goes outward from the change for a whole day, so that a machine which rests every night isn't
// taken for a steady one.
fn nearest_steps(count: Int, step_at: fn(Int) -> Step) -> List<Step>? {
  var steps = List<Step>(), covered = 0
  for i in 0..count {
    if covered >= times.day and steps.size >= min_steps { break }
    next = step_at(i)
    covered += next.seconds
    if next.counts > 0 { steps.push(next) }
  }

  if steps.size >= min_steps { steps } else { none }
}

// Returns the gap that's allowed after each file but the last. Without a pace, all that's known is
// their order.
pub fn gaps(files: [LogFile], pace: Pace?) -> List<Gap> {
  require not files.is_empty()

  // No gap rules out a length that keeps to the order and the pace.
  claim result.size == files.size - 1
  claim every i in 0..result.size {
    every seconds: Int {
      if is_in_step(files[i], files[i + 1], seconds)
          and (pace is not some(steady) or steady.allows(files[i], files[i + 1], seconds)) {
        timeline.is_within(result[i], seconds)
      }
    }
  }

  List.filled_by(files.size - 1, i => gap(step(files[i], files[i + 1]).counts, pace))
}

fn gap(counts: Counter, pace: Pace?) -> Gap {
  // Files with the same counter, such as a log and its index, were written at the same time.
  if counts == 0 { return Gap { most: 0 } }
  steady = pace else return Gap {}

  // Files are whole seconds apart, so rounding inward rules out nothing that the pace allows.
  shortest = counts.mul_div(steady.quickest.seconds, steady.quickest.counts, :ceiling)
  longest = counts.mul_div(steady.slowest.seconds, steady.slowest.counts, :floor)

  // A counter's leap can take these past their types, but no two times are that far apart.
  Gap {
    least: ((shortest else Int.max_value()) - steady.slack).to_size_clamped(),
    most: longest?.checked_add(steady.slack),
  }
}
