// Narrows down the times that one machine's files could have. The files are in the order of their
// counters. A timeline gives each file one of its possible times, with an allowed gap between each
// file and the next.
import ./times { Instant }

// How many seconds may pass from one file to the next. Time never runs backward.
pub data Gap { least: Size = 0, most: Int? = none }

pub fn Gap.allows(self, earlier: Instant, later: Instant) -> Bool {
  elapsed = Int(later) - earlier
  if @most is some(most) and elapsed > most { return false }
  elapsed >= @least
}

// Returns a gap that allows no other length than this one, and that only if this gap does.
pub fn Gap.only(self, seconds: Int) -> Gap {
  Gap { least: max(@least, seconds), most: min(@most else seconds, seconds) }
}

// No timeline gets as far as the file with this index.
pub data DeadEnd { at: Size }

pub spec fn is_within(gap: Gap, seconds: Int) -> Bool {
  seconds >= gap.least and seconds <= (gap.most else seconds)
}

pub spec fn is_timeline(times: [Instant], possible: [List<Instant>], gaps: [Gap]) -> Bool {
  times.size == possible.size
    and (every i in 0..times.size { possible[i].has(times[i]) })
    and keeps_to(times, gaps)
}

pub spec fn keeps_to(times: [Instant], gaps: [Gap]) -> Bool {
  gaps.size == times.size - 1
    and every i in 0..gaps.size { is_within(gaps[i], times[i + 1] - times[i]) }
}

spec fn is_part(part: [Instant], whole: [Instant]) -> Bool {
  part.size <= whole.size and every time in part { whole.has(time) }
}

// Returns, for each file, those of its possible times that are part of some timeline.
pub fn narrow(possible: [List<Instant>], gaps: [Gap]) -> List<List<Instant>> {
  require gaps.size == possible.size - 1

  // No time that fits is ever dropped, so a file that's left with one time can have no other.
  claim every truth: List<Instant> {
    if is_timeline(truth, possible, gaps) {
      succeeds and every i in 0..truth.size { result[i].has(truth[i]) }
    }
  }

  // Every file keeps a time, and none is made up.
  claim if succeeds {
    result.size == possible.size
      and every i in 0..result.size { result[i].size > 0 and is_part(result[i], possible[i]) }
  }

  // Whichever time a file keeps, each later file keeps one that's no earlier.
  claim if succeeds {
    every i in 0..result.size {
      every j in i..result.size {
        every time in result[i] {
          any later in result[j] { time <= later }
        }
      }
    }
  }

  var left = copy possible
  if left[0].is_empty() { fail DeadEnd { at: 0 } }
  for i in 1..left.size {
    invariant every k in 0..left.size { is_part(left[k], possible[k]) }
    invariant every k in 0..i { left[k].size > 0 }
    invariant every k in 1..i {
      every time in left[k] {
        any earlier in left[k - 1] { gaps[k - 1].allows(earlier, time) }
      }
    }

    left[i] = left[i].filter(time => left[i - 1].any(earlier => gaps[i - 1].allows(earlier, time)))
    if left[i].is_empty() { fail DeadEnd { at: i } }
  }

  for i in reverse 0..gaps.size {
    invariant every k in 0..left.size { left[k].size > 0 and is_part(left[k], possible[k]) }
    invariant every k in 1..=i {
      every time in left[k] {
        any earlier in left[k - 1] { gaps[k - 1].allows(earlier, time) }
      }
    }

    left[i] = left[i].filter(time => left[i + 1].any(later => gaps[i].allows(time, later)))
  }

  left
}

pub fn exists(possible: [List<Instant>], gaps: [Gap]) -> Bool {
  require gaps.size == possible.size - 1

  _ = narrow(possible, gaps) catch _ { return false }
  true
}
