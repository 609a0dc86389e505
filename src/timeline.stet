// Narrows down the times that one machine's files could have. The files are in the order of their
// counters. A timeline gives each file one of its possible times, with an allowed gap between each
// file and the next.
import ./times { Instant }

// How many seconds may pass from one file to the next. Time never runs backward.
pub data Gap { least: Size = 0, most: Int? = none }

pub fn Gap.allows(self, earlier: Instant, later: Instant) -> Bool {
  elapsed = Int(later) - earlier
  if @most is some(most) and elapsed > most { return false }
  elapsed >= @least
}

// No timeline gets as far as the file with this index.
pub data DeadEnd { at: Size }

// Returns, for each file, those of its possible times that are part of some timeline.
pub fn narrow(possible: [List<Instant>], gaps: [Gap]) -> List<List<Instant>> {
  require gaps.size == possible.size - 1

  var left = copy possible
  if left[0].is_empty() { fail DeadEnd { at: 0 } }
  for i in 1..left.size {
    left[i] = left[i].filter(time => left[i - 1].any(earlier => gaps[i - 1].allows(earlier, time)))
    if left[i].is_empty() { fail DeadEnd { at: i } }
  }

  for i in reverse 0..gaps.size {
    left[i] = left[i].filter(time => left[i + 1].any(later => gaps[i].allows(time, later)))
  }

  left
}

pub fn exists(possible: [List<Instant>], gaps: [Gap]) -> Bool {
  require gaps.size == possible.size - 1

  _ = narrow(possible, gaps) catch _ { return false }
  true
}
