// How one machine's files pass through a clock change, and what that shows about its clock.
import ./changes { Change, Table }
import ./names { LogFile }
import ./pace { Pace }
import ./timeline { Gap }
import ./times { Instant }

// The files from `start` up to `end` have readings that the change skips or repeats.
pub type Crossing { change: Change, start: Size, end: Size, pace: Pace? } where start <= end

// What a machine's clock seems to have done at a change. It may be neither, or both.
pub data Signs { made: Bool = false, missed: Bool = false }

// The files are in the order of their counters.
pub fn of(files: [LogFile], change: Change) -> Crossing {
  window = change.window()
  start = files.find_where(file => file.log.reading.seconds >= window.from) else files.size
  end = start
    + (files[start..].find_where(file => not window.has(file.log.reading)) else files.size - start)
  Crossing { change, start, end, pace: pace.around(files[..start], files[end..], change.size()) }
}

pub fn Crossing.signs(self, files: [LogFile], table: Table) -> Signs {
  // A clock that's put forward never shows the hour that it skips, and only one that's put back
  // runs backward.
  readings = files[@start..@end].map(file => file.log.reading.seconds)
  is_forward = @change.is_forward()
  shows_skipped = is_forward and not readings.is_empty()
  runs_backward = not is_forward and not readings.is_sorted()
  steady = @pace else return Signs { made: runs_backward, missed: shows_skipped }

  span = files[@start - 1..@end + 1]
  gaps = pace.gaps(span, steady)
  fits_changing = timeline.exists(span.map(file => table.times_of(file.log.reading)), gaps)
  fits_fixed = shows_no_jump(span, gaps)

  // A job that runs at six by the machine's clock keeps its pace on that clock, changed or not. So
  // an unbroken pace only counts if there's a file in every hour.
  Signs {
    made: runs_backward or (not fits_fixed and (fits_changing or shows_skipped)),
    missed: shows_skipped or (fits_fixed and not fits_changing and steady.is_frequent),
  }
}

// Whether the readings themselves keep to the gaps.
fn shows_no_jump(files: [LogFile], gaps: [Gap]) -> Bool {
  for i, gap in gaps {
    if not gap.allows(files[i].log.reading.seconds, files[i + 1].log.reading.seconds) {
      return false
    }
  }

  true
}

// Whether these times keep to the machine's pace across this change, if it has one. It may keep it
// in true time, or by its own clock, as a scheduled job does.
pub spec fn Crossing.is_kept_by(self, files: [LogFile], times: [Instant]) -> Bool {
  first = max(@start, 1)
  end = min(@end + 1, min(files.size, times.size))
  if @pace is some(steady) {
    (every i in first..end {
      steady.allows(files[i - 1], files[i], times[i] - times[i - 1])
    })
      or every i in first..end {
        shown = files[i].log.reading.seconds - files[i - 1].log.reading.seconds
        pace.is_in_step(files[i - 1], files[i], shown)
          and steady.allows(files[i - 1], files[i], shown)
      }
  }
}

// Holds the files to their machine's pace across this change, if it has one and they can keep it.
// `possible` and `gaps` are for all of the files.
pub fn Crossing.tighten(self, files: [LogFile], possible: [List<Instant>], edit gaps: [Gap]) {
  claim every truth: List<Instant> {
    if pace.are_in_step(files, truth)
        and @is_kept_by(files, truth)
        and timeline.keeps_to(truth, old gaps) {
      timeline.keeps_to(truth, gaps)
    }
  }

  steady = @pace else return
  first = @start - 1
  paced = pace.gaps(files[first..@end + 1], steady)

  // The pace may then be by the machine's own clock, which says nothing about the true times.
  if shows_no_jump(files[first..@end + 1], paced) { return }

  if timeline.exists(possible[first..@end + 1], paced) {
    for i, gap in paced { gaps[first + i] = gap }
  }
}
