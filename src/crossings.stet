// How one machine's files pass through a clock change, and what that shows about its clock.
import ./changes { Change }
import ./names { LogFile }

// The files from `start` up to `end` have readings that the change skips or repeats.
pub data Crossing { change: Change, start: Size, end: Size } where start <= end

// What a machine's clock seems to have done at a change. It may be neither, or both.
pub data Signs { made: Bool = false, missed: Bool = false }

// The files are in the order of their counters.
pub fn of(files: [LogFile], change: Change) -> Crossing {
  window = change.window()
  start = files.find_where(file => file.log.reading.seconds >= window.from) else files.size
  inside =
    files[start..].find_where(file => not window.has(file.log.reading)) else files.size - start
  Crossing { change, start, end: start + inside }
}

pub fn Crossing.signs(self, files: [LogFile]) -> Signs {
  readings = files[@start..@end].map(file => file.log.reading.seconds)

  // A clock that's put forward never shows the hour that it skips, and only one that's put back
  // runs backward.
  if @change.after > @change.before {
    Signs { missed: not readings.is_empty() }
  } else {
    Signs { made: not readings.is_sorted() }
  }
}
