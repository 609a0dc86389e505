import ./names { LogFile }
import ./times { Instant }

// Why none of a machine's files can be moved. One wrong file puts the others in doubt, since
// nothing says which is the wrong one.
pub type Trouble =
  | not_covered(LogFile)
  | skipped_hour(LogFile)
  | out_of_order(earlier: LogFile, later: LogFile)
  | erratic(made: Instant, missed: Instant)
  | missed_or_stopped(Instant)
  | refiled_otherwise(LogFile)

pub fn Trouble.explanation(self) -> Text {
  match self {
    :not_covered(file) => "the table doesn't cover {file.path()}"
    :skipped_hour(file) => "{file.path()} has a time that the clocks skipped"
    :out_of_order(earlier, later) =>
      "the times and counters of {earlier.path()} and {later.path()} disagree"
    :erratic(made, missed) if made == missed =>
      "its files disagree on whether it made the change of {times.instant_text(made)}"
    :erratic(made, missed) =>
      "it seems to have made the change of {times.instant_text(made)}, but missed that of "
        + times.instant_text(missed)
    :missed_or_stopped(at) =>
      "it either missed the change of {times.instant_text(at)} or was stopped for it: "
        + "say which with --clock"
    :refiled_otherwise(file) => "{file.path()} was refiled by a clock that no longer fits"
  }
}

expect Trouble.erratic(0, 0).explanation()
  == "its files disagree on whether it made the change of 1970-01-01T00:00:00Z"
