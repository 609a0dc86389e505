// The exit codes, and why a run stops without a report.
import io

pub table Exit    | code: u8 {
  finished        | 0
  needs_attention | 1
  not_started     | 2  // nothing was changed
  unfinished      | 3  // it's safe to run the command again
}

pub data Stop { exit: Exit, message: Text }

pub fn not_started(message: Str) -> Stop { Stop { exit: :not_started, message } }

pub fn unfinished(e: io.Error) -> Stop {
  Stop { exit: :unfinished, message: "{e.unquoted()}. Run it again to finish." }
}
