// Tells the operator what was done, and what needs a person.
import printf
import ./machine { Trouble }
import ./plan { Decision, Plan }
import ./times

pub type Report { pub readonly text: Text = "", pub readonly needs_attention: Bool = false }

data Counts { refiled: Int = 0, earlier: Int = 0, ambiguous: Int = 0, left: Int = 0 }

pub fn of(planned: Plan, strays: [Text]) -> Report {
  var report = Report {}, counts = Counts { left: strays.size }
  for each_machine in planned.machines {
    if each_machine.trouble is some(trouble) {
      report.warn("{each_machine.name}: left alone, since {trouble_text(trouble)}")
    }
  }

  for decision in planned.decisions { report.add_file(decision, edit counts) }
  for path in strays { report.warn("left alone: {path}: it isn't a log file") }

  report.say(
    "{counts.refiled} refiled, {counts.earlier} already refiled, {counts.ambiguous} ambiguous, "
      + "{counts.left} left alone"
  )
  report
}

fn Report.add_file(edit self, decision: Decision, edit counts: Counts) {
  if decision.is_move() { @say("move: {decision.file.path()} -> {decision.target()}") }

  match decision.to {
    :local => counts.left += 1
    :refiled(_) => if decision.is_move() { counts.refiled += 1 } else { counts.earlier += 1 }
    :aside(possible) => {
      counts.ambiguous += 1
      either = possible.map(time => times.instant_text(time)).join(" or ")
      @warn("ambiguous: {decision.file.log.path(:local)}: {either}")
    }
  }
}

fn trouble_text(trouble: Trouble) -> Text {
  match trouble {
    :not_covered(file) => "the table doesn't cover {file.path()}"
    :skipped_hour(file) => "{file.path()} has a time that the clocks skipped"
    :out_of_order(earlier, later) =>
      "the times and counters of {earlier.path()} and " + "{later.path()} disagree"
  }
}

// File names come from other machines, and mustn't add a line or act on the terminal.
fn Report.say(edit self, line: Str) { @text.add("{printf.replace_control_chars(line)}\n") }

fn Report.warn(edit self, line: Str) {
  @say(line)
  @needs_attention = true
}
