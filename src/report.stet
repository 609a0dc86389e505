// Tells the operator what was done, and what needs a person.
import printf
import ./machine { Trouble }
import ./plan { Decision, Plan }
import ./times
import ./tree { Obstacle, Obstacles }

pub type Report { pub readonly text: Text = "", pub readonly needs_attention: Bool = false }

data Counts { refiled: Int = 0, earlier: Int = 0, ambiguous: Int = 0, left: Int = 0 }

pub fn of_run(planned: Plan, strays: [Text], obstacles: Obstacles) -> Report {
  var report = Report {}
  report.add_outcome(planned, strays, obstacles)
  report
}

pub fn of_dry_run(planned: Plan, strays: [Text]) -> Report {
  var report = Report {}
  for decision in planned.decisions {
    if decision.is_move() {
      report.say("move: {decision.file.path()} -> {decision.target()}")
    }
  }

  report.add_outcome(planned, strays, Obstacles())
  report.say("This was a dry run, so nothing has changed.")
  report
}

fn Report.add_outcome(edit self, planned: Plan, strays: [Text], obstacles: Obstacles) {
  for each_machine in planned.machines {
    if each_machine.trouble is some(trouble) {
      @warn("{each_machine.name}: left alone, since {trouble_text(trouble)}")
    }
  }

  var counts = Counts { left: strays.size }
  for decision in planned.decisions {
    path = decision.file.path()
    if obstacles.get(path) is some(obstacle) {
      counts.left += 1
      @warn("left alone: {path}: {obstacle_text(obstacle, decision)}")
    } else {
      @add_file(decision, edit counts)
    }
  }

  for path in strays { @warn("left alone: {path}: it isn't a log file") }
  @say(
    "{counts.refiled} refiled, {counts.earlier} already refiled, {counts.ambiguous} ambiguous, "
      + "{counts.left} left alone"
  )
}

fn Report.add_file(edit self, decision: Decision, edit counts: Counts) {
  match decision.to {
    :local => counts.left += 1
    :refiled(_) => if decision.is_move() { counts.refiled += 1 } else { counts.earlier += 1 }
    :aside(possible) => {
      counts.ambiguous += 1
      either = possible.map(time => times.instant_text(time)).join(" or ")
      @warn("ambiguous: {decision.file.log.path(:local)}: {either}")
    }
  }
}

fn obstacle_text(obstacle: Obstacle, decision: Decision) -> Text {
  match obstacle {
    :name_taken => "something else is at {decision.target()}"
    :refused(e) => e.unquoted()
  }
}

fn trouble_text(trouble: Trouble) -> Text {
  match trouble {
    :not_covered(file) => "the table doesn't cover {file.path()}"
    :skipped_hour(file) => "{file.path()} has a time that the clocks skipped"
    :out_of_order(earlier, later) =>
      "the times and counters of {earlier.path()} and " + "{later.path()} disagree"
  }
}

// File names come from other machines, and mustn't add a line or act on the terminal.
fn Report.say(edit self, line: Str) { @text.add("{printf.replace_control_chars(line)}\n") }

fn Report.warn(edit self, line: Str) {
  @say(line)
  @needs_attention = true
}
