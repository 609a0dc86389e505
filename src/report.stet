// Tells the operator what was done, and what needs a person.
import printf
import ./clocks { Basis, Clock }
import ./machine { Tally, Timing }
import ./plan { Decision, Fate, Machine, Plan }
import ./times { Offset }
import ./tree/outcomes { Outcome }

pub type Report { pub readonly text: Text = "", pub readonly needs_attention: Bool = false }

data Counts {
  refiled: Int = 0,
  earlier: Int = 0,
  ambiguous: Int = 0,
  left: Int = 0,
  put_back: Int = 0,
  already_back: Int = 0,
}

// Nothing is ambiguous, was left alone or failed to move.
spec fn is_all_in_place(planned: Plan, strays: [Text], outcomes: [Outcome]) -> Bool {
  strays.is_empty()
    and is_none_left_alone(planned.machines)
    and are_placed(planned.decisions, outcomes)
}

spec fn is_none_left_alone(machines: [Machine]) -> Bool {
  every machine in machines { machine.verdict is not :left_alone(_) }
}

spec fn are_placed(decisions: [Decision], outcomes: [Outcome]) -> Bool {
  every i in 0..min(decisions.size, outcomes.size) {
    outcomes[i] is :spare_name or (outcomes[i] is :as_planned and decisions[i].to is not :aside(_))
  }
}

pub fn of_run(planned: Plan, strays: [Text], outcomes: [Outcome]) -> Report {
  claim result.needs_attention == not is_all_in_place(planned, strays, outcomes)

  var report = Report {}
  report.add_results(planned, strays, outcomes)
  report
}

pub fn of_dry_run(planned: Plan, strays: [Text]) -> Report {
  claim result.needs_attention
    == not (strays.is_empty()
      and is_none_left_alone(planned.machines)
      and every decision in planned.decisions { decision.to is not :aside(_) })

  var report = Report {}
  for decision in planned.decisions {
    if decision.is_move() {
      report.say("move: {decision.file.path()} -> {decision.target()}")
    }
  }

  report.add_results(planned, strays, List.filled(planned.decisions.size, Outcome.as_planned))
  report.say("This was a dry run, so nothing has changed.")
  report
}

fn Report.add_results(edit self, planned: Plan, strays: [Text], outcomes: [Outcome]) {
  @add_machines(planned.machines)

  var counts = Counts {}
  @add_outcomes(planned, outcomes, edit counts)
  for path in strays { @add_left(path, "it isn't a log file", edit counts) }
  @say(counts.summary())
}

fn Report.add_machines(edit self, machines: [Machine]) {
  claim @needs_attention == (old @needs_attention or not is_none_left_alone(machines))

  for machine in machines {
    match machine.verdict {
      :placed(timing) => @say("{machine.name}: {timing_text(timing)}")
      :put_back => @say("{machine.name}: put back into local time")
      :left_alone(trouble) => @warn("{machine.name}: left alone, since {trouble.explanation()}")
    }
  }
}

fn Report.add_outcomes(edit self, planned: Plan, outcomes: [Outcome], edit counts: Counts) {
  claim @needs_attention == (old @needs_attention or not are_placed(planned.decisions, outcomes))

  for i, decision in planned.decisions {
    match outcomes[i] {
      :as_planned => @add_file(decision, planned.fate_of(decision), edit counts)
      :spare_name => {}
      :name_taken(path) =>
        @add_left(decision.file.path(), "something else is at {path}", edit counts)
      :being_written => @add_left(decision.file.path(), "it's still being written", edit counts)
      :refused(e) => @add_left(decision.file.path(), e.unquoted(), edit counts)
    }
  }
}

fn Report.add_file(edit self, decision: Decision, fate: Fate, edit counts: Counts) {
  match fate {
    :refiled => counts.refiled += 1
    :already_refiled => counts.earlier += 1
    :left_alone => counts.left += 1
    :put_back => counts.put_back += 1
    :already_back => counts.already_back += 1
    :set_aside(possible) => {
      counts.ambiguous += 1
      either = possible.map(time => times.instant_text(time)).join(" or ")
      @warn("set aside: {decision.target()}: {either}")
    }
  }
}

fn Report.add_left(edit self, path: Str, reason: Str, edit counts: Counts) {
  counts.left += 1
  @warn("left alone: {path}: {reason}")
}

fn Counts.summary(self) -> Text {
  var text = "{@refiled} refiled, {@earlier} already refiled, {@ambiguous} ambiguous"
  text.add(", {@left} left alone")
  if @put_back > 0 { text.add(", {@put_back} put back") }
  if @already_back > 0 { text.add(", {@already_back} already back") }
  text
}

fn timing_text(timing: Timing) -> Text {
  match timing {
    :one_clock(finding) => "{clock_text(finding.clock)} ({basis_text(finding.basis)})"
    :by_history(tallies) => "follows its history: {tallies.map(tally_text).join(", ")}"
  }
}

fn clock_text(clock: Clock) -> Text {
  match clock {
    :changing => "changes its clock"
    :fixed(offsets) => "never changes its clock, which is taken to be on {offsets_text(offsets)}"
  }
}

fn offsets_text(offsets: [Offset]) -> Text {
  offsets.map(offset => times.offset_text(offset)).join(" or ")
}

fn tally_text(tally: Tally) -> Text {
  clock = match tally.clock {
    :changing => "changing"
    :fixed(offsets) => offsets_text(offsets)
  }

  "{clock} ({tally.files} {if tally.files == 1 { "file" } else { "files" }})"
}

fn basis_text(basis: Basis) -> Text {
  match basis {
    :made(at) => "it made the change of {times.instant_text(at)}"
    :missed(at) => "it missed the change of {times.instant_text(at)}"
    :earlier_run => "as in an earlier run"
    :assumed => "assumed, since its files don't show"
    :operator => "as --clock says"
  }
}

// File names come from other machines, and mustn't add a line or act on the terminal.
fn Report.say(edit self, line: Str) { @text.add("{printf.replace_control_chars(line)}\n") }

fn Report.warn(edit self, line: Str) {
  @say(line)
  @needs_attention = true
}
