// Checks what the operator gave against the tree and the plan, before anything is changed.
import io
import ./choices { Choices }
import ./inputs { Inputs }
import ./names { LogFile }
import ./plan { Decision, Machine, Plan }
import ./stops { not_started }
import ./tree/moves
import ./tree/scan { Contents }

// Fails unless the tree has each machine and file that's named, and something to refile or list.
pub fn check_contents(found: Contents, given: Inputs, put_back: [Text]) {
  check_machines(given.told.keys() + put_back, found.files)
  given.chosen.check(found.files, given.table, given.told)
  if found.files.is_empty() and found.strays.is_empty() {
    fail not_started("the tree has no log files")
  }
}

// If a mistyped name were ignored, the machine that was meant would be refiled by the wrong clock.
fn check_machines(named: [Text], files: [LogFile]) {
  var present = Set<Str>()
  for file in files { present.add(file.log.machine) }
  for machine in named {
    if not present.has(machine) { fail not_started("the tree has no files from {machine}") }
  }
}

// Fails unless the plan can refile each file that --settle names, at the time that's given.
pub fn check_choices(planned: Plan, chosen: Choices, root: io.Folder) {
  proved require plan.takes_choices(planned.machines, planned.decisions, chosen)
    or chosen.is_empty()

  claim if succeeds {
    every decision in planned.decisions {
      if chosen.for_file(decision.file) is some(choice) { decision.to == :refiled(choice.offset) }
    }
  }

  named = planned.decisions.filter(decision => chosen.for_file(decision.file) is not none)
  check_verdicts(named, planned.machines)
  for decision in named { check_target(decision, root) }
}

// Nothing says which of a machine's choices is the wrong one, if any is, so a refusal gives them
// all.
fn check_verdicts(named: [Decision], machines: [Machine]) {
  claim succeeds
    == every decision in named { not plan.is_left_alone(decision.file.log.machine, machines) }

  for machine in machines {
    :left_alone(trouble) = machine.verdict else continue
    own = named.filter(decision => decision.file.log.machine == machine.name)
    if own.is_empty() { continue }
    fail choices.refusal(own.map(decision => decision.file), :left_alone(machine.name, trouble))
  }
}

fn check_target(decision: Decision, root: io.Folder) {
  is_taken = moves.is_taken(root, decision) catch e {
    fail choices.refusal([decision.file], :target_unreadable(e.unquoted()))
  }

  if is_taken {
    fail choices.refusal([decision.file], :target_taken(decision.target()))
  }
}
