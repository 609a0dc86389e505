// Decides where every file in the tree belongs, before anything is moved.
import ./changes { Table }
import ./choices { Choices }
import ./machine { Timing }
import ./names { Log, LogFile, Place }
import ./operator { Told }
import ./times { Instant }
import ./trouble { Trouble }

part proofs/plan

pub data Decision { file: LogFile, to: Place }

pub type Verdict = placed(Timing) | left_alone(Trouble) | put_back

pub data Machine { name: Text, verdict: Verdict }

pub type Purpose = refile | put_back

// `make` lists each machine's files in the order that it wrote them. `put_back` keeps the order of
// the scan.
pub data Plan {
  purpose: Purpose = :refile,
  machines: List<Machine> = [],
  decisions: List<Decision> = [],  // one for each of those machines' files
}

// What a decision comes to, in the report's terms.
pub type Fate =
  | refiled
  | already_refiled
  | set_aside([Instant])
  | left_alone
  | put_back
  | already_back

pub fn Plan.fate_of(self, decision: Decision) -> Fate {
  match (decision.to, @purpose) {
    (:refiled(_), _) => if decision.is_move() { :refiled } else { :already_refiled }
    (:aside(possible), _) => :set_aside(possible)
    (:local, :refile) => :left_alone
    (:local, :put_back) => if decision.is_move() { :put_back } else { :already_back }
  }
}

pub fn Decision.is_move(self) -> Bool { @to != @file.place }

pub fn Decision.target_folder(self) -> Text { @file.log.folder(@to) }

pub fn Decision.target(self) -> Text { @file.log.path(@to) }

// Whether both files are one machine's, and it wrote the first before the second.
spec fn comes_before(first: Log, second: Log, told: Map<Text, Told>) -> Bool {
  first.machine == second.machine
    and if told.get(first.machine) is some(said) {
      said.history.puts_before(first, second)
    } else {
      first.counter < second.counter
    }
}

// Two files that both stay put may be out of order, if someone has renamed them by hand.
spec fn keeps_order(first: Decision, second: Decision) -> Bool {
  if first.to != first.file.place or second.to != second.file.place {
    machine.is_in_order(first.file.log, first.to, second.file.log, second.to)
  }
}

spec fn all_keep_order(decisions: [Decision], told: Map<Text, Told>) -> Bool {
  every first in decisions {
    every second in decisions {
      if comes_before(first.file.log, second.file.log, told) { keeps_order(first, second) }
    }
  }
}

spec fn keeps_listed_order(own: [Decision]) -> Bool {
  every i in 0..own.size {
    every j in i..own.size { keeps_order(own[i], own[j]) }
  }
}

pub spec fn shifts_none_twice(decisions: [Decision]) -> Bool {
  every decision in decisions { machine.is_left_if_refiled(decision.file, decision.to) }
}

// Whether each file's path and its target will read back.
pub spec fn all_nameable(decisions: [Decision]) -> Bool {
  every decision in decisions { decision.file.is_nameable() and decision.to.is_nameable() }
}

spec fn keeps_nameable(decisions: [Decision]) -> Bool {
  every decision in decisions {
    decision.to == decision.file.place or decision.to.is_nameable()
  }
}

// The files as they're planned: one that's chosen counts as already refiled at its time.
spec fn believed_files(own: [Decision], chosen: Choices) -> [LogFile] {
  own.map(decision => chosen.applied_to(decision.file))
}

pub spec fn is_left_alone(name: Text, machines: [Machine]) -> Bool {
  any listed in machines { listed.name == name and listed.verdict is :left_alone(_) }
}

// A chosen file is refiled at the chosen time, unless it stays put with the rest of its machine's.
spec fn takes_choice(decision: Decision, chosen: Choices, may_stay: Bool) -> Bool {
  if chosen.for_file(decision.file) is some(choice) {
    decision.to == :refiled(choice.offset) or (may_stay and decision.to == decision.file.place)
  }
}

pub spec fn takes_choices(machines: [Machine], decisions: [Decision], chosen: Choices) -> Bool {
  every decision in decisions {
    takes_choice(decision, chosen, is_left_alone(decision.file.log.machine, machines))
  }
}

// Whether one machine's decisions are what its verdict says, and go by the right clocks.
spec fn follows_verdict(
  own: [Decision],
  verdict: Verdict,
  table: Table,
  told: read Told?,
  chosen: Choices,
) -> Bool {
  files = believed_files(own, chosen)
  match verdict {
    :placed(timing) => machine.history_of(files, table, told) is some(history)
      and timing.describes(files, history, told)
      and machine.can_follow(files, history, table)
      and every decision in own {
        machine.fits_history(history, table, decision.file.log, decision.to)
      }
    :left_alone(_) => every decision in own { decision.to == decision.file.place }
    :put_back => false
  }
}

// Whatever true times one machine's files could have, each is refiled at its own, or else set aside
// with it. So a machine that the table covers is only left alone if no clock or no times fit it, or
// its clock doesn't fit a refiled file.
spec fn finds_true_times(
  own: [Decision],
  verdict: Verdict,
  table: Table,
  told: read Told?,
  chosen: Choices,
) -> Bool {
  files = believed_files(own, chosen)
  if machine.history_of(files, table, told) is some(history)
      and machine.can_follow(files, history, table) {
    every truth: List<Instant> {
      if machine.could_be_history(truth, files, history, table) {
        verdict is :placed(_)
          and every i in 0..own.size { machine.admits(own[i].file.log, own[i].to, truth[i]) }
      }
    }
  }
}

spec fn is_decided_rightly(
  own: [Decision],
  verdict: Verdict,
  table: Table,
  told: read Told?,
  chosen: Choices,
) -> Bool {
  opaque
  not own.is_empty()
    and machine.are_in_counter_order(believed_files(own, chosen), told)
    and follows_verdict(own, verdict, table, told, chosen)
    and finds_true_times(own, verdict, table, told, chosen)
}

spec fn decisions_for(name: Text, decisions: [Decision]) -> [Decision] {
  decisions.filter(decision => decision.file.log.machine == name)
}

spec fn all_decided_rightly(
  machines: [Machine],
  decisions: [Decision],
  table: Table,
  told: Map<Text, Told>,
  chosen: Choices,
) -> Bool {
  opaque
  every listed in machines {
    own = decisions_for(listed.name, decisions)
    is_decided_rightly(own, listed.verdict, table, told.get(listed.name), chosen)
  }
}

spec fn lists_every_machine(machines: [Machine], decisions: [Decision]) -> Bool {
  every decision in decisions {
    any listed in machines { listed.name == decision.file.log.machine }
  }
}

// A chosen file isn't moved if its machine is left alone.
pub fn make(
  take files: List<LogFile>,
  table: Table,
  told: Map<Text, Told> = Map(),
  chosen: Choices = Choices(),
) -> Plan {
  // Every file gets a decision, and no refiled file is moved again.
  claim is_permutation(result.decisions.map(decision => decision.file), old files)
  claim shifts_none_twice(result.decisions)

  // No file is refiled out of the order of its machine's series and counters.
  claim all_keep_order(result.decisions, told)

  // Every machine gets a verdict, and its files get their true times.
  claim lists_every_machine(result.machines, result.decisions)
  claim all_decided_rightly(result.machines, result.decisions, table, told, chosen)
  claim takes_choices(result.machines, result.decisions, chosen)

  claim if every file in old files { file.is_nameable() } { all_nameable(result.decisions) }

  files.sort_by(file => {
    (
      file.log.machine[..],
      series_of(file.log, told),
      file.log.counter,
      file.log.reading.seconds,
      chosen.is_copy(file),  // The first of them to be moved gets the target.
    )
  })

  var machines = List<Machine>(), decisions = List<Decision>(), start: Size = 0
  while start < files.size {
    invariant start <= files.size and decisions.map(decision => decision.file) == files[..start]
    invariant shifts_none_twice(decisions) and all_keep_order(decisions, told)
    invariant every i in 0..start {
      every j in start..files.size { files[i].log.machine != files[j].log.machine }
    }

    invariant keeps_nameable(decisions)
    invariant lists_every_machine(machines, decisions)
    invariant all_decided_rightly(machines, decisions, table, told, chosen)
    invariant takes_choices(machines, decisions, chosen)
    invariant every listed in machines {
      every j in start..files.size { listed.name != files[j].log.machine }
    }

    name = files[start].log.machine
    count = files[start..].find_where(file => file.log.machine != name) else files.size - start
    (verdict, own) = decide(files[start..start + count], table, told.get(name), chosen)

    prove every decision in own { decision.file.log.machine == name }
    prove every decision in decisions { decision.file.log.machine != name }
    proof one_more_machine(machines, decisions, Machine { name, verdict }, own, table, told, chosen)
    machines.push(Machine { name, verdict })
    decisions.append(own)
    start += count
  }

  Plan { machines, decisions }
}

// A machine that has no history has one series.
fn series_of(log: Log, told: Map<Text, Told>) -> Size {
  if told.get(log.machine) is some(said) { said.history.series_of(log) } else { 0 }
}

// Takes one machine's files.
fn decide(
  files: [LogFile],
  table: Table,
  told: read Told?,
  chosen: Choices,
) -> (Verdict, List<Decision>) {
  require not files.is_empty()
  proved require machine.are_in_counter_order(files, told)

  claim result.1.map(decision => decision.file) == files
  claim shifts_none_twice(result.1) and keeps_listed_order(result.1)
  claim keeps_nameable(result.1)
  claim is_decided_rightly(result.1, result.0, table, told, chosen)
  claim every decision in result.1 { takes_choice(decision, chosen, result.0 is :left_alone(_)) }

  believed: [LogFile] = if chosen.is_empty() {
    files
  } else {
    files.map(file => chosen.applied_to(file))
  }

  placed = machine.place_files(believed, table, told) catch e {
    return (:left_alone(e), files.map(file => Decision { file, to: file.place }))
  }

  decisions = List.filled_by(files.size, i => Decision { file: files[i], to: placed.places[i] })
  (:placed(placed.timing), decisions)
}

// Plans to return these machines' files to where they were first filed, and to move no others.
pub fn put_back(files: [LogFile], machines: [Text]) -> Plan {
  claim result.decisions.map(decision => decision.file)
    == files.filter(file => machines.has(file.log.machine))
  claim every decision in result.decisions { decision.to is :local }
  claim if every file in files { file.is_nameable() } { all_nameable(result.decisions) }

  var plan = Plan { purpose: :put_back }
  for name in Set.of(machines) { plan.machines.push(Machine { name, verdict: :put_back }) }
  for file in files {
    if machines.has(file.log.machine) { plan.decisions.push(Decision { file, to: :local }) }
  }

  plan
}
