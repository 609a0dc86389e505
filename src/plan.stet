// Decides where every file in the tree belongs, before anything is moved.
import ./changes { Table }
import ./clocks { Clock, Finding }
import ./machine
import ./names { LogFile, Place }
import ./trouble { Trouble }

pub data Decision { file: LogFile, to: Place }

pub type Verdict = settled(Finding) | left_alone(Trouble) | put_back

pub data Machine { name: Text, verdict: Verdict }

pub data Plan {
  machines: List<Machine> = [],
  decisions: List<Decision> = [],  // one for each of those machines' files
}

pub fn Decision.is_move(self) -> Bool { @to != @file.place }

pub fn Decision.folder(self) -> Text { @file.log.folder(@to) }

pub fn Decision.target(self) -> Text { @file.log.path(@to) }

// `told` has the clocks that the operator knows, by machine.
pub fn make(take files: List<LogFile>, table: Table, told: Map<Text, Clock> = Map()) -> Plan {
  files.sort_by(file => (file.log.machine[..], file.log.counter, file.log.reading.seconds))

  var plan = Plan {}
  for own in files.chunks_by(file => file.log.machine[..]) { plan.add_machine(own, table, told) }
  plan
}

// Plans to return these machines' files to where they were first filed, and to move no others.
pub fn put_back(files: [LogFile], machines: [Text]) -> Plan {
  var plan = Plan {}
  for name in Set.of(machines) { plan.machines.push(Machine { name, verdict: :put_back }) }
  for file in files {
    if machines.has(file.log.machine) { plan.decisions.push(Decision { file, to: :local }) }
  }

  plan
}

fn Plan.add_machine(edit self, files: [LogFile], table: Table, told: Map<Text, Clock>) {
  name = files[0].log.machine
  settled = machine.settle(files, table, told.get(name)) catch e {
    @machines.push(Machine { name, verdict: :left_alone(e) })
    for file in files { @decisions.push(Decision { file, to: file.place }) }
    return
  }

  @machines.push(Machine { name, verdict: :settled(settled.finding) })
  for i, file in files { @decisions.push(Decision { file, to: settled.places[i] }) }
}
