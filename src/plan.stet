// Decides where every file in the tree belongs, before anything is moved.
import ./changes { Table }
import ./machine { Trouble }
import ./names { LogFile, Place }

pub data Decision { file: LogFile, to: Place }

pub data Machine { name: Text, trouble: Trouble? }

pub data Plan {
  machines: List<Machine> = [],
  decisions: List<Decision> = [],  // one for each file, by machine and then by counter
}

pub fn Decision.is_move(self) -> Bool { @to != @file.place }

pub fn Decision.folder(self) -> Text { @file.log.folder(@to) }

pub fn Decision.target(self) -> Text { @file.log.path(@to) }

pub fn make(take files: List<LogFile>, table: Table) -> Plan {
  files.sort_by(file => (file.log.machine[..], file.log.counter, file.log.reading.seconds))

  var plan = Plan {}
  for own in files.chunks_by(file => file.log.machine[..]) { plan.add_machine(own, table) }
  plan
}

fn Plan.add_machine(edit self, files: [LogFile], table: Table) {
  var trouble: Trouble? = none
  places = machine.places(files, table) catch e {
    trouble = e
    files.map(file => file.place)
  }

  @machines.push(Machine { name: files[0].log.machine, trouble })
  for i, file in files { @decisions.push(Decision { file, to: places[i] }) }
}
