// What the operator says of machines' clocks. --clock gives a history of one line, so the two are
// kept in one shape, and only the report tells them apart.
import ./clocks { Clock }
import ./history { History }

pub type Source = clock_option | history_file

// What's said of one machine.
pub type Told { pub readonly history: History, pub readonly source: Source }
  claim if @source is :clock_option { @history.is_just(@history.first_clock()) }

pub data NamedTwice { machine: Text }

// Whether this is what's said of a machine that has this --clock or this history, and not both.
spec fn is_said(said: read Told?, by_option: read Clock?, in_file: read History?) -> Bool {
  match (by_option, in_file, said) {
    (some(clock), none, some(told)) => told.source is :clock_option and told.history.is_just(clock)
    (none, some(history), some(told)) => told.source is :history_file and told.history == history
    (none, none, none) => true
    else => false
  }
}

pub spec fn says_just(
  told: Map<Text, Told>,
  clocks: Map<Text, Clock>,
  histories: Map<Text, History>,
) -> Bool {
  every machine: Text {
    is_said(told.get(machine), clocks.get(machine), histories.get(machine))
  }
}

// Returns what's said of each machine, with those that --clock names first.
pub fn combine(clocks: Map<Text, Clock>, take histories: Map<Text, History>) -> Map<Text, Told> {
  claim if succeeds { says_just(result, clocks, old histories) }

  if clocks.keys().first_where(name => histories.has(name)) is some(machine) {
    fail NamedTwice { machine }
  }

  var told = Map<Text, Told>()
  add_clocks(edit told, clocks)
  add_histories(edit told, histories)
  told
}

fn add_clocks(edit told: Map<Text, Told>, clocks: Map<Text, Clock>) {
  claim every machine: Text {
    if clocks.get(machine) is some(clock) {
      is_said(told.get(machine), clock, none)
    } else {
      told.get(machine) == (old told).get(machine)
    }
  }

  for machine, clock in clocks {
    told[machine] = Told { history: History.of_clock(clock), source: :clock_option }
  }
}

fn add_histories(edit told: Map<Text, Told>, take histories: Map<Text, History>) {
  claim every machine: Text {
    if (old histories).get(machine) is some(history) {
      is_said(told.get(machine), none, history)
    } else {
      told.get(machine) == (old told).get(machine)
    }
  }

  for machine, history in take histories { told[machine] = Told { history, source: :history_file } }
}
