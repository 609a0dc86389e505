// What the operator says of machines' clocks. --clock gives a history of one line, so the two are
// kept in one shape, and only the report tells them apart.
import ./clocks { Clock }
import ./history { History }

pub type Source = clock_option | history_file

// What's said of one machine.
pub type Told { pub readonly history: History, pub readonly source: Source }
  claim if @source is :clock_option { @history.is_just(@history.first_clock()) }

pub data NamedTwice { machine: Text }

// Whether `told` has just what --clock and the history file say, for each machine.
pub spec fn says_just(
  told: Map<Text, Told>,
  clocks: Map<Text, Clock>,
  histories: Map<Text, History>,
) -> Bool {
  every machine: Text {
    match (clocks.get(machine), histories.get(machine), told.get(machine)) {
      (some(clock), none, some(said)) =>
        said.source is :clock_option and said.history.is_just(clock)
      (none, some(history), some(said)) => said.source is :history_file and said.history == history
      (none, none, none) => true
      else => false
    }
  }
}

// Returns what's said of each machine, with those that --clock names first.
pub fn combine(clocks: Map<Text, Clock>, take histories: Map<Text, History>) -> Map<Text, Told> {
  claim if succeeds { says_just(result, clocks, old histories) }

  var told = Map<Text, Told>()
  for machine, clock in clocks {
    if histories.has(machine) { fail NamedTwice { machine } }
    told[machine] = Told { history: History.of_clock(clock), source: :clock_option }
  }

  for machine, history in take histories { told[machine] = Told { history, source: :history_file } }
  told
}
