// Reads all that the operator gives a run, apart from the tree.
import cli
import io
import ./changes { BadTable, Table }
import ./choices { Choices }
import ./clocks { Clock }
import ./history { BadHistory, History }
import ./operator { Told }
import ./stops { Stop, not_started }

pub data Inputs { table: Table, told: Map<Text, Told>, chosen: Choices }

pub fn read(
  table_file: cli.File,
  history_file: cli.File?,
  clock_settings: [Text],
  settle_settings: [Text],
) -> Inputs {
  by_option = parse_clocks(clock_settings)
  chosen = choices.parse(settle_settings)
  table = read_table(table_file)
  histories = read_histories(history_file, table)
  told = operator.combine(by_option, histories) catch e {
    fail not_started("--clock and --history both name {e.machine}")
  }

  Inputs { table, told, chosen }
}

fn parse_clocks(settings: [Text]) -> Map<Text, Clock> {
  var given = Map<Text, Clock>()
  for setting in settings {
    (machine, text) = setting.cut_last('=')
    clock = clocks.parse(text else "")
      else fail not_started("--clock {setting}: expected MACHINE=changing or MACHINE=+HH:MM")

    if given.has(machine) { fail not_started("--clock is given twice for {machine}") }
    given[machine] = clock
  }

  given
}

fn read_table(file: cli.File) -> Table {
  changes.parse(text_of(file)) catch BadTable(e) {
    fail bad_line(file, e.line_number, e.problem.message)
  }
}

fn read_histories(given: cli.File?, table: Table) -> Map<Text, History> {
  file = given else return Map()
  history.parse(text_of(file), table) catch BadHistory(e) {
    fail bad_line(file, e.line_number, e.problem.message)
  }
}

fn text_of(file: cli.File) -> Text {
  io.read_text(file.path()) catch e { fail not_started(e.unquoted()) }
}

fn bad_line(file: cli.File, number: Int, message: Str) -> Stop {
  not_started("{file.text()}:{number}: {message}")
}
