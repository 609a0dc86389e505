// The command line. README.md describes it.
import cli
import io
import system
import ./changes { Table }
import ./choices { BadChoice, Choices }
import ./clocks { Clock }
import ./history { History }
import ./names { LogFile }
import ./operator { Told }
import ./plan { Decision, Machine, Plan }
import ./report { Report }
import ./times
import ./tree
import ./tree/drafts
import ./tree/folder_plan
import ./tree/moves
import ./tree/scan

// Refiles a tree of day and hour folders from local time into universal time.
data Options {
  table: cli.File,       // the table of clock changes
  tree: cli.File,        // the folder that holds the day folders
  dry_run: Bool,         // list the moves, and change nothing
  clock: List<Text>,     // say what a machine's clock does, as in belt7=changing or belt7=+01:00
  history: cli.File?,    // the file that says when machines' clocks were set or counters restarted
  settle: List<Text>,    // refile a file that was set aside, at one of its two times
  put_back: List<Text>,  // only return this machine's files to local time, to undo a wrong clock
}
  where clock.is_empty() or put_back.is_empty(), "--clock and --put-back take a run each",
    history is none or put_back.is_empty(), "--history and --put-back take a run each",
    settle.is_empty() or put_back.is_empty(), "--settle and --put-back take a run each"

Options is cli.Cli {
  table as "TABLE",
  tree as "TREE",
  dry_run as "-n --dry-run",
  clock as "--clock MACHINE=CLOCK",
  history as "--history FILE",
  settle as "--settle PATH=TIME",
  put_back as "--put-back MACHINE"
}

// Only `run` can change anything, so its claims cover the whole program.
claim never uses files except [files.read, run]

table Exit        | code: u8 {
  finished        | 0
  needs_attention | 1
  not_started     | 2  // nothing was changed
  unfinished      | 3  // it's safe to run the command again
}

data Stop { exit: Exit, message: Text }

fn not_started(message: Str) -> Stop { Stop { exit: :not_started, message } }

fn unfinished(e: io.Error) -> Stop {
  Stop { exit: :unfinished, message: "{e.unquoted()}. Run it again to finish." }
}

fn read_table(file: cli.File) -> Table {
  text = io.read_text(file.path()) catch e { fail not_started(e.unquoted()) }
  changes.parse(text) catch e {
    fail not_started("{file.text()}:{e.line_number}: {e.problem.message}")
  }
}

fn read_histories(given: cli.File?, table: Table) -> Map<Text, History> {
  file = given else return Map()
  text = io.read_text(file.path()) catch e { fail not_started(e.unquoted()) }
  history.parse(text, table) catch e {
    fail not_started("{file.text()}:{e.line_number}: {e.problem.message}")
  }
}

fn parse_clocks(settings: [Text]) -> Map<Text, Clock> {
  var given = Map<Text, Clock>()
  for setting in settings {
    (machine, text) = setting.cut_last('=')
    clock = clocks.parse(text else "")
      else fail not_started("--clock {setting}: expected MACHINE=changing or MACHINE=+HH:MM")

    if given.has(machine) { fail not_started("--clock is given twice for {machine}") }
    given[machine] = clock
  }

  given
}

// If a mistyped name were ignored, the machine that was meant would be refiled by the wrong clock.
fn check_machines(named: [Text], files: [LogFile]) {
  var present = Set<Str>()
  for file in files { present.add(file.log.machine) }
  for machine in named {
    if not present.has(machine) { fail not_started("the tree has no files from {machine}") }
  }
}

// Fails unless the plan can refile each file that --settle names, at the time that's given.
fn check_choices(planned: Plan, chosen: Choices, root: io.Folder) {
  proved require plan.takes_choices(planned.machines, planned.decisions, chosen)
    or chosen.is_empty()

  claim if succeeds {
    every decision in planned.decisions {
      if chosen.for_file(decision.file) is some(choice) { decision.to == :refiled(choice.offset) }
    }
  }

  named = planned.decisions.filter(decision => chosen.for_file(decision.file) is not none)
  check_verdicts(named, planned.machines)
  for decision in named { check_target(decision, root) }
}

// Nothing says which of a machine's choices is the wrong one, if any is, so a refusal gives them
// all.
fn check_verdicts(named: [Decision], machines: [Machine]) {
  claim succeeds
    == every decision in named { not plan.is_left_alone(decision.file.log.machine, machines) }

  for machine in machines {
    :left_alone(trouble) = machine.verdict else continue
    own = named.filter(decision => decision.file.log.machine == machine.name)
    if own.is_empty() { continue }
    fail choices.refusal(own.map(decision => decision.file), :left_alone(machine.name, trouble))
  }
}

fn check_target(decision: Decision, root: io.Folder) {
  is_taken = moves.is_taken(root, decision) catch e {
    fail choices.refusal([decision.file], :target_unreadable(e.unquoted()))
  }

  if is_taken {
    fail choices.refusal([decision.file], :target_taken(decision.target()))
  }
}

fn open_tree(options: Options) -> io.Folder {
  claim never uses files except [files.read, io.Folder.open_to_edit]

  path = options.tree.path()
  if options.dry_run { io.Folder.open_to_read(path) } else { io.Folder.open_to_edit(path) }
}

spec fn has_found_something() -> Bool {
  any scan.contents returned found { not found.files.is_empty() or not found.strays.is_empty() }
}

// Whether this is what --clock and the history file say.
spec fn is_as_told(told: Map<Text, Told>) -> Bool {
  any parse_clocks returned by_option {
    any read_histories returned histories { operator.says_just(told, by_option, histories) }
  }
}

fn run(options: Options) -> Report {
  // A dry run changes nothing.
  claim if options.dry_run { tree.carry_out never called }
  claim never uses files except [files.read, open_tree, io.Folder.lock, tree.carry_out]

  // What's carried out is the plan for the files that were found, by what the operator gave.
  claim before tree.carry_out(_, decisions, _) {
    any scan.contents returned found {
      if options.put_back.is_empty() {
        any plan.make(files, table, told, chosen) returned planned {
          decisions == planned.decisions
            and files == found.files
            and (any read_table returned given { table == given })
            and is_as_told(told)
            and (any choices.parse(settings) returned given {
              settings == options.settle and identical(chosen, given)
            })
        }
      } else {
        any plan.put_back(files, machines) returned planned {
          decisions == planned.decisions and files == found.files and machines == options.put_back
        }
      }
    }
  }

  // No file is shifted twice: apart from a new folder, whatever is renamed is a log that hasn't
  // been refiled, and it's still the same log by its new path. Only --put-back moves a refiled one,
  // and only to where it began.
  claim before io.Folder.rename_new(_, from, to, _, _) {
    if from != drafts.name
        and names.parse(from) returns old_path
        and names.parse(to) returns new_path {
      old_path is some(was)
        and new_path is some(now)
        and now.log == was.log
        and if options.put_back.is_empty() {
          was.place is not :refiled(_)
        } else {
          now.place is :local
        }
    }
  }

  // A file that --settle names is never renamed, except to be refiled at the time that's given.
  claim before io.Folder.rename_new(_, from, to, _, _) {
    every setting in options.settle {
      if setting.cut_last('=') is (path, some(text))
          and from == path
          and from != drafts.name
          and names.parse(from) returns _
          and names.parse(to) returns new_path {
        new_path is some(now)
          and now.place is :refiled(offset)
          and times.parse_instant(text) == now.log.reading.at_offset(offset)
      }
    }
  }

  // Nothing is changed unless every choice has been checked, and is in the plan.
  claim before tree.carry_out(_, decisions, _) {
    any Choices.check(chosen, files, table, told) returned _ {
      (any scan.contents returned found { files == found.files })
        and (any read_table returned given { table == given })
        and is_as_told(told)
        and (any choices.parse returned given { identical(chosen, given) })
        and every decision in decisions {
          if chosen.for_file(decision.file) is some(choice) {
            decision.to == :refiled(choice.offset)
          }
        }
    }
  }

  // What's reported is that plan, what became of it, and whatever else the scan found, apart from
  // drafts that have gone.
  claim if succeeds and not options.dry_run {
    any report.of_run(planned, strays, outcomes) returned made {
      result == made
        and (any scan.strays_left(_, listed) returned left {
          strays == left and any scan.contents returned found { listed == found.strays }
        })
        and (any tree.carry_out(_, decisions, _) returned done {
          decisions == planned.decisions and outcomes == done
        })
        and (not options.put_back.is_empty() or any plan.make returned given { planned == given })
    }
  }

  // A dry run reports on its plan and on all of the strays.
  claim if succeeds and options.dry_run {
    any report.of_dry_run(planned, strays) returned made {
      result == made
        and (any scan.contents returned found { strays == found.strays })
        and (not options.put_back.is_empty() or any plan.make returned given { planned == given })
    }
  }

  // A run that finds nothing gives no report, and changes nothing.
  claim if succeeds { has_found_something() }
  claim before tree.carry_out(_, _, _) { has_found_something() }

  by_option = parse_clocks(options.clock)
  chosen = choices.parse(options.settle)
  table = read_table(options.table)
  histories = read_histories(options.history, table)
  told = operator.combine(by_option, histories) catch e {
    fail not_started("--clock and --history both name {e.machine}")
  }

  root = open_tree(options) catch e { fail not_started(e.unquoted()) }
  _lock = root.lock(wait: 0s, shared: options.dry_run) catch e {
    fail not_started(if e.reason is :busy { "another run is using the tree" } else { e.unquoted() })
  }

  contents = scan.contents(root) catch e { fail not_started(e.unquoted()) }
  check_machines(told.keys() + options.put_back, contents.files)
  chosen.check(contents.files, table, told)
  if contents.files.is_empty() and contents.strays.is_empty() {
    fail not_started("the tree has no log files")
  }

  planned = if options.put_back.is_empty() {
    plan.make(take contents.files, table, told, chosen)
  } else {
    plan.put_back(contents.files, options.put_back)
  }

  check_choices(planned, chosen, root)
  if options.dry_run { return report.of_dry_run(planned, contents.strays) }

  folders = folder_plan.make(planned.decisions, contents.folders, table)
  outcomes = tree.carry_out(root, planned.decisions, folders) catch e { fail unfinished(e) }

  strays = scan.strays_left(root, contents.strays) catch e { fail unfinished(e) }
  report.of_run(planned, strays, outcomes)
}

pub fn main() -> u8 {
  options = cli.read<Options>("refile", reject_repeats: true) catch e { return cli.report(e) }
  result = run(options) catch e {
    stop = match e {
      Stop(stop) => stop
      BadChoice(bad) => not_started(bad.message())
    }

    return io.report(stop.exit.code, "refile: {system.unquoted_line(stop.message)}")
  }

  io.write_stdout(result.text) catch e {
    return io.report(Exit.unfinished.code, "refile: the report was lost: {e}")
  }

  if result.needs_attention { Exit.needs_attention.code } else { Exit.finished.code }
}
