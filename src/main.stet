// The command line. README.md describes it.
import cli
import io
import system
import ./changes { Table }
import ./checks
import ./choices { BadChoice, Choices }
import ./inputs { Inputs }
import ./names { LogFile }
import ./operator { Told }
import ./plan { Decision, Plan }
import ./report { Report }
import ./stops { Exit, Stop, not_started, unfinished }
import ./times
import ./tree
import ./tree/drafts
import ./tree/folder_plan
import ./tree/scan

part promises

// Refiles a tree of day and hour folders from local time into universal time.
data Options {
  table: cli.File,       // the table of clock changes
  tree: cli.File,        // the folder that holds the day folders
  dry_run: Bool,         // list the moves, and change nothing
  clock: List<Text>,     // say what a machine's clock does, as in belt7=changing or belt7=+01:00
  history: cli.File?,    // the file that says when machines' clocks were set or counters restarted
  settle: List<Text>,    // refile a file that was set aside, at one of its two times
  put_back: List<Text>,  // only return this machine's files to local time, to undo a wrong clock
}
  where clock.is_empty() or put_back.is_empty(), "--clock and --put-back take a run each",
    history is none or put_back.is_empty(), "--history and --put-back take a run each",
    settle.is_empty() or put_back.is_empty(), "--settle and --put-back take a run each"

Options is cli.Cli {
  table as "TABLE",
  tree as "TREE",
  dry_run as "-n --dry-run",
  clock as "--clock MACHINE=CLOCK",
  history as "--history FILE",
  settle as "--settle PATH=TIME",
  put_back as "--put-back MACHINE"
}

// Only `run` can change anything, so its claims cover the whole program.
claim never uses files except [files.read, run]

// promises.stet says what each of the claims below means.
fn run(options: Options) -> Report {
  // A dry run changes nothing.
  claim if options.dry_run { tree.carry_out never called }
  claim never uses files except [files.read, tree.open, io.Folder.lock, tree.carry_out]

  claim before tree.carry_out(_, decisions, _) { are_planned(decisions, options) }
  claim before tree.carry_out(_, decisions, _) { take_checked_choices(decisions, options) }
  claim before io.Folder.rename_new(_, from, to, _, _) { shifts_only_once(from, to, options) }
  claim before io.Folder.rename_new(_, from, to, _, _) { obeys_settle(from, to, options) }
  claim if succeeds and not options.dry_run { reports_the_run(result, options) }
  claim if succeeds and options.dry_run { reports_the_dry_run(result, options) }

  // A run that finds nothing gives no report, and changes nothing.
  claim if succeeds { has_found_something() }
  claim before tree.carry_out(_, _, _) { has_found_something() }

  given = inputs.read(options.table, options.history, options.clock, options.settle)
  root = tree.open(options.tree.path(), read_only: options.dry_run)
  _lock = tree.lock(root, shared: options.dry_run)
  found = scan.contents(root) catch e { fail not_started(e.unquoted()) }
  checks.check_contents(found, given, options.put_back)

  planned = make_plan(take found.files, given, options.put_back)
  checks.check_choices(planned, given.chosen, root)
  if options.dry_run { return report.of_dry_run(planned, found.strays) }

  folders = folder_plan.make(planned.decisions, found.folders, given.table)
  outcomes = tree.carry_out(root, planned.decisions, folders) catch e { fail unfinished(e) }
  strays = scan.strays_left(root, found.strays) catch e { fail unfinished(e) }
  report.of_run(planned, strays, outcomes)
}

fn make_plan(take files: List<LogFile>, given: Inputs, put_back: [Text]) -> Plan {
  if put_back.is_empty() {
    plan.make(files, given.table, given.told, given.chosen)
  } else {
    plan.put_back(files, put_back)
  }
}

pub fn main() -> u8 {
  options = cli.read<Options>("refile", reject_repeats: true) catch e { return cli.report(e) }
  result = run(options) catch e {
    stop = match e {
      Stop(stop) => stop
      BadChoice(bad) => not_started(bad.message())
    }

    return io.report(stop.exit.code, "refile: {system.unquoted_line(stop.message)}")
  }

  io.write_stdout(result.text) catch e {
    return io.report(Exit.unfinished.code, "refile: the report was lost: {e}")
  }

  if result.needs_attention { Exit.needs_attention.code } else { Exit.finished.code }
}
