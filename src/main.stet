// The command line. README.md describes it.
import cli
import io
import system
import ./checks
import ./choices { BadChoice, Choices }
import ./inputs { Inputs }
import ./names
import ./operator { Told }
import ./plan
import ./report { Report }
import ./stops { Exit, Stop, not_started, unfinished }
import ./times
import ./tree
import ./tree/drafts
import ./tree/folder_plan
import ./tree/scan

// Refiles a tree of day and hour folders from local time into universal time.
data Options {
  table: cli.File,       // the table of clock changes
  tree: cli.File,        // the folder that holds the day folders
  dry_run: Bool,         // list the moves, and change nothing
  clock: List<Text>,     // say what a machine's clock does, as in belt7=changing or belt7=+01:00
  history: cli.File?,    // the file that says when machines' clocks were set or counters restarted
  settle: List<Text>,    // refile a file that was set aside, at one of its two times
  put_back: List<Text>,  // only return this machine's files to local time, to undo a wrong clock
}
  where clock.is_empty() or put_back.is_empty(), "--clock and --put-back take a run each",
    history is none or put_back.is_empty(), "--history and --put-back take a run each",
    settle.is_empty() or put_back.is_empty(), "--settle and --put-back take a run each"

Options is cli.Cli {
  table as "TABLE",
  tree as "TREE",
  dry_run as "-n --dry-run",
  clock as "--clock MACHINE=CLOCK",
  history as "--history FILE",
  settle as "--settle PATH=TIME",
  put_back as "--put-back MACHINE"
}

// Only `run` can change anything, so its claims cover the whole program.
claim never uses files except [files.read, run]

fn open_tree(options: Options) -> io.Folder {
  claim never uses files except [files.read, io.Folder.open_to_edit]

  path = options.tree.path()
  if options.dry_run { io.Folder.open_to_read(path) } else { io.Folder.open_to_edit(path) }
}

spec fn has_found_something() -> Bool {
  any scan.contents returned found { not found.files.is_empty() or not found.strays.is_empty() }
}

// Whether this is what --clock and the history file say.
spec fn is_as_told(told: Map<Text, Told>) -> Bool {
  any inputs.parse_clocks returned by_option {
    any inputs.read_histories returned histories { operator.says_just(told, by_option, histories) }
  }
}

fn run(options: Options) -> Report {
  // A dry run changes nothing.
  claim if options.dry_run { tree.carry_out never called }
  claim never uses files except [files.read, open_tree, io.Folder.lock, tree.carry_out]

  // What's carried out is the plan for the files that were found, by what the operator gave.
  claim before tree.carry_out(_, decisions, _) {
    any scan.contents returned found {
      if options.put_back.is_empty() {
        any plan.make(files, table, told, chosen) returned planned {
          decisions == planned.decisions
            and files == found.files
            and (any inputs.read_table returned given { table == given })
            and is_as_told(told)
            and (any choices.parse(settings) returned given {
              settings == options.settle and identical(chosen, given)
            })
        }
      } else {
        any plan.put_back(files, machines) returned planned {
          decisions == planned.decisions and files == found.files and machines == options.put_back
        }
      }
    }
  }

  // No file is shifted twice: apart from a new folder, whatever is renamed is a log that hasn't
  // been refiled, and it's still the same log by its new path. Only --put-back moves a refiled one,
  // and only to where it began.
  claim before io.Folder.rename_new(_, from, to, _, _) {
    if from != drafts.name
        and names.parse(from) returns old_path
        and names.parse(to) returns new_path {
      old_path is some(was)
        and new_path is some(now)
        and now.log == was.log
        and if options.put_back.is_empty() {
          was.place is not :refiled(_)
        } else {
          now.place is :local
        }
    }
  }

  // A file that --settle names is never renamed, except to be refiled at the time that's given.
  claim before io.Folder.rename_new(_, from, to, _, _) {
    every setting in options.settle {
      if setting.cut_last('=') is (path, some(text))
          and from == path
          and from != drafts.name
          and names.parse(from) returns _
          and names.parse(to) returns new_path {
        new_path is some(now)
          and now.place is :refiled(offset)
          and times.parse_instant(text) == now.log.reading.at_offset(offset)
      }
    }
  }

  // Nothing is changed unless every choice has been checked, and is in the plan.
  claim before tree.carry_out(_, decisions, _) {
    any Choices.check(chosen, files, table, told) returned _ {
      (any scan.contents returned found { files == found.files })
        and (any inputs.read_table returned given { table == given })
        and is_as_told(told)
        and (any choices.parse returned given { identical(chosen, given) })
        and every decision in decisions {
          if chosen.for_file(decision.file) is some(choice) {
            decision.to == :refiled(choice.offset)
          }
        }
    }
  }

  // What's reported is that plan, what became of it, and whatever else the scan found, apart from
  // drafts that have gone.
  claim if succeeds and not options.dry_run {
    any report.of_run(planned, strays, outcomes) returned made {
      result == made
        and (any scan.strays_left(_, listed) returned left {
          strays == left and any scan.contents returned found { listed == found.strays }
        })
        and (any tree.carry_out(_, decisions, _) returned done {
          decisions == planned.decisions and outcomes == done
        })
        and (not options.put_back.is_empty() or any plan.make returned given { planned == given })
    }
  }

  // A dry run reports on its plan and on all of the strays.
  claim if succeeds and options.dry_run {
    any report.of_dry_run(planned, strays) returned made {
      result == made
        and (any scan.contents returned found { strays == found.strays })
        and (not options.put_back.is_empty() or any plan.make returned given { planned == given })
    }
  }

  // A run that finds nothing gives no report, and changes nothing.
  claim if succeeds { has_found_something() }
  claim before tree.carry_out(_, _, _) { has_found_something() }

  Inputs { table, told, chosen } =
    inputs.read(options.table, options.history, options.clock, options.settle)
  root = open_tree(options) catch e { fail not_started(e.unquoted()) }
  _lock = root.lock(wait: 0s, shared: options.dry_run) catch e {
    fail not_started(if e.reason is :busy { "another run is using the tree" } else { e.unquoted() })
  }

  contents = scan.contents(root) catch e { fail not_started(e.unquoted()) }
  checks.check_machines(told.keys() + options.put_back, contents.files)
  chosen.check(contents.files, table, told)
  if contents.files.is_empty() and contents.strays.is_empty() {
    fail not_started("the tree has no log files")
  }

  planned = if options.put_back.is_empty() {
    plan.make(take contents.files, table, told, chosen)
  } else {
    plan.put_back(contents.files, options.put_back)
  }

  checks.check_choices(planned, chosen, root)
  if options.dry_run { return report.of_dry_run(planned, contents.strays) }

  folders = folder_plan.make(planned.decisions, contents.folders, table)
  outcomes = tree.carry_out(root, planned.decisions, folders) catch e { fail unfinished(e) }

  strays = scan.strays_left(root, contents.strays) catch e { fail unfinished(e) }
  report.of_run(planned, strays, outcomes)
}

pub fn main() -> u8 {
  options = cli.read<Options>("refile", reject_repeats: true) catch e { return cli.report(e) }
  result = run(options) catch e {
    stop = match e {
      Stop(stop) => stop
      BadChoice(bad) => not_started(bad.message())
    }

    return io.report(stop.exit.code, "refile: {system.unquoted_line(stop.message)}")
  }

  io.write_stdout(result.text) catch e {
    return io.report(Exit.unfinished.code, "refile: the report was lost: {e}")
  }

  if result.needs_attention { Exit.needs_attention.code } else { Exit.finished.code }
}
