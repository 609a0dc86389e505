// The command line. README.md describes it.
import cli
import io
import system
import ./changes { Table }
import ./plan
import ./report { Report }
import ./tree

// Refiles a tree of day and hour folders from local time into universal time.
data Options {
  table: cli.File,  // the table of clock changes
  tree: cli.File,   // the folder that holds the day folders
  dry_run: Bool,    // list the moves, and change nothing
}

Options is cli.Cli { table as "TABLE", tree as "TREE", dry_run as "-n --dry-run" }

table Exit        | code: u8 {
  finished        | 0
  needs_attention | 1
  not_started     | 2  // nothing was changed
  unfinished      | 3  // it's safe to run the command again
}

data Stop { exit: Exit, message: Text }

fn not_started(message: Str) -> Stop { Stop { exit: :not_started, message } }

fn read_table(file: cli.File) -> Table {
  text = io.read_text(file.path()) catch e { fail not_started(e.unquoted()) }
  changes.parse(text) catch e {
    fail not_started("{file.text()}:{e.line_number}: {e.problem.message}")
  }
}

fn open_tree(options: Options) -> io.Folder {
  path = options.tree.path()
  if options.dry_run { io.Folder.open_to_read(path) } else { io.Folder.open_to_edit(path) }
}

fn run(options: Options) -> Report {
  table = read_table(options.table)
  root = open_tree(options) catch e { fail not_started(e.unquoted()) }
  _lock = root.lock(wait: 0s, shared: options.dry_run) catch e {
    fail not_started(if e.reason is :busy { "another run is using the tree" } else { e.unquoted() })
  }

  contents = tree.scan(root) catch e { fail not_started(e.unquoted()) }
  planned = plan.make(take contents.files, table)
  if options.dry_run { return report.of_dry_run(planned, contents.strays) }

  outcomes = tree.carry_out(root, planned.decisions) catch e {
    fail Stop { exit: :unfinished, message: "{e.unquoted()}. Run it again to finish." }
  }

  report.of_run(planned, contents.strays, outcomes)
}

fn main() -> u8 {
  options = cli.read<Options>("refile") catch e { return cli.report(e) }
  result = run(options) catch stop {
    return io.report(stop.exit.code, "refile: {system.unquoted_line(stop.message)}")
  }

  io.write_stdout(result.text) catch e {
    return io.report(Exit.unfinished.code, "refile: the report was lost: {e}")
  }

  if result.needs_attention { Exit.needs_attention.code } else { Exit.finished.code }
}
