// Sets up a simulated machine for the real main, looks at its tree, and disturbs its runs.
import file_details
import io
import sim
import server/scenarios {
  CommandResult, checkpoint, main_host, move_clock, power_loss, read_file, run_command, write_file,
}
import ../main
import ../samples

// Starts with the Dutch table and these files below logs/. Each holds the path that it began at.
pub fn with_logs(paths: [Str], scene: fn()) {
  scenarios.run(main.main, autostart: false, files: [("table", samples.dutch_text)], () => {
    for path in paths { write_file("logs/{path}", path) }
    scene()
  })
}

// Has this table in place of the Dutch one.
pub fn with_table(table: Str, paths: [Str], scene: fn()) {
  with_logs(paths, () => {
    write_file("table", table)
    scene()
  })
}

// Adds a file named history, which has these lines.
pub fn with_history(history: [Text], paths: [Str], scene: fn()) {
  with_logs(paths, () => {
    write_file("history", lines(history))
    scene()
  })
}

pub fn write_logs(paths: [Text]) {
  for path in paths { write_file("logs/{path}", path) }
}

pub fn make_folders(paths: [Str]) {
  main_host().run_function(() => {
    for path in paths { io.Folder.open_to_edit("logs").make_folders(path) }
  })
}

// Gives a file a second name, as a crash in the middle of a move can.
pub fn link(from: Str, to: Str) {
  main_host().run_function(() => {
    root = io.Folder.open_to_edit("logs")
    root.make_folders(to.cut_last('/').0)
    file_details.make_hard_link_in(root, from, to)
  })
}

// Sets the computer's clock to a universal time such as "2026-10-25 01:30".
pub fn set_clock(time: Str) {
  move_clock(Moment.from_seconds(samples.utc(time)) - Moment.from_ms(checkpoint().at))
}

// Returns each file below logs/, as its path and the path that it began at.
pub fn logs() -> List<(Text, Text)> {
  main_host().edit_disk(disk => {
    var found = List<(Text, Text)>()
    for path, contents in disk.files {
      if path.strip_prefix("logs/") is some(below) { found.push((below, contents.utf8_lossy())) }
    }

    found.sorted()
  })
}

pub fn folders() -> List<Text> {
  main_host().run_function(() => {
    entries = io.Folder.open_to_read("logs").walk("", _ => true)
    entries.filter(entry => entry.stat.kind is :folder).map(entry => entry.name)
  })
}

pub fn has_folder(path: Str) -> Bool {
  main_host().edit_disk(disk => disk.is_folder("logs/{path}"))
}

pub data Access { user: Int, group: Int, mode: Int }

pub fn set_access(path: Str, access: Access) {
  main_host().run_function(() => {
    folder = io.Folder.open_to_edit("logs").subfolder(path)
    file_details.set_metadata(folder, mode: access.mode, user: access.user, group: access.group)
    if access.mode != 0 { folder.sync() }  // Otherwise a power cut would undo this.
  })
}

pub fn access_of(path: Str) -> Access? {
  main_host().run_function(() => {
    found = file_details.metadata_in(io.Folder.open_to_read("logs"), path) else return none
    Access { user: found.user, group: found.group, mode: found.mode }
  })
}

pub fn lines(texts: [Text]) -> Text { texts.join("\n") + "\n" }

pub fn refused(message: Str) -> CommandResult {
  CommandResult { exit_code: 2, stderr: "refile: {message}\n" }
}

// Expects that every log is still there, and only ever where it began or where it should end.
pub fn expect_on_their_way(moves: [(Str, Str)]) {
  found = logs()
  for (from, to) in moves {
    expect found.any(log => log.1 == from)
    expect found.all(log => log.1 != from or log.0 == from or log.0 == to)
  }
}

pub fn expect_arrived(moves: [(Str, Str)]) {
  expect logs() == moves.map(((from, to)) => ("{to}", "{from}")).sorted()

  // The listing shows a file that has two names under only one of them.
  for (from, to) in moves { expect from == to or read_file("logs/{from}") is none }
}

// Tries the rest of the test on a local disk, and on one like NFS, which has no rename that refuses
// to replace a file.
pub fn on_each_kind_of_disk() {
  is_like_nfs = each(false, true)
  main_host().edit_disk(disk => { disk.supports_new_renames = not is_like_nfs })
}

// Runs the command with kills, power cuts and disk faults, and calls `check_between`. Then it runs
// the command again with none, cuts the power, and returns the result of that second run.
pub fn rerun_after_faults(command: Str, check_between: fn()) -> CommandResult {
  on_each_kind_of_disk()
  simulate(() => { _ = run_command(command) })
  check_between()

  second_run = run_command(command)
  power_loss()
  second_run
}

// The same, and expects that the command moves each file from the first of its paths to the second.
pub fn move_despite_faults(command: Str, moves: [(Str, Str)]) -> CommandResult {
  second_run = rerun_after_faults(command, () => expect_on_their_way(moves))
  expect_arrived(moves)
  second_run
}

// This is more than any run makes in the tests that pause one.
const file_operation_limit = 220

// Tries a plain run with a pause before each of its file operations, in which it calls `meanwhile`.
// Returns the run's result, and that call's unless the run had already ended.
pub fn run_with_each_pause(meanwhile: concurrent fn() -> Bool) -> (CommandResult, Bool?) {
  operation = each(1..=file_operation_limit)
  (result, answer) =
    sim.pause_at_file_operation(operation, 1m, () => run_command("table logs"), _ => meanwhile())

  if operation == file_operation_limit { expect answer is none }  // So none was left out.
  (result, answer)
}
