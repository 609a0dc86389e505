// Folders that have a draft's name, whether a run left them or someone else did.
import file_details
import io
import server/scenarios { CommandResult, main_host, run_command, write_file }
import ./examples { assumed, crossing_night, was_dry }
import ./helpers {
  Access, access_of, folders, has_folder, lines, logs, make_folders, run_with_each_pause,
  set_access, with_logs,
}

const private_access = Access { user: 1_001, group: 1_001, mode: 0o700 }

// Returns the owner and mode of each folder, by its inode, so that a rename hides no change.
fn access_by_inode() -> Map<Int, Access> {
  paths = folders()
  main_host().run_function(() => {
    var found = Map<Int, Access>()
    for path in paths {
      about =
        file_details.metadata_in(io.Folder.open_to_read("logs"), path) else panic("it's there")
      found[about.inode] = Access { user: about.user, group: about.group, mode: about.mode }
    }

    found
  })
}

fn expect_access_kept(before: Map<Int, Access>) {
  for inode, access in access_by_inode() {
    if before.get(inode) is some(earlier) { expect access == earlier }
  }
}

// Each folder that a run of crossing_night makes another in, and some that it doesn't.
const draft_parents: [Str] = [
  "", "2026-10-24/", "2026-10-25/", "ambiguous/", "ambiguous/2026-10-25/", "2026-10-25/03/",
  "2026-10-30/",
]

test "an empty draft is removed without a word, even with no folder made beside it" with scenarios {
  draft = "{each(draft_parents)}.refile-draft"
  mode = each(0o700, 0)  // Another user's run leaves one that this user can't read.
  with_logs(["2026-10-25/03/a_030000Z_1_was+0100.log"], () => {
    make_folders([draft])
    set_access(draft, Access { user: 0, group: 0, mode })
    stdout = lines(["a: {assumed}", "0 refiled, 1 already refiled, 0 ambiguous, 0 left alone"])
    if mode != 0 {
      expect run_command("--dry-run table logs") == CommandResult { stdout: "{stdout}{was_dry}\n" }
    }

    expect has_folder(draft)
    expect run_command("table logs") == CommandResult { stdout }
    expect not has_folder(draft)
  })
}

test "a folder that only has a draft's name isn't given away" with scenarios {
  path = "2026-07-01/00/b_000000_1.log"
  with_logs([".refile-draft/notes", path], () => {
    set_access(".refile-draft", private_access)
    before = logs()
    stdout = lines([
      "b: {assumed}",
      "left alone: {path}: something else is at .refile-draft",
      "0 refiled, 0 already refiled, 0 ambiguous, 1 left alone",
    ])
    expect run_command("table logs") == CommandResult { exit_code: 1, stdout }
    expect logs() == before and access_of(".refile-draft") == private_access
  })
}

test "a full draft below the top is listed, and holds up only logs that need a folder there"
    with scenarios {
  paths: List<Str> = [
    "2026-07-01/.refile-draft/keep.txt",
    "2026-07-01/12/b_120000_1.log",
    "2026-07-02/12/b_120000_2.log",
    "2026-07-03/.refile-draft/c_100000_1.log",
  ]
  listed: List<Text> = [
    "left alone: 2026-07-01/.refile-draft: it isn't a log file",
    "left alone: 2026-07-03/.refile-draft: it isn't a log file",
  ]
  with_logs(paths, () => {
    foreseen = lines([
      "move: {paths[1]} -> 2026-07-01/10/b_100000Z_1_was+0200.log",
      "move: {paths[2]} -> 2026-07-02/10/b_100000Z_2_was+0200.log",
      "b: {assumed}",
      listed[0],
      listed[1],
      "2 refiled, 0 already refiled, 0 ambiguous, 2 left alone",
      was_dry,
    ])
    expect run_command("--dry-run table logs") == CommandResult { exit_code: 1, stdout: foreseen }

    stdout = lines([
      "b: {assumed}",
      "left alone: {paths[1]}: something else is at 2026-07-01/.refile-draft",
      listed[0],
      listed[1],
      "1 refiled, 0 already refiled, 0 ambiguous, 3 left alone",
    ])
    expect run_command("table logs") == CommandResult { exit_code: 1, stdout }
  })
}

test "wherever someone's folder has a draft's name, it stays as it is, in sight" with scenarios {
  parent = each(draft_parents)
  inside = each("notes", ".hidden", "c_100000_1.log", "10/c_100000_1.log")
  is_readable = each(true, false)
  draft = "{parent}.refile-draft"
  with_logs(crossing_night, () => {
    write_file("logs/{draft}/{inside}", "private")
    set_access(draft, private_access)
    for options in ["--dry-run", "", "--put-back a --put-back b"] {
      before = access_by_inode()
      if not is_readable { set_access(draft, Access { user: 0, group: 0, mode: 0 }) }
      result = run_command("table logs {options}")
      if not is_readable {
        expect access_of(draft) == Access { user: 0, group: 0, mode: 0 }
        main_host().edit_disk(disk => { disk.ignores_modes = true })
        set_access(draft, private_access)
        main_host().edit_disk(disk => { disk.ignores_modes = false })
      }

      expect result.stderr == ""
      expect result.stdout.contains("left alone: {draft}: it isn't a log file") == (parent != "")
      expect logs().has(("{draft}/{inside}", "private"))
      expect_access_kept(before)
    }
  })
}

test "someone's folder isn't given away if it takes a draft's place during a run" with scenarios {
  draft = each(".refile-draft", "2026-06-30/.refile-draft")
  with_logs(["private/notes", "2026-07-01/00/b_000000_1.log"], () => {
    set_access("private", private_access)
    before = access_by_inode()
    _ = run_with_each_pause(() => {
      if draft != ".refile-draft" and not has_folder("2026-06-30") { return false }
      main_host().run_function(() => io.Folder.open_to_edit("logs").rename("private", draft))
      true
    })

    expect_access_kept(before)
  })
}
