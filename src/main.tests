// The tests of a plain run, of its report and of what stops it from starting. They run the real
// main on a simulated machine, as do those in scenes/, which has a file for each other subject.
import server/scenarios { CommandResult, main_host, run_command, write_file }
import ./scenes/examples {
  assumed, autumn_night, b_aside, belt2_aside, crossing_night, crossing_night_refiled, earlier_time,
  later_time, table_of_2026, was_dry,
}
import ./scenes/helpers {
  Access, folders, has_folder, lines, logs, make_folders, refused, set_access, with_logs,
  with_table,
}

test "the example in README.md prints what it shows" with scenarios {
  paths: List<Str> = [
    "2026-10-25/02/belt1_024000_41.log",
    "2026-10-25/02/belt1_021000_42.log",
    "2026-10-25/02/belt2_023000_7.log",
    "2026-03-29/01/belt3_013000_1.log",
    "2026-03-29/02/belt3_023000_2.log",
  ]
  with_table(table_of_2026, paths, () => {
    stdout = lines([
      "belt1: changes its clock (it made the change of 2026-10-25T01:00:00Z)",
      "belt2: {assumed}",
      "belt3: never changes its clock, which is taken to be on +01:00 "
        + "(it missed the change of 2026-03-29T01:00:00Z)",
      "set aside: {belt2_aside}: {earlier_time} or {later_time}",
      "4 refiled, 0 already refiled, 1 ambiguous, 0 left alone",
    ])
    expect run_command("table logs") == CommandResult { exit_code: 1, stdout }
  })
}

test "a dry run lists each move and each ambiguous file, and changes nothing" with scenarios {
  with_logs(autumn_night, () => {
    stdout = lines([
      "move: 2026-10-25/02/a_024000_9.log -> 2026-10-25/00/a_004000Z_9_was+0200.log",
      "move: 2026-10-25/02/a_021000_10.log -> 2026-10-25/01/a_011000Z_10_was+0100.log",
      "move: 2026-10-25/02/b_023000_1.log -> {b_aside}",
      "a: changes its clock (it made the change of 2026-10-25T01:00:00Z)",
      "b: {assumed}",
      "set aside: {b_aside}: 2026-10-25T00:30:00Z or 2026-10-25T01:30:00Z",
      "2 refiled, 0 already refiled, 1 ambiguous, 0 left alone",
      "This was a dry run, so nothing has changed.",
    ])
    before = logs()
    expect run_command("--dry-run table logs") == CommandResult { exit_code: 1, stdout }
    expect logs() == before and not has_folder("ambiguous")
  })
}

test "a run moves the files, and removes the folders that it empties" with scenarios {
  with_logs(autumn_night, () => {
    stdout = lines([
      "a: changes its clock (it made the change of 2026-10-25T01:00:00Z)",
      "b: {assumed}",
      "set aside: {b_aside}: 2026-10-25T00:30:00Z or 2026-10-25T01:30:00Z",
      "2 refiled, 0 already refiled, 1 ambiguous, 0 left alone",
    ])
    expect run_command("table logs") == CommandResult { exit_code: 1, stdout }
    expect logs() == [
      ("2026-10-25/00/a_004000Z_9_was+0200.log", autumn_night[1]),
      ("2026-10-25/01/a_011000Z_10_was+0100.log", autumn_night[0]),
      (b_aside, autumn_night[2]),
    ]
    expect not has_folder("2026-10-25/02")
  })
}

test "a second run shifts only the files that are new, even in the same folder" with scenarios {
  with_logs(["2026-07-01/12/a_120000_1.log"], () => {
    expect run_command("table logs").exit_code == 0
    write_file("logs/2026-07-01/10/a_100000_0.log", "late")
    stdout = lines(["a: {assumed}", "1 refiled, 1 already refiled, 0 ambiguous, 0 left alone"])
    expect run_command("table logs") == CommandResult { stdout }
    expect logs() == [
      ("2026-07-01/08/a_080000Z_0_was+0200.log", "late"),
      ("2026-07-01/10/a_100000Z_1_was+0200.log", "2026-07-01/12/a_120000_1.log"),
    ]
  })
}

test "a file comes back from the ambiguous folder once a later one settles it" with scenarios {
  with_logs(autumn_night, () => {
    expect run_command("table logs").exit_code == 1
    write_file("logs/2026-10-25/02/b_021500_2.log", "")
    expect run_command("table logs").exit_code == 0
    expect logs().has(("2026-10-25/00/b_003000Z_1_was+0200.log", autumn_night[2]))
    expect not has_folder("ambiguous")
  })
}

test "a file that's sent again doesn't replace the one that was refiled" with scenarios {
  path = "2026-07-01/12/a_120000_1.log"
  target = "2026-07-01/10/a_100000Z_1_was+0200.log"
  with_logs([path], () => {
    expect run_command("table logs").exit_code == 0
    write_file("logs/{path}", "again")
    stdout = lines([
      "a: {assumed}",
      "left alone: {path}: something else is at {target}",
      "0 refiled, 1 already refiled, 0 ambiguous, 1 left alone",
    ])
    expect run_command("table logs") == CommandResult { exit_code: 1, stdout }
    expect logs() == [(target, path), (path, "again")]
  })
}

test "one run both brings a file back from ambiguous and reports a taken target" with scenarios {
  refiled = "2026-07-01/10/belt1_100000Z_1_was+0200.log"
  sent_again = "2026-07-01/12/belt1_120000_1.log"
  paths: List<Str> = [belt2_aside, "2026-10-25/02/belt2_021500_8.log", refiled, sent_again]
  with_table(table_of_2026, paths, () => {
    stdout = lines([
      "belt1: {assumed}",
      "belt2: changes its clock (it made the change of 2026-10-25T01:00:00Z)",
      "left alone: {sent_again}: something else is at {refiled}",
      "2 refiled, 1 already refiled, 0 ambiguous, 1 left alone",
    ])
    expect run_command("table logs") == CommandResult { exit_code: 1, stdout }
  })
}

test "a zone behind universal time by part of an hour is refiled into later folders"
    with scenarios {
  table = "from 2026-07-01 -02:30\n2026-11-01T04:30:00Z -03:30\nuntil 2026-12-31\n"
  paths: List<Str> = [
    "2026-11-01/01/belt1_014000_098.log",
    "2026-11-01/01/belt1_011000_099.log",
    "2026-11-01/01/belt1_011000_099.toc",
    "2026-12-31/22/belt1_220000_100.log.gz",
  ]
  with_table(table, paths, () => {
    stdout = lines([
      "move: {paths[0]} -> 2026-11-01/04/belt1_041000Z_098_was-0230.log",
      "move: {paths[1]} -> 2026-11-01/04/belt1_044000Z_099_was-0330.log",
      "move: {paths[2]} -> 2026-11-01/04/belt1_044000Z_099_was-0330.toc",
      "move: {paths[3]} -> 2027-01-01/01/belt1_013000Z_100_was-0330.log.gz",
      "belt1: changes its clock (it made the change of 2026-11-01T04:30:00Z)",
      "4 refiled, 0 already refiled, 0 ambiguous, 0 left alone",
      was_dry,
    ])
    expect run_command("--dry-run table logs") == CommandResult { stdout }
  })
}

test "what can't be refiled is reported, and what's beside the day folders isn't" with scenarios {
  paths: List<Str> = [
    "2026-07-01/12/a_120000_2.log",
    "2026-07-01/13/a_130000_1.log",
    "2026-07-01/13/two\nlines",
    "README",
    "lost+found/1",
  ]
  with_logs(paths, () => {
    stdout = lines([
      "a: left alone, since the times and counters of 2026-07-01/13/a_130000_1.log and "
        + "2026-07-01/12/a_120000_2.log disagree",
      "left alone: 2026-07-01/13/two\u{fffd}lines: it isn't a log file",
      "0 refiled, 0 already refiled, 0 ambiguous, 3 left alone",
    ])
    expect run_command("table logs") == CommandResult { exit_code: 1, stdout }
  })
}

test "a stray folder among the logs is listed once, and changes nothing else" with scenarios {
  parent = each("", "2026-10-25/", "2026-10-25/02/", "ambiguous/", "ambiguous/2026-10-25/")
  other = parent + each("2025-backup", "2026-02-30", "2", "24", "002")
  mode = each(0o755, 0)
  inside = "{other}/02/a_020000_1.log"
  with_logs(crossing_night, () => {
    write_file("logs/{inside}", "other")
    set_access(other, Access { user: 0, group: 0, mode })
    expect run_command("table logs").stdout.ends_with(lines([
      "left alone: {other}: it isn't a log file",
      "4 refiled, 0 already refiled, 1 ambiguous, 1 left alone",
    ]))
    expect logs() == (crossing_night_refiled + [(inside, "other")]).sorted()
  })
}

test "a folder that can't be read is only listed if no log could be in it" with scenarios {
  with_logs(["2026-07-01/12/a_120000_1.log", "2026-07-01/12/.snapshot/a_120000_1.log"], () => {
    set_access("2026-07-01/12/.snapshot", Access { user: 0, group: 0, mode: 0 })
    stdout = lines([
      "a: {assumed}",
      "left alone: 2026-07-01/12/.snapshot: it isn't a log file",
      "1 refiled, 0 already refiled, 0 ambiguous, 1 left alone",
    ])
    expect run_command("table logs") == CommandResult { exit_code: 1, stdout }
  })
}

test "a tree whose only log is misnamed gets a report" with scenarios {
  with_logs(["2026-10-25/12/belt2-120000-7.log"], () => {
    stdout = lines([
      "left alone: 2026-10-25/12/belt2-120000-7.log: it isn't a log file",
      "0 refiled, 0 already refiled, 0 ambiguous, 1 left alone",
    ])
    expect run_command("table logs") == CommandResult { exit_code: 1, stdout }
  })
}

test "a dry run lists what isn't a log, and exits with 1 for it" with scenarios {
  with_logs(["2026-10-25/12/belt2_120000_7.log", "2026-10-25/12/notes.txt"], () => {
    stdout = lines([
      "move: 2026-10-25/12/belt2_120000_7.log -> 2026-10-25/11/belt2_110000Z_7_was+0100.log",
      "belt2: {assumed}",
      "left alone: 2026-10-25/12/notes.txt: it isn't a log file",
      "1 refiled, 0 already refiled, 0 ambiguous, 1 left alone",
      "This was a dry run, so nothing has changed.",
    ])
    expect run_command("--dry-run table logs") == CommandResult { exit_code: 1, stdout }
  })
}

test "after its moves, a dry run says just what the real run does" with scenarios {
  options = each("", "--clock b=+01:00", "--put-back a")
  other = each("README", "2026-10-25/02/notes.txt", "2025-old/1", "2025-01-01/00/c_000000_1.log")
  with_logs(crossing_night, () => {
    write_file("logs/{other}", "")
    dry = run_command("--dry-run table logs {options}")
    real = run_command("table logs {options}")
    said = dry.stdout.lines().filter(line => not line.starts_with("move: "))
    expect said.join("\n") == "{real.stdout}This was a dry run, so nothing has changed."
    expect dry.exit_code == real.exit_code
  })
}

test "after any runs, the summary and the exit code agree" with scenarios {
  commands = ["", " --clock b=+01:00", " --put-back a", " --put-back a --put-back b"]
  sequence = [each(commands), each(commands), each(commands)]
  with_logs(crossing_night, () => {
    for options in sequence {
      for command in ["--dry-run table logs{options}", "table logs{options}"] {
        result = run_command(command)
        expect result.exit_code
          == if result.stdout.contains(" 0 ambiguous, 0 left alone") { 0 } else { 1 }
      }
    }
  })
}

test "a missing tree or a bad table stops a run before it starts" with scenarios {
  with_logs(autumn_night, () => {
    expect run_command("table other") == refused("other: no such file or folder")
    expect run_command("other logs") == refused("other: no such file or folder")
    write_file("table", "from 2026-01-01 +01:00\n2026-03-29T01:00:00Z +02:00\n")
    expect run_command("table logs")
      == refused("table:2: expected a last line such as: until 2026-12-31")
  })
}

test "a folder of logs that can't be read stops a run before it starts" with scenarios {
  with_logs(crossing_night, () => {
    before = logs()
    main_host().edit_disk(disk => { disk.denied = ["logs/2026-10-25/03"] })
    expect run_command("table logs").exit_code == 2
    expect logs() == before
  })
}

test "the folder above the tree doesn't pass for a finished job" with scenarios {
  with_logs([], () => {
    write_file("archive/logs/2026-10-25/12/belt2_120000_7.log", "belt2 7\n")
    expect run_command("table archive") == refused("the tree has no log files")
  })
}

test "a tree is refused just if it has no log and nothing to list" with scenarios {
  command = each("table logs", "--dry-run table logs")
  (content, exit_code) = each(
    ("README", 2),
    ("old/2026-07-01/12/a_120000_1.log", 2),
    ("2026-07-01/12/a_120000_1.log", 0),
    ("2026-07-01/10/a_100000Z_1_was+0200.log", 0),
    (b_aside, 1),
    ("2026-07-01/notes.txt", 1),
  )
  empty: List<Str> = each([], ["2026-07-02/12", "2026-07-02/.refile-draft", "ambiguous"])
  with_logs([content], () => {
    make_folders(empty)
    before = folders()
    result = run_command(command)
    expect result.exit_code == exit_code
    if exit_code == 2 {
      expect result == refused("the tree has no log files") and folders() == before
    }
  })
}

test "a wrong machine or table is reported ahead of a tree that has no logs" with scenarios {
  with_logs(["README"], () => {
    for option in ["--clock c=changing", "--put-back c"] {
      expect run_command("table logs {option}") == refused("the tree has no files from c")
    }

    expect run_command("other logs") == refused("other: no such file or folder")
  })
}
