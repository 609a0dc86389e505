// These tests run the real main on a simulated machine.
import server/scenarios {
  CommandResult, check_concurrent, main_host, read_file, run_command, write_file,
}
import ./scenes/examples {
  assumed, autumn_night, b_aside, belt2_aside, belt2_settled, by_history, crossing_night,
  crossing_night_refiled, earlier_time, either_time, g_aside, later_time, missed_or_stopped,
  steady_logs, table_of_2026, was_dry,
}
import ./scenes/helpers {
  Access, expect_arrived, folders, has_folder, lines, link, logs, make_folders, move_despite_faults,
  on_each_kind_of_disk, refused, rerun_after_faults, run_with_each_pause, set_access, with_history,
  with_logs, with_table, write_logs,
}

test "a dry run lists each move and each ambiguous file, and changes nothing" with scenarios {
  with_logs(autumn_night, () => {
    stdout = lines([
      "move: 2026-10-25/02/a_024000_9.log -> 2026-10-25/00/a_004000Z_9_was+0200.log",
      "move: 2026-10-25/02/a_021000_10.log -> 2026-10-25/01/a_011000Z_10_was+0100.log",
      "move: 2026-10-25/02/b_023000_1.log -> {b_aside}",
      "a: changes its clock (it made the change of 2026-10-25T01:00:00Z)",
      "b: {assumed}",
      "set aside: {b_aside}: 2026-10-25T00:30:00Z or 2026-10-25T01:30:00Z",
      "2 refiled, 0 already refiled, 1 ambiguous, 0 left alone",
      "This was a dry run, so nothing has changed.",
    ])
    before = logs()
    expect run_command("--dry-run table logs") == CommandResult { exit_code: 1, stdout }
    expect logs() == before and not has_folder("ambiguous")
  })
}

test "a run moves the files, and removes the folders that it empties" with scenarios {
  with_logs(autumn_night, () => {
    stdout = lines([
      "a: changes its clock (it made the change of 2026-10-25T01:00:00Z)",
      "b: {assumed}",
      "set aside: {b_aside}: 2026-10-25T00:30:00Z or 2026-10-25T01:30:00Z",
      "2 refiled, 0 already refiled, 1 ambiguous, 0 left alone",
    ])
    expect run_command("table logs") == CommandResult { exit_code: 1, stdout }
    expect logs() == [
      ("2026-10-25/00/a_004000Z_9_was+0200.log", autumn_night[1]),
      ("2026-10-25/01/a_011000Z_10_was+0100.log", autumn_night[0]),
      (b_aside, autumn_night[2]),
    ]
    expect not has_folder("2026-10-25/02")
  })
}

test "a second run shifts only the files that are new, even in the same folder" with scenarios {
  with_logs(["2026-07-01/12/a_120000_1.log"], () => {
    expect run_command("table logs").exit_code == 0
    write_file("logs/2026-07-01/10/a_100000_0.log", "late")
    stdout = lines(["a: {assumed}", "1 refiled, 1 already refiled, 0 ambiguous, 0 left alone"])
    expect run_command("table logs") == CommandResult { stdout }
    expect logs() == [
      ("2026-07-01/08/a_080000Z_0_was+0200.log", "late"),
      ("2026-07-01/10/a_100000Z_1_was+0200.log", "2026-07-01/12/a_120000_1.log"),
    ]
  })
}

test "a file comes back from the ambiguous folder once a later one settles it" with scenarios {
  with_logs(autumn_night, () => {
    expect run_command("table logs").exit_code == 1
    write_file("logs/2026-10-25/02/b_021500_2.log", "")
    expect run_command("table logs").exit_code == 0
    expect logs().has(("2026-10-25/00/b_003000Z_1_was+0200.log", autumn_night[2]))
    expect not has_folder("ambiguous")
  })
}

test "a file that's sent again doesn't replace the one that was refiled" with scenarios {
  path = "2026-07-01/12/a_120000_1.log"
  target = "2026-07-01/10/a_100000Z_1_was+0200.log"
  with_logs([path], () => {
    expect run_command("table logs").exit_code == 0
    write_file("logs/{path}", "again")
    stdout = lines([
      "a: {assumed}",
      "left alone: {path}: something else is at {target}",
      "0 refiled, 1 already refiled, 0 ambiguous, 1 left alone",
    ])
    expect run_command("table logs") == CommandResult { exit_code: 1, stdout }
    expect logs() == [(target, path), (path, "again")]
  })
}

type Lack = permissions | trust_in_root | folder_syncs | safe_renames

test "a disk that lacks what a local one has can be refiled" with scenarios {
  lack = each(Lack.all)
  with_logs(crossing_night, () => {
    main_host().edit_disk(disk => match lack {
      :permissions => disk.fixed_mode = 0o777
      :trust_in_root => disk.mapped_user = 65_534
      :folder_syncs => disk.can_sync_folders = false
      :safe_renames => {
        disk.supports_new_renames = false
        disk.supports_links = false
      }
    })

    expect run_command("table logs").exit_code == 1
    expect logs() == crossing_night_refiled
  })
}

test "a folder of logs that can't be read stops a run before it starts" with scenarios {
  with_logs(crossing_night, () => {
    before = logs()
    main_host().edit_disk(disk => { disk.denied = ["logs/2026-10-25/03"] })
    expect run_command("table logs").exit_code == 2
    expect logs() == before
  })
}

test "a folder that can't be read is only listed if no log could be in it" with scenarios {
  with_logs(["2026-07-01/12/a_120000_1.log", "2026-07-01/12/.snapshot/a_120000_1.log"], () => {
    set_access("2026-07-01/12/.snapshot", Access { user: 0, group: 0, mode: 0 })
    stdout = lines([
      "a: {assumed}",
      "left alone: 2026-07-01/12/.snapshot: it isn't a log file",
      "1 refiled, 0 already refiled, 0 ambiguous, 1 left alone",
    ])
    expect run_command("table logs") == CommandResult { exit_code: 1, stdout }
  })
}

test "a stray folder among the logs is listed once, and changes nothing else" with scenarios {
  parent = each("", "2026-10-25/", "2026-10-25/02/", "ambiguous/", "ambiguous/2026-10-25/")
  other = parent + each("2025-backup", "2026-02-30", "2", "24", "002")
  mode = each(0o755, 0)
  inside = "{other}/02/a_020000_1.log"
  with_logs(crossing_night, () => {
    write_file("logs/{inside}", "other")
    set_access(other, Access { user: 0, group: 0, mode })
    expect run_command("table logs").stdout.ends_with(lines([
      "left alone: {other}: it isn't a log file",
      "4 refiled, 0 already refiled, 1 ambiguous, 1 left alone",
    ]))
    expect logs() == (crossing_night_refiled + [(inside, "other")]).sorted()
  })
}

test "a disk that fails stops the run, which says to run it again" with scenarios {
  with_logs(crossing_night, () => {
    main_host().edit_disk(disk => { disk.failing_syncs = 1 })
    failed = run_command("table logs")
    expect failed.exit_code == 3 and failed.stderr.ends_with(". Run it again to finish.\n")
    expect run_command("table logs").exit_code == 1
    expect logs() == crossing_night_refiled
  })
}

test "two runs at once act as if one ran after the other" with scenarios {
  first = each("table logs", "--dry-run table logs")
  second = each("table logs", "--dry-run table logs")
  with_logs(autumn_night, () => check_concurrent(first, second, busy: ["another run"]))
}

test "what can't be refiled is reported, and what's beside the day folders isn't" with scenarios {
  paths: List<Str> = [
    "2026-07-01/12/a_120000_2.log",
    "2026-07-01/13/a_130000_1.log",
    "2026-07-01/13/two\nlines",
    "README",
    "lost+found/1",
  ]
  with_logs(paths, () => {
    stdout = lines([
      "a: left alone, since the times and counters of 2026-07-01/13/a_130000_1.log and "
        + "2026-07-01/12/a_120000_2.log disagree",
      "left alone: 2026-07-01/13/two\u{fffd}lines: it isn't a log file",
      "0 refiled, 0 already refiled, 0 ambiguous, 3 left alone",
    ])
    expect run_command("table logs") == CommandResult { exit_code: 1, stdout }
  })
}

test "a missing tree or a bad table stops a run before it starts" with scenarios {
  with_logs(autumn_night, () => {
    expect run_command("table other") == refused("other: no such file or folder")
    expect run_command("other logs") == refused("other: no such file or folder")
    write_file("table", "from 2026-01-01 +01:00\n2026-03-29T01:00:00Z +02:00\n")
    expect run_command("table logs")
      == refused("table:2: expected a last line such as: until 2026-12-31")
  })
}

test "whatever fails, no log is lost, and another run ends with the same tree" with scenarios {
  with_logs(crossing_night, () => {
    last_run = rerun_after_faults("table logs", () => {
      expect Set.of(logs().map(log => log.1[..])) == Set.of(crossing_night)
    })

    expect last_run.exit_code == 1 and last_run.stdout.ends_with(" 1 ambiguous, 0 left alone\n")
    expect logs() == crossing_night_refiled
    expect not has_folder("2026-10-25/03")
  })
}

test "after any runs, the summary and the exit code agree" with scenarios {
  commands = ["", " --clock b=+01:00", " --put-back a", " --put-back a --put-back b"]
  sequence = [each(commands), each(commands), each(commands)]
  with_logs(crossing_night, () => {
    for options in sequence {
      for command in ["--dry-run table logs{options}", "table logs{options}"] {
        result = run_command(command)
        expect result.exit_code
          == if result.stdout.contains(" 0 ambiguous, 0 left alone") { 0 } else { 1 }
      }
    }
  })
}

// A tree that an earlier run has been through, by where each file is and where it should end.
const second_night: [(Str, Str)] = [
  // Machine b's file comes back from the ambiguous folder, since a later one settles it.
  (b_aside, "2026-10-25/00/b_003000Z_1_was+0200.log"),
  ("2026-10-25/02/b_021500_2.log", "2026-10-25/01/b_011500Z_2_was+0100.log"),

  // Machine f's clock is fixed. Its second file goes where another has already been refiled, and
  // has an index with the same counter.
  ("2026-03-29/01/f_013000_1.log", "2026-03-29/00/f_003000Z_1_was+0100.log"),
  ("2026-03-29/02/f_023000_2.idx", "2026-03-29/01/f_013000Z_2_was+0100.idx"),
  ("2026-03-29/02/f_023000_2.log", "2026-03-29/02/f_023000_2.log"),
  ("2026-03-29/01/f_013000Z_2_was+0100.log", "2026-03-29/01/f_013000Z_2_was+0100.log"),
  ("2026-10-25/02/f_023000_3.log", "2026-10-25/01/f_013000Z_3_was+0100.log"),

  // Machine g's clock is fixed on either offset, and its file's target is taken.
  ("2026-03-29/02/g_023000_1.log", "2026-03-29/02/g_023000_1.log"),
  (g_aside, g_aside),

  // Machine x's files are out of order, and the last of these isn't a log.
  ("2026-10-25/03/x_030000_2.log", "2026-10-25/03/x_030000_2.log"),
  ("2026-10-25/03/x_031000_1.log", "2026-10-25/03/x_031000_1.log"),
  ("2026-10-25/02/notes.txt", "2026-10-25/02/notes.txt"),
]

test "whatever fails in a tree that's partly refiled, another run ends the same" with scenarios {
  with_logs(second_night.map(move => move.0), () => {
    last_run = move_despite_faults("table logs", second_night)
    expect last_run.exit_code == 1 and last_run.stdout.ends_with(" 1 ambiguous, 5 left alone\n")
    expect not has_folder("ambiguous/2026-10-25")
  })
}

test "a file that appears at a target in the middle of a run is never replaced" with scenarios {
  from = "2026-07-01/12/a_120000_1.log"
  to = "2026-07-01/10/a_100000Z_1_was+0200.log"
  with_logs([from], () => {
    on_each_kind_of_disk()
    (_, was_free) = run_with_each_pause(() => {
      is_free = read_file("logs/{to}") is none
      if is_free { write_file("logs/{to}", "newcomer") }
      is_free
    })

    expect logs() == if was_free == true { [(to, "newcomer"), (from, from)] } else { [(to, from)] }
  })
}

test "whatever fails after a crash has left a file with both names, it keeps one" with scenarios {
  from = "2026-07-01/12/a_120000_1.log"
  to = "2026-07-01/10/a_100000Z_1_was+0200.log"
  with_logs([from], () => {
    link(from, to)
    expect move_despite_faults("table logs", [(from, to)]).exit_code == 0
  })
}

test "the folder above the tree doesn't pass for a finished job" with scenarios {
  with_logs([], () => {
    write_file("archive/logs/2026-10-25/12/belt2_120000_7.log", "belt2 7\n")
    expect run_command("table archive") == refused("the tree has no log files")
  })
}

test "a tree is refused just if it has no log and nothing to list" with scenarios {
  command = each("table logs", "--dry-run table logs")
  (content, exit_code) = each(
    ("README", 2),
    ("old/2026-07-01/12/a_120000_1.log", 2),
    ("2026-07-01/12/a_120000_1.log", 0),
    ("2026-07-01/10/a_100000Z_1_was+0200.log", 0),
    (b_aside, 1),
    ("2026-07-01/notes.txt", 1),
  )
  empty: List<Str> = each([], ["2026-07-02/12", "2026-07-02/.refile-draft", "ambiguous"])
  with_logs([content], () => {
    make_folders(empty)
    before = folders()
    result = run_command(command)
    expect result.exit_code == exit_code
    if exit_code == 2 {
      expect result == refused("the tree has no log files") and folders() == before
    }
  })
}

test "a wrong machine or table is reported ahead of a tree that has no logs" with scenarios {
  with_logs(["README"], () => {
    for option in ["--clock c=changing", "--put-back c"] {
      expect run_command("table logs {option}") == refused("the tree has no files from c")
    }

    expect run_command("other logs") == refused("other: no such file or folder")
  })
}

test "a tree whose only log is misnamed gets a report" with scenarios {
  with_logs(["2026-10-25/12/belt2-120000-7.log"], () => {
    stdout = lines([
      "left alone: 2026-10-25/12/belt2-120000-7.log: it isn't a log file",
      "0 refiled, 0 already refiled, 0 ambiguous, 1 left alone",
    ])
    expect run_command("table logs") == CommandResult { exit_code: 1, stdout }
  })
}

test "a dry run lists what isn't a log, and exits with 1 for it" with scenarios {
  with_logs(["2026-10-25/12/belt2_120000_7.log", "2026-10-25/12/notes.txt"], () => {
    stdout = lines([
      "move: 2026-10-25/12/belt2_120000_7.log -> 2026-10-25/11/belt2_110000Z_7_was+0100.log",
      "belt2: {assumed}",
      "left alone: 2026-10-25/12/notes.txt: it isn't a log file",
      "1 refiled, 0 already refiled, 0 ambiguous, 1 left alone",
      "This was a dry run, so nothing has changed.",
    ])
    expect run_command("--dry-run table logs") == CommandResult { exit_code: 1, stdout }
  })
}

test "after its moves, a dry run says just what the real run does" with scenarios {
  options = each("", "--clock b=+01:00", "--put-back a")
  other = each("README", "2026-10-25/02/notes.txt", "2025-old/1", "2025-01-01/00/c_000000_1.log")
  with_logs(crossing_night, () => {
    write_file("logs/{other}", "")
    dry = run_command("--dry-run table logs {options}")
    real = run_command("table logs {options}")
    said = dry.stdout.lines().filter(line => not line.starts_with("move: "))
    expect said.join("\n") == "{real.stdout}This was a dry run, so nothing has changed."
    expect dry.exit_code == real.exit_code
  })
}

const set_on_monday: List<Text> = [
  "# The baggage hall",
  "belt3 +01:00",
  "",
  "belt3 changing from 13   # set by hand on the Monday",
]

test "a machine follows its history, and one with none is read by its files" with scenarios {
  paths: List<Str> = [
    "2026-03-30/12/belt1_120000_7.log",
    "2026-03-29/01/belt3_013000_10.log",
    "2026-03-29/02/belt3_023000_11.log",
    "2026-03-30/07/belt3_073000_12.log",
    "2026-03-30/09/belt3_093000_13.log",
  ]
  with_history(set_on_monday, paths, () => {
    stdout = lines([
      "move: {paths[0]} -> 2026-03-30/10/belt1_100000Z_7_was+0200.log",
      "move: {paths[1]} -> 2026-03-29/00/belt3_003000Z_10_was+0100.log",
      "move: {paths[2]} -> 2026-03-29/01/belt3_013000Z_11_was+0100.log",
      "move: {paths[3]} -> 2026-03-30/06/belt3_063000Z_12_was+0100.log",
      "move: {paths[4]} -> 2026-03-30/07/belt3_073000Z_13_was+0200.log",
      "belt1: {assumed}",
      "belt3: follows its history: +01:00 (3 files), changing (1 file)",
      "5 refiled, 0 already refiled, 0 ambiguous, 0 left alone",
      was_dry,
    ])
    expect run_command("--dry-run {by_history}") == CommandResult { stdout }
  })
}

test "order across stretches may settle a file, or contradict the history" with scenarios {
  history: List<Text> = [
    "belt4 +02:00",
    "belt5 changing",
    "belt4 changing from 22",
    "belt5 +01:00 from 32",
    "belt6 +02:00",
    "belt6 changing from 2",
    "belt8 +01:00",
    "belt8 +02:00 from 6",
  ]
  paths: List<Str> = [
    "2026-10-25/02/belt4_025000_21.log",
    "2026-10-25/02/belt4_021000_22.log",
    "2026-10-25/02/belt5_024000_31.log",
    "2026-10-25/02/belt5_022000_32.log",
    "2026-10-25/02/belt6_020500_1.log",
    "2026-10-25/02/belt6_023000_2.log",
    "2026-06-01/12/belt8_120000_5.log",
    "2026-06-01/12/belt8_123000_6.log",
  ]
  aside = "ambiguous/2026-10-25/02/belt6_023000_2_20261025T003000Z-or-20261025T013000Z.log"
  with_history(history, paths, () => {
    stdout = lines([
      "move: {paths[0]} -> 2026-10-25/00/belt4_005000Z_21_was+0200.log",
      "move: {paths[1]} -> 2026-10-25/01/belt4_011000Z_22_was+0100.log",
      "move: {paths[2]} -> 2026-10-25/00/belt5_004000Z_31_was+0200.log",
      "move: {paths[3]} -> 2026-10-25/01/belt5_012000Z_32_was+0100.log",
      "move: {paths[4]} -> 2026-10-25/00/belt6_000500Z_1_was+0200.log",
      "move: {paths[5]} -> {aside}",
      "belt4: follows its history: +02:00 (1 file), changing (1 file)",
      "belt5: follows its history: changing (1 file), +01:00 (1 file)",
      "belt6: follows its history: +02:00 (1 file), changing (1 file)",
      "belt8: left alone, since the times and counters of {paths[6]} and {paths[7]} disagree",
      "set aside: {aside}: 2026-10-25T00:30:00Z or 2026-10-25T01:30:00Z",
      "5 refiled, 0 already refiled, 1 ambiguous, 2 left alone",
      was_dry,
    ])
    expect run_command("--dry-run {by_history}") == CommandResult { exit_code: 1, stdout }
  })
}

test "files are listed by series and then counter, and every stretch is counted" with scenarios {
  history: List<Text> = [
    "belt7 changing",
    "belt7 restart 2026-06-01T12:00:00",
    "belt7 +00:00 from 1",
    "belt7 restart 2026-06-02T00:00:00",
    "belt7 changing from 500",
  ]
  paths: List<Str> = [
    "2026-06-01/11/belt7_110000_9998.log",
    "2026-06-01/11/belt7_115959_9999.log",
    "2026-06-01/12/belt7_120000_0000.log",
    "2026-06-01/15/belt7_150000_0001.log",
    "2026-06-02/08/belt7_080000_0001.log",
  ]
  with_history(history, paths, () => {
    stdout = lines([
      "move: {paths[0]} -> 2026-06-01/09/belt7_090000Z_9998_was+0200.log",
      "move: {paths[1]} -> 2026-06-01/09/belt7_095959Z_9999_was+0200.log",
      "move: {paths[2]} -> 2026-06-01/10/belt7_100000Z_0000_was+0200.log",
      "move: {paths[3]} -> 2026-06-01/15/belt7_150000Z_0001_was+0000.log",
      "move: {paths[4]} -> 2026-06-02/08/belt7_080000Z_0001_was+0000.log",
      "belt7: follows its history: changing (2 files), changing (1 file), +00:00 (1 file), "
        + "+00:00 (1 file), changing (0 files)",
      "5 refiled, 0 already refiled, 0 ambiguous, 0 left alone",
      was_dry,
    ])
    expect run_command("--dry-run {by_history}") == CommandResult { stdout }
  })
}

test "a machine that was refiled against its history has to be put back first" with scenarios {
  paths: List<Str> = [
    "2026-03-29/00/belt3_003000Z_10_was+0100.log",
    "2026-03-29/01/belt3_013000Z_11_was+0100.log",
    "2026-03-30/06/belt3_063000Z_12_was+0100.log",
    "2026-03-30/08/belt3_083000Z_13_was+0100.log",
    "2026-03-30/10/belt3_103000_14.log",
  ]
  with_history(set_on_monday, paths, () => {
    before = logs()
    refusal = lines([
      "belt3: left alone, since {paths[3]} was refiled by a clock that no longer fits",
      "0 refiled, 4 already refiled, 0 ambiguous, 1 left alone",
    ])
    expect run_command(by_history) == CommandResult { exit_code: 1, stdout: refusal }
    expect logs() == before

    back = lines([
      "belt3: put back into local time",
      "0 refiled, 0 already refiled, 0 ambiguous, 0 left alone, 4 put back, 1 already back",
    ])
    expect run_command("--put-back belt3 table logs") == CommandResult { stdout: back }

    for counts in ["5 refiled, 0 already refiled", "0 refiled, 5 already refiled"] {
      stdout = lines([
        "belt3: follows its history: +01:00 (3 files), changing (2 files)",
        "{counts}, 0 ambiguous, 0 left alone",
      ])
      expect run_command(by_history) == CommandResult { stdout }
      expect logs().has(("2026-03-30/07/belt3_073000Z_13_was+0200.log", paths[3]))
    }
  })
}

test "a restart just after the repeated hour leaves too few steps for a pace" with scenarios {
  history: List<Text> = [
    "belt1 changing",
    "belt1 restart 2026-10-24T20:00:00",
    "belt2 changing",
    "belt2 restart 2026-10-25T05:00:00",
  ]
  with_history(history, ["2026-10-24/12/belt1_120000_500.log"], () => {
    first_pass = steady_logs("2026-10-24 20:30", 60, 7, 10)
    write_logs(first_pass + steady_logs("2026-10-25 02:30", 60, 7, 17))
    restarted = first_pass
      + steady_logs("2026-10-25 02:30", 60, 3, 17)
      + steady_logs("2026-10-25 05:30", 60, 4, 0)
    write_logs(restarted.map(path => path.replace("belt1", "belt2")))

    aside = "set aside: ambiguous/2026-10-25/02/belt2_023000"
    either =
      "20261025T003000Z-or-20261025T013000Z.log: 2026-10-25T00:30:00Z or 2026-10-25T01:30:00Z"
    stdout = lines([
      "belt1: follows its history: changing (1 file), changing (14 files)",
      "belt2: follows its history: changing (10 files), changing (4 files)",
      "{aside}_16_{either}",
      "{aside}_17_{either}",
      "27 refiled, 0 already refiled, 2 ambiguous, 0 left alone",
    ])
    expect run_command(by_history) == CommandResult { exit_code: 1, stdout }
  })
}

test "a stretch's count has no commas" with scenarios {
  with_history(["belt1 +01:00", "belt1 changing from 1260"], [], () => {
    write_logs(steady_logs("2026-01-10 00:00", 1, 1_261, 0))
    expect run_command("--dry-run {by_history}").stdout
      .contains("\nbelt1: follows its history: +01:00 (1260 files), changing (1 file)\n")
  })
}

test "an empty history changes nothing, and --clock may name another machine" with scenarios {
  with_history([], autumn_night, () => {
    expect run_command("--dry-run {by_history}") == run_command("--dry-run table logs")

    write_file("history", "a changing")
    stdout = lines([
      "a: follows its history: changing (2 files)",
      "b: never changes its clock, which is taken to be on +01:00 (as --clock says)",
      "3 refiled, 0 already refiled, 0 ambiguous, 0 left alone",
    ])
    expect run_command("--clock b=+01:00 {by_history}") == CommandResult { stdout }
  })
}

test "a history's first bad line stops a run before it starts" with scenarios {
  history: List<Text> = [
    "# The baggage hall",
    "belt7 changing",
    "belt7 restart 2026-10-25T02:30:00",
    "belt7",
  ]
  with_history(history, ["2026-06-01/11/belt7_110000_9998.log"], () => {
    before = logs()
    expect run_command(by_history)
      == refused("history:3: a restart can't be at a time that the clocks repeat")
    expect logs() == before
  })
}

test "a missing history, or a mistake in its options, stops a run before it starts" with scenarios {
  (history, options, message) = each(
    ("a changing", "--history other", "other: no such file or folder"),
    ("a changing\nc +01:00", "--history history", "the tree has no files from c"),
    ("a changing", "--history history --clock a=changing", "--clock and --history both name a"),
    ("", "--history history --put-back a", "--history and --put-back take a run each (see --help)"),
    ("", "--history history --history history", "--history was given twice (see --help)"),
  )
  with_history([history], autumn_night, () => {
    before = logs()
    expect run_command("{options} table logs") == refused(message)
    expect logs() == before
  })
}

test "whatever fails in a run with a history, another run ends the same" with scenarios {
  history: List<Text> = ["b changing", "b +02:00 from 2", "b restart 2026-10-25T03:00:00"]
  moves: List<(Str, Str)> = [
    (b_aside, "2026-10-25/00/b_003000Z_1_was+0200.log"),
    ("2026-10-25/02/b_024000_2.log", "2026-10-25/00/b_004000Z_2_was+0200.log"),
    ("2026-10-25/04/b_041000_1.log", "2026-10-25/02/b_021000Z_1_was+0200.log"),
  ]
  with_history(history, moves.map(move => move.0), () => {
    expect move_despite_faults(by_history, moves).exit_code == 0
  })
}

const settle_belt2 = "--settle {belt2_aside}={later_time}"

test "--settle refiles a file at the time given, and later runs need no --settle" with scenarios {
  with_logs([belt2_aside], () => {
    report = lines(["belt2: {assumed}", "1 refiled, 0 already refiled, 0 ambiguous, 0 left alone"])
    expect run_command("--dry-run {settle_belt2} table logs")
      == CommandResult { stdout: "move: {belt2_aside} -> {belt2_settled}\n{report}{was_dry}\n" }
    expect logs() == [(belt2_aside, belt2_aside)]

    expect run_command("{settle_belt2} table logs") == CommandResult { stdout: report }
    expect logs() == [(belt2_settled, belt2_aside)] and not has_folder("ambiguous")

    back = lines([
      "move: {belt2_settled} -> 2026-10-25/02/belt2_023000_7.log",
      "belt2: put back into local time",
      "0 refiled, 0 already refiled, 0 ambiguous, 0 left alone, 1 put back",
      was_dry,
    ])
    expect run_command("--dry-run --put-back belt2 table logs") == CommandResult { stdout: back }

    stdout = lines(["belt2: {assumed}", "0 refiled, 1 already refiled, 0 ambiguous, 0 left alone"])
    for options in ["", settle_belt2] {
      expect run_command("table logs {options}") == CommandResult { stdout }
    }

    expect run_command("--settle {belt2_aside}={earlier_time} table logs")
      == refused("--settle {belt2_aside}: the tree has no such file")
  })
}

test "--settle may be repeated, beside --clock, --history and the run's usual work" with scenarios {
  local = "2026-10-26/12/belt1_120000_9.log"
  belt4 = "ambiguous/2026-10-25/02/belt4_025959_120_20261025T005959Z-or-20261025T015959Z.log"
  gate = "ambiguous/2026-10-25/02/gate=5_020000_003_20261025T000000Z-or-20261025T010000Z.log"
  with_history(["belt4 changing"], [local, belt2_aside, belt4, gate], () => {
    stdout = lines([
      "move: {local} -> 2026-10-26/11/belt1_110000Z_9_was+0100.log",
      "move: {belt4} -> 2026-10-25/00/belt4_005959Z_120_was+0200.log",
      "move: {gate} -> 2026-10-25/01/gate=5_010000Z_003_was+0100.log",
      "belt1: {assumed}",
      "belt2: {assumed}",
      "belt4: follows its history: changing (1 file)",
      "gate=5: changes its clock (as --clock says)",
      "set aside: {belt2_aside}: {earlier_time} or {later_time}",
      "3 refiled, 0 already refiled, 1 ambiguous, 0 left alone",
      was_dry,
    ])
    settle = "--settle {gate}=2026-10-25T01:00:00Z --settle {belt4}=2026-10-25T00:59:59Z"
    expect run_command("--dry-run --clock gate=5=changing {settle} {by_history}")
      == CommandResult { exit_code: 1, stdout }
  })
}

test "a choice that can't be taken stops a run before it starts" with scenarios {
  mistyped = belt2_aside.replace("_7_", "_8_")
  wrong_clock = "--settle {belt2_aside}: that time doesn't fit the clock that --clock or --history gives the file"
  (options, message) = each(
    (
      "--settle {belt2_aside}=2026-10-25T02:30:00Z",
      "--settle {belt2_aside}=2026-10-25T02:30:00Z: that isn't one of the file's times",
    ),
    ("--settle {mistyped}={later_time}", "--settle {mistyped}: the tree has no such file"),
    (
      "{settle_belt2} --settle {mistyped}={later_time}",
      "--settle {mistyped}: the tree has no such file",
    ),
    (
      "--settle {belt2_aside}={earlier_time} {settle_belt2}",
      "{settle_belt2}: there's already a different choice for this log",
    ),
    ("{settle_belt2} --clock belt2=+02:00", wrong_clock),
    ("{settle_belt2} --history history", wrong_clock),
    ("{settle_belt2} --put-back belt1", "--settle and --put-back take a run each (see --help)"),
  )
  command = each("table logs", "--dry-run table logs")
  with_history(["belt2 +02:00"], ["2026-10-26/12/belt1_120000_9.log", belt2_aside], () => {
    before = (logs(), folders())
    expect run_command("{options} {command}") == refused(message)
    expect (logs(), folders()) == before

    stdout = lines([
      "belt1: {assumed}",
      "belt2: {assumed}",
      "set aside: {belt2_aside}: {earlier_time} or {later_time}",
      "1 refiled, 0 already refiled, 1 ambiguous, 0 left alone",
    ])
    expect run_command("table logs") == CommandResult { exit_code: 1, stdout }
  })
}

test "a file has to be set aside before it can be settled" with scenarios {
  with_logs([each("README", "2026-10-25/02/belt2_023000_7.log")], () => {
    expect run_command("{settle_belt2} table logs")
      == refused("--settle {belt2_aside}: the tree has no such file")
  })
}

const belt2_next = "ambiguous/2026-10-25/02/belt2_024000_8_20261025T004000Z-or-20261025T014000Z.log"

test "choices that would put a machine's files out of order are refused" with scenarios {
  with_logs([b_aside, belt2_aside, belt2_next], () => {
    before = logs()
    others = "--settle {b_aside}={earlier_time} --settle {belt2_next}=2026-10-25T00:40:00Z"
    expect run_command("{others} {settle_belt2} table logs") == refused(
      "--settle {belt2_aside}, {belt2_next}: belt2 would be left alone, since the times and "
        + "counters of {belt2_settled} and 2026-10-25/00/belt2_004000Z_8_was+0200.log disagree"
    )
    expect logs() == before
  })
}

test "a choice is refused if a file that has arrived since rules it out" with scenarios {
  later = each("2026-10-25/02/belt2_021000_8.log", "2026-10-25/00/belt2_004000Z_8_was+0200.log")
  with_logs([belt2_aside, later], () => {
    before = logs()
    expect run_command("{settle_belt2} table logs") == refused(
      "--settle {belt2_aside}: belt2 would be left alone, since the times and counters of "
        + "{belt2_settled} and {later} disagree"
    )
    expect logs() == before
    expect run_command("--settle {belt2_aside}={earlier_time} table logs").exit_code == 0
  })
}

test "a choice is refused if its machine is waiting for --clock" with scenarios {
  aside = "ambiguous/2026-10-25/02/belt1_023000_17_{either_time}.log"
  with_logs([], () => {
    write_logs(steady_logs("2026-10-24 23:00", 30, 14, 10))
    expect run_command("--clock belt1=changing table logs").exit_code == 1
    before = logs()
    command = "--settle {aside}={earlier_time} table logs"
    expect run_command(command)
      == refused("--settle {aside}: {missed_or_stopped.replace(": left", " would be left")}")
    expect logs() == before
    expect run_command("--clock belt1=changing {command}").exit_code == 0
  })
}

test "a choice is refused if --clock doesn't fit one of its machine's refiled files"
    with scenarios {
  misfit = "2026-07-01/11/belt2_110000Z_1_was+0100.log"
  with_logs([misfit, belt2_aside], () => {
    before = logs()
    expect run_command("--clock belt2=changing {settle_belt2} table logs") == refused(
      "--settle {belt2_aside}: belt2 would be left alone, since {misfit} was refiled by a clock "
        + "that no longer fits"
    )
    expect logs() == before
  })
}

test "a choice is refused if its target is taken" with scenarios {
  command = each("table logs", "--dry-run table logs")
  other = each(belt2_settled, "{belt2_settled}/notes.txt")
  with_logs([belt2_aside, other, "2026-10-26/12/belt1_120000_9.log"], () => {
    before = logs()
    expect run_command("{settle_belt2} {command}")
      == refused("--settle {belt2_aside}: something else is at {belt2_settled}")
    expect logs() == before
  })
}

test "a choice is taken if a crash has left the file itself at its target" with scenarios {
  with_logs([belt2_aside], () => {
    link(belt2_aside, belt2_settled)
    expect run_command("{settle_belt2} table logs").exit_code == 0
    expect_arrived([(belt2_aside, belt2_settled)])
  })
}

// Where each file is, and where it should end if belt2's seventh is settled in the second pass.
const settled_night: [(Str, Str)] = [
  // Its index and the next file follow it, and the one before could still be in either pass.
  (belt2_aside, belt2_settled),
  ("2026-10-25/02/belt2_023000_7.idx", "2026-10-25/01/belt2_013000Z_7_was+0100.idx"),
  (belt2_next, "2026-10-25/01/belt2_014000Z_8_was+0100.log"),
  ("2026-10-25/02/belt2_022000_6.log", belt2_previous),

  // This is the same log, sent again.
  ("2026-10-25/02/belt2_023000_7.log", "2026-10-25/02/belt2_023000_7.log"),
]

const belt2_previous =
  "ambiguous/2026-10-25/02/belt2_022000_6_20261025T002000Z-or-20261025T012000Z.log"

test "a choice settles its neighbors in the same run, and its file gets the target" with scenarios {
  with_logs(settled_night.map(move => move.0), () => {
    stdout = lines([
      "belt2: {assumed}",
      "set aside: {belt2_previous}: 2026-10-25T00:20:00Z or 2026-10-25T01:20:00Z",
      "left alone: 2026-10-25/02/belt2_023000_7.log: something else is at {belt2_settled}",
      "3 refiled, 0 already refiled, 1 ambiguous, 1 left alone",
    ])
    expect run_command("{settle_belt2} table logs") == CommandResult { exit_code: 1, stdout }
    expect_arrived(settled_night)
  })
}

test "whatever fails in a run with --settle, the same command ends the same" with scenarios {
  with_logs(settled_night.map(move => move.0), () => {
    expect move_despite_faults("{settle_belt2} table logs", settled_night).exit_code == 1
  })
}

test "of two runs at once that choose different times, only one is obeyed" with scenarios {
  with_logs([belt2_aside, belt2_next], () => {
    check_concurrent(
      "{settle_belt2} table logs",
      "--settle {belt2_aside}={earlier_time} table logs",
      busy: ["another run"],
    )
  })
}

test "one choice settles every file of a fixed clock whose offset was in doubt" with scenarios {
  summer = "2026-07-01/12/g_120000_2.log"
  (time, offset, targets) = each(
    (
      "00:30",
      "+02:00",
      ["2026-03-29/00/g_003000Z_1_was+0200.log", "2026-07-01/10/g_100000Z_2_was+0200.log"],
    ),
    (
      "01:30",
      "+01:00",
      ["2026-03-29/01/g_013000Z_1_was+0100.log", "2026-07-01/11/g_110000Z_2_was+0100.log"],
    ),
  )
  with_logs([g_aside, summer], () => {
    expect run_command("table logs").stdout.ends_with(" 2 ambiguous, 0 left alone\n")
    stdout = lines([
      "g: never changes its clock, which is taken to be on {offset} "
        + "(it missed the change of 2026-03-29T01:00:00Z)",
      "2 refiled, 0 already refiled, 0 ambiguous, 0 left alone",
    ])
    expect run_command("--settle {g_aside}=2026-03-29T{time}:00Z table logs")
      == CommandResult { stdout }
    expect_arrived([(g_aside, targets[0]), (summer, targets[1])])
  })
}

test "the example in README.md prints what it shows" with scenarios {
  paths: List<Str> = [
    "2026-10-25/02/belt1_024000_41.log",
    "2026-10-25/02/belt1_021000_42.log",
    "2026-10-25/02/belt2_023000_7.log",
    "2026-03-29/01/belt3_013000_1.log",
    "2026-03-29/02/belt3_023000_2.log",
  ]
  with_table(table_of_2026, paths, () => {
    stdout = lines([
      "belt1: changes its clock (it made the change of 2026-10-25T01:00:00Z)",
      "belt2: {assumed}",
      "belt3: never changes its clock, which is taken to be on +01:00 "
        + "(it missed the change of 2026-03-29T01:00:00Z)",
      "set aside: {belt2_aside}: {earlier_time} or {later_time}",
      "4 refiled, 0 already refiled, 1 ambiguous, 0 left alone",
    ])
    expect run_command("table logs") == CommandResult { exit_code: 1, stdout }
  })
}

test "one run both brings a file back from ambiguous and reports a taken target" with scenarios {
  refiled = "2026-07-01/10/belt1_100000Z_1_was+0200.log"
  sent_again = "2026-07-01/12/belt1_120000_1.log"
  paths: List<Str> = [belt2_aside, "2026-10-25/02/belt2_021500_8.log", refiled, sent_again]
  with_table(table_of_2026, paths, () => {
    stdout = lines([
      "belt1: {assumed}",
      "belt2: changes its clock (it made the change of 2026-10-25T01:00:00Z)",
      "left alone: {sent_again}: something else is at {refiled}",
      "2 refiled, 1 already refiled, 0 ambiguous, 1 left alone",
    ])
    expect run_command("table logs") == CommandResult { exit_code: 1, stdout }
  })
}

test "choices that would give a fixed clock two offsets are refused" with scenarios {
  paths: List<Str> = ["2026-03-29/02/belt5_023000_1.log", "2026-07-01/12/belt5_120000_2.log"]
  spring = "ambiguous/2026-03-29/02/belt5_023000_1_20260329T003000Z-or-20260329T013000Z.log"
  summer = "ambiguous/2026-07-01/12/belt5_120000_2_20260701T100000Z-or-20260701T110000Z.log"
  fixed = "belt5: never changes its clock, which is taken to be on"
  missed = "(it missed the change of 2026-03-29T01:00:00Z)"
  with_table(table_of_2026, paths, () => {
    in_doubt = lines([
      "{fixed} +02:00 or +01:00 {missed}",
      "set aside: {spring}: 2026-03-29T00:30:00Z or 2026-03-29T01:30:00Z",
      "set aside: {summer}: 2026-07-01T10:00:00Z or 2026-07-01T11:00:00Z",
      "0 refiled, 0 already refiled, 2 ambiguous, 0 left alone",
    ])
    expect run_command("table logs") == CommandResult { exit_code: 1, stdout: in_doubt }

    both = "--settle {spring}=2026-03-29T00:30:00Z --settle {summer}=2026-07-01T11:00:00Z"
    expect run_command("{both} table logs") == refused(
      "--settle {spring}, {summer}: belt5 would be left alone, since "
        + "2026-07-01/11/belt5_110000Z_2_was+0100.log was refiled by a clock that no longer fits"
    )

    stdout = lines([
      "move: {spring} -> 2026-03-29/01/belt5_013000Z_1_was+0100.log",
      "move: {summer} -> 2026-07-01/11/belt5_110000Z_2_was+0100.log",
      "{fixed} +01:00 {missed}",
      "2 refiled, 0 already refiled, 0 ambiguous, 0 left alone",
      was_dry,
    ])
    expect run_command("--dry-run --settle {spring}=2026-03-29T01:30:00Z table logs")
      == CommandResult { stdout }
  })
}

test "a zone behind universal time by part of an hour is refiled into later folders"
    with scenarios {
  table = "from 2026-07-01 -02:30\n2026-11-01T04:30:00Z -03:30\nuntil 2026-12-31\n"
  paths: List<Str> = [
    "2026-11-01/01/belt1_014000_098.log",
    "2026-11-01/01/belt1_011000_099.log",
    "2026-11-01/01/belt1_011000_099.toc",
    "2026-12-31/22/belt1_220000_100.log.gz",
  ]
  with_table(table, paths, () => {
    stdout = lines([
      "move: {paths[0]} -> 2026-11-01/04/belt1_041000Z_098_was-0230.log",
      "move: {paths[1]} -> 2026-11-01/04/belt1_044000Z_099_was-0330.log",
      "move: {paths[2]} -> 2026-11-01/04/belt1_044000Z_099_was-0330.toc",
      "move: {paths[3]} -> 2027-01-01/01/belt1_013000Z_100_was-0330.log.gz",
      "belt1: changes its clock (it made the change of 2026-11-01T04:30:00Z)",
      "4 refiled, 0 already refiled, 0 ambiguous, 0 left alone",
      was_dry,
    ])
    expect run_command("--dry-run table logs") == CommandResult { stdout }
  })
}
