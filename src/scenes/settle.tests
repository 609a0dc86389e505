// --settle, which chooses a time for a file that was set aside.
import server/scenarios { CommandResult, check_concurrent, run_command }
import ./examples {
  assumed, b_aside, belt2_aside, belt2_settled, by_history, earlier_time, either_time, g_aside,
  later_time, missed_or_stopped, steady_logs, table_of_2026, was_dry,
}
import ./helpers {
  expect_arrived, folders, has_folder, lines, link, logs, move_despite_faults, refused,
  with_history, with_logs, with_table, write_logs,
}

const settle_belt2 = "--settle {belt2_aside}={later_time}"
const belt2_next = "ambiguous/2026-10-25/02/belt2_024000_8_20261025T004000Z-or-20261025T014000Z.log"

// Where each file is, and where it should end if belt2's seventh is settled in the second pass.
const settled_night: [(Str, Str)] = [
  // Its index and the next file follow it, and the one before could still be in either pass.
  (belt2_aside, belt2_settled),
  ("2026-10-25/02/belt2_023000_7.idx", "2026-10-25/01/belt2_013000Z_7_was+0100.idx"),
  (belt2_next, "2026-10-25/01/belt2_014000Z_8_was+0100.log"),
  ("2026-10-25/02/belt2_022000_6.log", belt2_previous),

  // This is the same log, sent again.
  ("2026-10-25/02/belt2_023000_7.log", "2026-10-25/02/belt2_023000_7.log"),
]

const belt2_previous =
  "ambiguous/2026-10-25/02/belt2_022000_6_20261025T002000Z-or-20261025T012000Z.log"

test "--settle refiles a file at the time given, and later runs need no --settle" with scenarios {
  with_logs([belt2_aside], () => {
    report = lines(["belt2: {assumed}", "1 refiled, 0 already refiled, 0 ambiguous, 0 left alone"])
    expect run_command("--dry-run {settle_belt2} table logs")
      == CommandResult { stdout: "move: {belt2_aside} -> {belt2_settled}\n{report}{was_dry}\n" }
    expect logs() == [(belt2_aside, belt2_aside)]

    expect run_command("{settle_belt2} table logs") == CommandResult { stdout: report }
    expect logs() == [(belt2_settled, belt2_aside)] and not has_folder("ambiguous")

    back = lines([
      "move: {belt2_settled} -> 2026-10-25/02/belt2_023000_7.log",
      "belt2: put back into local time",
      "0 refiled, 0 already refiled, 0 ambiguous, 0 left alone, 1 put back",
      was_dry,
    ])
    expect run_command("--dry-run --put-back belt2 table logs") == CommandResult { stdout: back }

    stdout = lines(["belt2: {assumed}", "0 refiled, 1 already refiled, 0 ambiguous, 0 left alone"])
    for options in ["", settle_belt2] {
      expect run_command("table logs {options}") == CommandResult { stdout }
    }

    expect run_command("--settle {belt2_aside}={earlier_time} table logs")
      == refused("--settle {belt2_aside}: the tree has no such file")
  })
}

test "--settle may be repeated, beside --clock, --history and the run's usual work" with scenarios {
  local = "2026-10-26/12/belt1_120000_9.log"
  belt4 = "ambiguous/2026-10-25/02/belt4_025959_120_20261025T005959Z-or-20261025T015959Z.log"
  gate = "ambiguous/2026-10-25/02/gate=5_020000_003_20261025T000000Z-or-20261025T010000Z.log"
  with_history(["belt4 changing"], [local, belt2_aside, belt4, gate], () => {
    stdout = lines([
      "move: {local} -> 2026-10-26/11/belt1_110000Z_9_was+0100.log",
      "move: {belt4} -> 2026-10-25/00/belt4_005959Z_120_was+0200.log",
      "move: {gate} -> 2026-10-25/01/gate=5_010000Z_003_was+0100.log",
      "belt1: {assumed}",
      "belt2: {assumed}",
      "belt4: follows its history: changing (1 file)",
      "gate=5: changes its clock (as --clock says)",
      "set aside: {belt2_aside}: {earlier_time} or {later_time}",
      "3 refiled, 0 already refiled, 1 ambiguous, 0 left alone",
      was_dry,
    ])
    settle = "--settle {gate}=2026-10-25T01:00:00Z --settle {belt4}=2026-10-25T00:59:59Z"
    expect run_command("--dry-run --clock gate=5=changing {settle} {by_history}")
      == CommandResult { exit_code: 1, stdout }
  })
}

test "a choice settles its neighbors in the same run, and its file gets the target" with scenarios {
  with_logs(settled_night.map(move => move.0), () => {
    stdout = lines([
      "belt2: {assumed}",
      "set aside: {belt2_previous}: 2026-10-25T00:20:00Z or 2026-10-25T01:20:00Z",
      "left alone: 2026-10-25/02/belt2_023000_7.log: something else is at {belt2_settled}",
      "3 refiled, 0 already refiled, 1 ambiguous, 1 left alone",
    ])
    expect run_command("{settle_belt2} table logs") == CommandResult { exit_code: 1, stdout }
    expect_arrived(settled_night)
  })
}

test "one choice settles every file of a fixed clock whose offset was in doubt" with scenarios {
  summer = "2026-07-01/12/g_120000_2.log"
  (time, offset, targets) = each(
    (
      "00:30",
      "+02:00",
      ["2026-03-29/00/g_003000Z_1_was+0200.log", "2026-07-01/10/g_100000Z_2_was+0200.log"],
    ),
    (
      "01:30",
      "+01:00",
      ["2026-03-29/01/g_013000Z_1_was+0100.log", "2026-07-01/11/g_110000Z_2_was+0100.log"],
    ),
  )
  with_logs([g_aside, summer], () => {
    expect run_command("table logs").stdout.ends_with(" 2 ambiguous, 0 left alone\n")
    stdout = lines([
      "g: never changes its clock, which is taken to be on {offset} "
        + "(it missed the change of 2026-03-29T01:00:00Z)",
      "2 refiled, 0 already refiled, 0 ambiguous, 0 left alone",
    ])
    expect run_command("--settle {g_aside}=2026-03-29T{time}:00Z table logs")
      == CommandResult { stdout }
    expect_arrived([(g_aside, targets[0]), (summer, targets[1])])
  })
}

test "a choice that can't be taken stops a run before it starts" with scenarios {
  mistyped = belt2_aside.replace("_7_", "_8_")
  wrong_clock = "--settle {belt2_aside}: that time doesn't fit the clock that --clock or --history gives the file"
  (options, message) = each(
    (
      "--settle {belt2_aside}=2026-10-25T02:30:00Z",
      "--settle {belt2_aside}=2026-10-25T02:30:00Z: that isn't one of the file's times",
    ),
    ("--settle {mistyped}={later_time}", "--settle {mistyped}: the tree has no such file"),
    (
      "{settle_belt2} --settle {mistyped}={later_time}",
      "--settle {mistyped}: the tree has no such file",
    ),
    (
      "--settle {belt2_aside}={earlier_time} {settle_belt2}",
      "{settle_belt2}: there's already a different choice for this log",
    ),
    ("{settle_belt2} --clock belt2=+02:00", wrong_clock),
    ("{settle_belt2} --history history", wrong_clock),
    ("{settle_belt2} --put-back belt1", "--settle and --put-back take a run each (see --help)"),
  )
  command = each("table logs", "--dry-run table logs")
  with_history(["belt2 +02:00"], ["2026-10-26/12/belt1_120000_9.log", belt2_aside], () => {
    before = (logs(), folders())
    expect run_command("{options} {command}") == refused(message)
    expect (logs(), folders()) == before

    stdout = lines([
      "belt1: {assumed}",
      "belt2: {assumed}",
      "set aside: {belt2_aside}: {earlier_time} or {later_time}",
      "1 refiled, 0 already refiled, 1 ambiguous, 0 left alone",
    ])
    expect run_command("table logs") == CommandResult { exit_code: 1, stdout }
  })
}

test "a file has to be set aside before it can be settled" with scenarios {
  with_logs([each("README", "2026-10-25/02/belt2_023000_7.log")], () => {
    expect run_command("{settle_belt2} table logs")
      == refused("--settle {belt2_aside}: the tree has no such file")
  })
}

test "choices that would put a machine's files out of order are refused" with scenarios {
  with_logs([b_aside, belt2_aside, belt2_next], () => {
    before = logs()
    others = "--settle {b_aside}={earlier_time} --settle {belt2_next}=2026-10-25T00:40:00Z"
    expect run_command("{others} {settle_belt2} table logs") == refused(
      "--settle {belt2_aside}, {belt2_next}: belt2 would be left alone, since the times and "
        + "counters of {belt2_settled} and 2026-10-25/00/belt2_004000Z_8_was+0200.log disagree"
    )
    expect logs() == before
  })
}

test "choices that would give a fixed clock two offsets are refused" with scenarios {
  paths: List<Str> = ["2026-03-29/02/belt5_023000_1.log", "2026-07-01/12/belt5_120000_2.log"]
  spring = "ambiguous/2026-03-29/02/belt5_023000_1_20260329T003000Z-or-20260329T013000Z.log"
  summer = "ambiguous/2026-07-01/12/belt5_120000_2_20260701T100000Z-or-20260701T110000Z.log"
  fixed = "belt5: never changes its clock, which is taken to be on"
  missed = "(it missed the change of 2026-03-29T01:00:00Z)"
  with_table(table_of_2026, paths, () => {
    in_doubt = lines([
      "{fixed} +02:00 or +01:00 {missed}",
      "set aside: {spring}: 2026-03-29T00:30:00Z or 2026-03-29T01:30:00Z",
      "set aside: {summer}: 2026-07-01T10:00:00Z or 2026-07-01T11:00:00Z",
      "0 refiled, 0 already refiled, 2 ambiguous, 0 left alone",
    ])
    expect run_command("table logs") == CommandResult { exit_code: 1, stdout: in_doubt }

    both = "--settle {spring}=2026-03-29T00:30:00Z --settle {summer}=2026-07-01T11:00:00Z"
    expect run_command("{both} table logs") == refused(
      "--settle {spring}, {summer}: belt5 would be left alone, since "
        + "2026-07-01/11/belt5_110000Z_2_was+0100.log was refiled by a clock that no longer fits"
    )

    stdout = lines([
      "move: {spring} -> 2026-03-29/01/belt5_013000Z_1_was+0100.log",
      "move: {summer} -> 2026-07-01/11/belt5_110000Z_2_was+0100.log",
      "{fixed} +01:00 {missed}",
      "2 refiled, 0 already refiled, 0 ambiguous, 0 left alone",
      was_dry,
    ])
    expect run_command("--dry-run --settle {spring}=2026-03-29T01:30:00Z table logs")
      == CommandResult { stdout }
  })
}

test "a choice is refused if a file that has arrived since rules it out" with scenarios {
  later = each("2026-10-25/02/belt2_021000_8.log", "2026-10-25/00/belt2_004000Z_8_was+0200.log")
  with_logs([belt2_aside, later], () => {
    before = logs()
    expect run_command("{settle_belt2} table logs") == refused(
      "--settle {belt2_aside}: belt2 would be left alone, since the times and counters of "
        + "{belt2_settled} and {later} disagree"
    )
    expect logs() == before
    expect run_command("--settle {belt2_aside}={earlier_time} table logs").exit_code == 0
  })
}

test "a choice is refused if its machine is waiting for --clock" with scenarios {
  aside = "ambiguous/2026-10-25/02/belt1_023000_17_{either_time}.log"
  with_logs([], () => {
    write_logs(steady_logs("2026-10-24 23:00", 30, 14, 10))
    expect run_command("--clock belt1=changing table logs").exit_code == 1
    before = logs()
    command = "--settle {aside}={earlier_time} table logs"
    expect run_command(command)
      == refused("--settle {aside}: {missed_or_stopped.replace(": left", " would be left")}")
    expect logs() == before
    expect run_command("--clock belt1=changing {command}").exit_code == 0
  })
}

test "a choice is refused if --clock doesn't fit one of its machine's refiled files"
    with scenarios {
  misfit = "2026-07-01/11/belt2_110000Z_1_was+0100.log"
  with_logs([misfit, belt2_aside], () => {
    before = logs()
    expect run_command("--clock belt2=changing {settle_belt2} table logs") == refused(
      "--settle {belt2_aside}: belt2 would be left alone, since {misfit} was refiled by a clock "
        + "that no longer fits"
    )
    expect logs() == before
  })
}

test "a choice is refused if its target is taken" with scenarios {
  command = each("table logs", "--dry-run table logs")
  other = each(belt2_settled, "{belt2_settled}/notes.txt")
  with_logs([belt2_aside, other, "2026-10-26/12/belt1_120000_9.log"], () => {
    before = logs()
    expect run_command("{settle_belt2} {command}")
      == refused("--settle {belt2_aside}: something else is at {belt2_settled}")
    expect logs() == before
  })
}

test "a choice is taken if a crash has left the file itself at its target" with scenarios {
  with_logs([belt2_aside], () => {
    link(belt2_aside, belt2_settled)
    expect run_command("{settle_belt2} table logs").exit_code == 0
    expect_arrived([(belt2_aside, belt2_settled)])
  })
}

test "whatever fails in a run with --settle, the same command ends the same" with scenarios {
  with_logs(settled_night.map(move => move.0), () => {
    expect move_despite_faults("{settle_belt2} table logs", settled_night).exit_code == 1
  })
}

test "of two runs at once that choose different times, only one is obeyed" with scenarios {
  with_logs([belt2_aside, belt2_next], () => {
    check_concurrent(
      "{settle_belt2} table logs",
      "--settle {belt2_aside}={earlier_time} table logs",
      busy: ["another run"],
    )
  })
}
