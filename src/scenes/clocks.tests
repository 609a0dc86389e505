// The clock that a machine is found to have, and --clock.
import server/scenarios { CommandResult, run_command, write_file }
import ./examples {
  assumed, autumn_night, b_aside, by_history, earlier_time, either_time, later_time,
  missed_or_stopped, steady_logs, table_of_2026, was_dry,
}
import ./helpers { lines, logs, move_despite_faults, refused, with_logs, with_table, write_logs }

const fixed_on_winter = "belt1: never changes its clock, which is taken to be on +01:00"

test "a machine that never changed its clock is reported, and shifted by its own" with scenarios {
  with_logs(
    ["2026-03-29/01/a_013000_1", "2026-03-29/02/a_023000_2", "2026-07-01/12/a_120000_3"],
    () => {
      stdout = lines([
        "a: never changes its clock, which is taken to be on +01:00 "
          + "(it missed the change of 2026-03-29T01:00:00Z)",
        "3 refiled, 0 already refiled, 0 ambiguous, 0 left alone",
      ])
      expect run_command("table logs") == CommandResult { stdout }
      expect logs()[2].0 == "2026-07-01/11/a_110000Z_3_was+0100"
    },
  )
}

test "each machine's line says what its clock rests on, or why it's left alone" with scenarios {
  paths: List<Str> = [
    "1970-01-01/00/belt1_000005_1.log",
    "2026-07-01/12/belt1_120000_2.log",
    "2026-03-29/02/belt2_023000_1.log",
    "2026-10-25/02/belt2_024000_2.log",
    "2026-10-25/02/belt2_020500_3.log",
    "2026-03-29/02/belt3_023000_1.log",
    "2026-12-01/10/belt4_100000Z_1_was+0200.log",
    "2026-12-02/12/belt4_120000_2.log",
    "2026-10-25/02/belt6_023000_1.log",
    "2026-10-25/02/belt7_023000_1.log",
  ]
  with_table(table_of_2026, paths, () => {
    write_file("history", "belt7 +01:00\n")
    stdout = lines([
      "move: {paths[7]} -> 2026-12-02/10/belt4_100000Z_2_was+0200.log",
      "move: {paths[8]} -> 2026-10-25/01/belt6_013000Z_1_was+0100.log",
      "move: {paths[9]} -> 2026-10-25/01/belt7_013000Z_1_was+0100.log",
      "belt1: left alone, since the table doesn't cover {paths[0]}",
      "belt2: left alone, since it seems to have made the change of 2026-10-25T01:00:00Z, but "
        + "missed that of 2026-03-29T01:00:00Z",
      "belt3: left alone, since {paths[5]} has a time that the clocks skipped",
      "belt4: never changes its clock, which is taken to be on +02:00 (as in an earlier run)",
      "belt6: never changes its clock, which is taken to be on +01:00 (as --clock says)",
      "belt7: follows its history: +01:00 (1 file)",
      "3 refiled, 1 already refiled, 0 ambiguous, 6 left alone",
      was_dry,
    ])
    expect run_command("--dry-run --clock belt3=changing --clock belt6=+01:00 {by_history}")
      == CommandResult { exit_code: 1, stdout }
    expect run_command("--clock belt7=+01:00 {by_history}")
      == refused("--clock and --history both name belt7")
  })
}

test "a machine that's stopped for the autumn change isn't filed an hour off" with scenarios {
  with_logs([], () => {
    // It's off for the second 02:00 to 03:00.
    write_logs(steady_logs("2026-10-24 23:00", 10, 42, 1))
    before = logs()
    stdout = lines([missed_or_stopped, "0 refiled, 0 already refiled, 0 ambiguous, 42 left alone"])
    expect run_command("table logs") == CommandResult { exit_code: 1, stdout }
    expect logs() == before
  })
}

test "a machine that may have been stopped waits for --clock, and holds up no other"
    with scenarios {
  with_logs(["2026-10-25/12/belt2_120000_7.log"], () => {
    write_logs(steady_logs("2026-10-24 23:00", 30, 14, 10))
    refusal = lines([
      missed_or_stopped,
      "belt2: {assumed}",
      "1 refiled, 0 already refiled, 0 ambiguous, 14 left alone",
    ])
    expect run_command("table logs") == CommandResult { exit_code: 1, stdout: refusal }

    aside = "set aside: ambiguous/2026-10-25/02/belt1"
    stdout = lines([
      "belt1: changes its clock (as --clock says)",
      "belt2: {assumed}",
      "{aside}_020000_16_20261025T000000Z-or-20261025T010000Z.log: "
        + "2026-10-25T00:00:00Z or 2026-10-25T01:00:00Z",
      "{aside}_023000_17_20261025T003000Z-or-20261025T013000Z.log: "
        + "2026-10-25T00:30:00Z or 2026-10-25T01:30:00Z",
      "12 refiled, 1 already refiled, 2 ambiguous, 0 left alone",
    ])
    expect run_command("--clock belt1=changing table logs")
      == CommandResult { exit_code: 1, stdout }
  })
}

test "a machine that missed only autumn waits if its refiled files fit a changing clock"
    with scenarios {
  refiled: List<Str> = [
    "2026-10-24/21/belt1_210000Z_10_was+0200.log",
    "2026-10-24/21/belt1_213000Z_11_was+0200.log",
    "2026-10-24/22/belt1_220000Z_12_was+0200.log",
    "2026-10-24/22/belt1_223000Z_13_was+0200.log",
  ]
  with_logs(refiled, () => {
    write_logs(steady_logs("2026-10-25 01:00", 30, 10, 14))
    stdout = lines([missed_or_stopped, "0 refiled, 4 already refiled, 0 ambiguous, 10 left alone"])
    expect run_command("table logs") == CommandResult { exit_code: 1, stdout }
  })
}

test "a machine that missed only autumn is refiled if its refiled files fit only a fixed clock"
    with scenarios {
  refiled: List<Str> = [
    "2026-10-24/22/belt1_220000Z_10_was+0100.log",
    "2026-10-24/22/belt1_223000Z_11_was+0100.log",
    "2026-10-24/23/belt1_230000Z_12_was+0100.log",
    "2026-10-24/23/belt1_233000Z_13_was+0100.log",
  ]
  with_logs(refiled, () => {
    write_logs(steady_logs("2026-10-25 01:00", 30, 10, 14))
    stdout = lines([
      "{fixed_on_winter} (it missed the change of 2026-10-25T01:00:00Z)",
      "10 refiled, 4 already refiled, 0 ambiguous, 0 left alone",
    ])
    expect run_command("table logs") == CommandResult { stdout }
  })
}

test "a machine that missed both spring and autumn is refiled as a fixed clock" with scenarios {
  with_logs(["2026-03-29/01/belt1_013000_1.log", "2026-03-29/02/belt1_020000_2.log"], () => {
    write_logs(steady_logs("2026-10-23 23:00", 30, 62, 10_000))
    stdout = lines([
      "{fixed_on_winter} (it missed the change of 2026-03-29T01:00:00Z)",
      "64 refiled, 0 already refiled, 0 ambiguous, 0 left alone",
    ])
    expect run_command("table logs") == CommandResult { stdout }
  })
}

test "a fixed clock is found though its counter rises fast and files are lost" with scenarios {
  var belt1 = steady_logs("2026-03-28 20:30", 60, 13, 0, step: 2_000)
  var belt2 = steady_logs("2026-03-28 20:30", 60, 14, 0, step: 1_000, machine: "belt2")
  belt1.remove_range(6, 7)
  belt2.remove_range(6, 8)
  paths = belt1 + belt2
  with_logs([], () => {
    write_logs(paths)
    missed = "{fixed_on_winter} (it missed the change of 2026-03-29T01:00:00Z)"
    stdout = lines([
      missed,
      missed.replace("belt1", "belt2"),
      "24 refiled, 0 already refiled, 0 ambiguous, 0 left alone",
    ])
    expect run_command("table logs") == CommandResult { stdout }
    expect logs().all(log => log.0.ends_with("_was+0100.log"))
    expect logs().has(("2026-03-29/02/belt1_023000Z_14000_was+0100.log", paths[6]))
  })
}

test "in autumn, a fast counter's fixed clock waits, and its changing one is settled"
    with scenarios {
  fixed = steady_logs("2026-10-24 20:30", 60, 13, 0, step: 2_000)
  changing = steady_logs("2026-10-24 20:30", 60, 7, 0, step: 2_000, machine: "belt2")
    + steady_logs("2026-10-25 02:30", 60, 7, 14_000, step: 2_000, machine: "belt2")
  with_logs([], () => {
    write_logs(fixed + changing)
    stdout = lines([
      missed_or_stopped,
      "belt2: changes its clock (it made the change of 2026-10-25T01:00:00Z)",
      "14 refiled, 0 already refiled, 0 ambiguous, 13 left alone",
    ])
    expect run_command("table logs") == CommandResult { exit_code: 1, stdout }
    expect logs().has(("2026-10-25/00/belt2_003000Z_12000_was+0200.log", changing[6]))
    expect logs().has(("2026-10-25/01/belt2_013000Z_14000_was+0100.log", changing[7]))
  })
}

test "the operator can say what a machine's clock does" with scenarios {
  with_logs(autumn_night, () => {
    result = run_command("table logs --clock b=+01:00 --clock a=changing")
    stdout = lines([
      "a: changes its clock (as --clock says)",
      "b: never changes its clock, which is taken to be on +01:00 (as --clock says)",
      "3 refiled, 0 already refiled, 0 ambiguous, 0 left alone",
    ])
    expect result == CommandResult { stdout }
    expect logs().has(("2026-10-25/01/b_013000Z_1_was+0100.log", autumn_night[2]))
  })
}

test "--clock never shifts a refiled file again" with scenarios {
  with_logs(["2026-07-01/12/a_120000_1.log"], () => {
    expect run_command("table logs").exit_code == 0
    before = logs()
    stdout = lines([
      "a: left alone, since {before[0].0} was refiled by a clock that no longer fits",
      "0 refiled, 1 already refiled, 0 ambiguous, 0 left alone",
    ])
    expect run_command("table logs --clock a=+01:00") == CommandResult { exit_code: 1, stdout }
    expect logs() == before
  })
}

test "a machine that was refiled against --clock has to be put back first" with scenarios {
  aside = "ambiguous/2026-10-25/02/belt1_023000_2_{either_time}.log"
  paths: List<Str> = [
    "2026-10-24/23/belt1_233000Z_1_was+0200.log",
    aside,
    "2026-10-25/02/belt1_023000Z_3_was+0100.log",
    "2026-10-25/03/belt1_033000Z_4_was+0100.log",
    "2026-10-25/05/belt1_053000_5.log",
    "2026-07-01/11/belt2_110000Z_1_was+0100.log",
    "2026-07-01/13/belt2_130000_2.log",
  ]
  command = "--clock belt1=+02:00 --clock belt2=+01:00 table logs"
  belt2 = "belt2: never changes its clock, which is taken to be on +01:00 (as --clock says)"
  with_logs(paths, () => {
    refusal = lines([
      "belt1: left alone, since {paths[2]} was refiled by a clock that no longer fits",
      belt2,
      "set aside: {aside}: {earlier_time} or {later_time}",
      "1 refiled, 4 already refiled, 1 ambiguous, 1 left alone",
    ])
    expect run_command(command) == CommandResult { exit_code: 1, stdout: refusal }

    back = lines([
      "belt1: put back into local time",
      "0 refiled, 0 already refiled, 0 ambiguous, 0 left alone, 4 put back, 1 already back",
    ])
    expect run_command("--put-back belt1 table logs") == CommandResult { stdout: back }

    stdout = lines([
      "belt1: never changes its clock, which is taken to be on +02:00 (as --clock says)",
      belt2,
      "5 refiled, 2 already refiled, 0 ambiguous, 0 left alone",
    ])
    expect run_command(command) == CommandResult { stdout }
  })
}

test "a mistake in --clock stops a run before it starts" with scenarios {
  with_logs(autumn_night, () => {
    before = logs()
    expect run_command("table logs --clock c=changing") == refused("the tree has no files from c")
    expect run_command("table logs --clock a=changing --clock a=+01:00")
      == refused("--clock is given twice for a")
    for setting in ["a", "a=", "a=+25:00"] {
      expect run_command("table logs --clock {setting}")
        == refused("--clock {setting}: expected MACHINE=changing or MACHINE=+HH:MM")
    }

    expect logs() == before
  })
}

test "whatever fails in a run that's told of a clock, another run ends the same" with scenarios {
  moves: List<(Str, Str)> = [
    (b_aside, "2026-10-25/01/b_013000Z_1_was+0100.log"),
    ("2026-10-25/01/b_013000_0.log", "2026-10-25/00/b_003000Z_0_was+0100.log"),
  ]
  with_logs(moves.map(move => move.0), () => {
    expect move_despite_faults("table logs --clock b=+01:00", moves).exit_code == 0
  })
}
