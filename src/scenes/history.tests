// --history, which says when a machine's clock was set or its counter began again.
import server/scenarios { CommandResult, run_command, write_file }
import ./examples { assumed, autumn_night, b_aside, by_history, steady_logs, was_dry }
import ./helpers { lines, logs, move_despite_faults, refused, with_history, write_logs }

const set_on_monday: List<Text> = [
  "# The baggage hall",
  "belt3 +01:00",
  "",
  "belt3 changing from 13   # set by hand on the Monday",
]

test "a machine follows its history, and one with none is read by its files" with scenarios {
  paths: List<Str> = [
    "2026-03-30/12/belt1_120000_7.log",
    "2026-03-29/01/belt3_013000_10.log",
    "2026-03-29/02/belt3_023000_11.log",
    "2026-03-30/07/belt3_073000_12.log",
    "2026-03-30/09/belt3_093000_13.log",
  ]
  with_history(set_on_monday, paths, () => {
    stdout = lines([
      "move: {paths[0]} -> 2026-03-30/10/belt1_100000Z_7_was+0200.log",
      "move: {paths[1]} -> 2026-03-29/00/belt3_003000Z_10_was+0100.log",
      "move: {paths[2]} -> 2026-03-29/01/belt3_013000Z_11_was+0100.log",
      "move: {paths[3]} -> 2026-03-30/06/belt3_063000Z_12_was+0100.log",
      "move: {paths[4]} -> 2026-03-30/07/belt3_073000Z_13_was+0200.log",
      "belt1: {assumed}",
      "belt3: follows its history: +01:00 (3 files), changing (1 file)",
      "5 refiled, 0 already refiled, 0 ambiguous, 0 left alone",
      was_dry,
    ])
    expect run_command("--dry-run {by_history}") == CommandResult { stdout }
  })
}

test "order across stretches may settle a file, or contradict the history" with scenarios {
  history: List<Text> = [
    "belt4 +02:00",
    "belt5 changing",
    "belt4 changing from 22",
    "belt5 +01:00 from 32",
    "belt6 +02:00",
    "belt6 changing from 2",
    "belt8 +01:00",
    "belt8 +02:00 from 6",
  ]
  paths: List<Str> = [
    "2026-10-25/02/belt4_025000_21.log",
    "2026-10-25/02/belt4_021000_22.log",
    "2026-10-25/02/belt5_024000_31.log",
    "2026-10-25/02/belt5_022000_32.log",
    "2026-10-25/02/belt6_020500_1.log",
    "2026-10-25/02/belt6_023000_2.log",
    "2026-06-01/12/belt8_120000_5.log",
    "2026-06-01/12/belt8_123000_6.log",
  ]
  aside = "ambiguous/2026-10-25/02/belt6_023000_2_20261025T003000Z-or-20261025T013000Z.log"
  with_history(history, paths, () => {
    stdout = lines([
      "move: {paths[0]} -> 2026-10-25/00/belt4_005000Z_21_was+0200.log",
      "move: {paths[1]} -> 2026-10-25/01/belt4_011000Z_22_was+0100.log",
      "move: {paths[2]} -> 2026-10-25/00/belt5_004000Z_31_was+0200.log",
      "move: {paths[3]} -> 2026-10-25/01/belt5_012000Z_32_was+0100.log",
      "move: {paths[4]} -> 2026-10-25/00/belt6_000500Z_1_was+0200.log",
      "move: {paths[5]} -> {aside}",
      "belt4: follows its history: +02:00 (1 file), changing (1 file)",
      "belt5: follows its history: changing (1 file), +01:00 (1 file)",
      "belt6: follows its history: +02:00 (1 file), changing (1 file)",
      "belt8: left alone, since the times and counters of {paths[6]} and {paths[7]} disagree",
      "set aside: {aside}: 2026-10-25T00:30:00Z or 2026-10-25T01:30:00Z",
      "5 refiled, 0 already refiled, 1 ambiguous, 2 left alone",
      was_dry,
    ])
    expect run_command("--dry-run {by_history}") == CommandResult { exit_code: 1, stdout }
  })
}

test "files are listed by series and then counter, and every stretch is counted" with scenarios {
  history: List<Text> = [
    "belt7 changing",
    "belt7 restart 2026-06-01T12:00:00",
    "belt7 +00:00 from 1",
    "belt7 restart 2026-06-02T00:00:00",
    "belt7 changing from 500",
  ]
  paths: List<Str> = [
    "2026-06-01/11/belt7_110000_9998.log",
    "2026-06-01/11/belt7_115959_9999.log",
    "2026-06-01/12/belt7_120000_0000.log",
    "2026-06-01/15/belt7_150000_0001.log",
    "2026-06-02/08/belt7_080000_0001.log",
  ]
  with_history(history, paths, () => {
    stdout = lines([
      "move: {paths[0]} -> 2026-06-01/09/belt7_090000Z_9998_was+0200.log",
      "move: {paths[1]} -> 2026-06-01/09/belt7_095959Z_9999_was+0200.log",
      "move: {paths[2]} -> 2026-06-01/10/belt7_100000Z_0000_was+0200.log",
      "move: {paths[3]} -> 2026-06-01/15/belt7_150000Z_0001_was+0000.log",
      "move: {paths[4]} -> 2026-06-02/08/belt7_080000Z_0001_was+0000.log",
      "belt7: follows its history: changing (2 files), changing (1 file), +00:00 (1 file), "
        + "+00:00 (1 file), changing (0 files)",
      "5 refiled, 0 already refiled, 0 ambiguous, 0 left alone",
      was_dry,
    ])
    expect run_command("--dry-run {by_history}") == CommandResult { stdout }
  })
}

test "a machine that was refiled against its history has to be put back first" with scenarios {
  paths: List<Str> = [
    "2026-03-29/00/belt3_003000Z_10_was+0100.log",
    "2026-03-29/01/belt3_013000Z_11_was+0100.log",
    "2026-03-30/06/belt3_063000Z_12_was+0100.log",
    "2026-03-30/08/belt3_083000Z_13_was+0100.log",
    "2026-03-30/10/belt3_103000_14.log",
  ]
  with_history(set_on_monday, paths, () => {
    before = logs()
    refusal = lines([
      "belt3: left alone, since {paths[3]} was refiled by a clock that no longer fits",
      "0 refiled, 4 already refiled, 0 ambiguous, 1 left alone",
    ])
    expect run_command(by_history) == CommandResult { exit_code: 1, stdout: refusal }
    expect logs() == before

    back = lines([
      "belt3: put back into local time",
      "0 refiled, 0 already refiled, 0 ambiguous, 0 left alone, 4 put back, 1 already back",
    ])
    expect run_command("--put-back belt3 table logs") == CommandResult { stdout: back }

    for counts in ["5 refiled, 0 already refiled", "0 refiled, 5 already refiled"] {
      stdout = lines([
        "belt3: follows its history: +01:00 (3 files), changing (2 files)",
        "{counts}, 0 ambiguous, 0 left alone",
      ])
      expect run_command(by_history) == CommandResult { stdout }
      expect logs().has(("2026-03-30/07/belt3_073000Z_13_was+0200.log", paths[3]))
    }
  })
}

test "a restart just after the repeated hour leaves too few steps for a pace" with scenarios {
  history: List<Text> = [
    "belt1 changing",
    "belt1 restart 2026-10-24T20:00:00",
    "belt2 changing",
    "belt2 restart 2026-10-25T05:00:00",
  ]
  with_history(history, ["2026-10-24/12/belt1_120000_500.log"], () => {
    first_pass = steady_logs("2026-10-24 20:30", 60, 7, 10)
    write_logs(first_pass + steady_logs("2026-10-25 02:30", 60, 7, 17))
    restarted = first_pass
      + steady_logs("2026-10-25 02:30", 60, 3, 17)
      + steady_logs("2026-10-25 05:30", 60, 4, 0)
    write_logs(restarted.map(path => path.replace("belt1", "belt2")))

    aside = "set aside: ambiguous/2026-10-25/02/belt2_023000"
    either =
      "20261025T003000Z-or-20261025T013000Z.log: 2026-10-25T00:30:00Z or 2026-10-25T01:30:00Z"
    stdout = lines([
      "belt1: follows its history: changing (1 file), changing (14 files)",
      "belt2: follows its history: changing (10 files), changing (4 files)",
      "{aside}_16_{either}",
      "{aside}_17_{either}",
      "27 refiled, 0 already refiled, 2 ambiguous, 0 left alone",
    ])
    expect run_command(by_history) == CommandResult { exit_code: 1, stdout }
  })
}

test "a stretch's count has no commas" with scenarios {
  with_history(["belt1 +01:00", "belt1 changing from 1260"], [], () => {
    write_logs(steady_logs("2026-01-10 00:00", 1, 1_261, 0))
    expect run_command("--dry-run {by_history}").stdout
      .contains("\nbelt1: follows its history: +01:00 (1260 files), changing (1 file)\n")
  })
}

test "an empty history changes nothing, and --clock may name another machine" with scenarios {
  with_history([], autumn_night, () => {
    expect run_command("--dry-run {by_history}") == run_command("--dry-run table logs")

    write_file("history", "a changing")
    stdout = lines([
      "a: follows its history: changing (2 files)",
      "b: never changes its clock, which is taken to be on +01:00 (as --clock says)",
      "3 refiled, 0 already refiled, 0 ambiguous, 0 left alone",
    ])
    expect run_command("--clock b=+01:00 {by_history}") == CommandResult { stdout }
  })
}

test "a history's first bad line stops a run before it starts" with scenarios {
  history: List<Text> = [
    "# The baggage hall",
    "belt7 changing",
    "belt7 restart 2026-10-25T02:30:00",
    "belt7",
  ]
  with_history(history, ["2026-06-01/11/belt7_110000_9998.log"], () => {
    before = logs()
    expect run_command(by_history)
      == refused("history:3: a restart can't be at a time that the clocks repeat")
    expect logs() == before
  })
}

test "a missing history, or a mistake in its options, stops a run before it starts" with scenarios {
  (history, options, message) = each(
    ("a changing", "--history other", "other: no such file or folder"),
    ("a changing\nc +01:00", "--history history", "the tree has no files from c"),
    ("a changing", "--history history --clock a=changing", "--clock and --history both name a"),
    ("", "--history history --put-back a", "--history and --put-back take a run each (see --help)"),
    ("", "--history history --history history", "--history was given twice (see --help)"),
  )
  with_history([history], autumn_night, () => {
    before = logs()
    expect run_command("{options} table logs") == refused(message)
    expect logs() == before
  })
}

test "whatever fails in a run with a history, another run ends the same" with scenarios {
  history: List<Text> = ["b changing", "b +02:00 from 2", "b restart 2026-10-25T03:00:00"]
  moves: List<(Str, Str)> = [
    (b_aside, "2026-10-25/00/b_003000Z_1_was+0200.log"),
    ("2026-10-25/02/b_024000_2.log", "2026-10-25/00/b_004000Z_2_was+0200.log"),
    ("2026-10-25/04/b_041000_1.log", "2026-10-25/02/b_021000Z_1_was+0200.log"),
  ]
  with_history(history, moves.map(move => move.0), () => {
    expect move_despite_faults(by_history, moves).exit_code == 0
  })
}
