// --put-back, which returns a machine's files to local time.
import server/scenarios { CommandResult, run_command }
import ./examples { crossing_night, crossing_night_refiled, g_aside }
import ./helpers {
  has_folder, lines, logs, move_despite_faults, refused, rerun_after_faults, with_logs,
}

test "putting a machine back restores its paths, so that it can be refiled afresh" with scenarios {
  with_logs(crossing_night, () => {
    before = logs()
    expect run_command("table logs").exit_code == 1
    stdout = lines([
      "a: put back into local time",
      "0 refiled, 0 already refiled, 0 ambiguous, 0 left alone, 4 put back",
    ])
    expect run_command("table logs --put-back a") == CommandResult { stdout }
    expect logs().has(crossing_night_refiled[4]) and not has_folder("2026-10-24")
    expect run_command("table logs --put-back a --put-back b").exit_code == 0
    expect logs() == before and not has_folder("ambiguous")

    expect run_command("table logs").exit_code == 1
    expect logs() == crossing_night_refiled
    expect run_command("table logs --put-back a --clock a=changing").exit_code == 2
    expect run_command("table logs --put-back c") == refused("the tree has no files from c")
  })
}

test "a file that's already back isn't said to be left alone" with scenarios {
  with_logs(["2026-07-01/12/a_120000_1.log", "2026-07-01/11/a_110000Z_2_was+0200.log"], () => {
    stdout = lines([
      "a: put back into local time",
      "0 refiled, 0 already refiled, 0 ambiguous, 0 left alone, 1 put back, 1 already back",
    ])
    expect run_command("table logs --put-back a") == CommandResult { stdout }
  })
}

test "whatever fails while files are put back, another run finishes that" with scenarios {
  with_logs(crossing_night, () => {
    before = logs()
    expect run_command("table logs").exit_code == 1
    expect rerun_after_faults("table logs --put-back a --put-back b", () => {}).exit_code == 0
    expect logs() == before
  })
}

test "whatever fails, putting back overwrites no file that was sent again" with scenarios {
  moves: List<(Str, Str)> = [
    ("2026-03-29/00/f_003000Z_1_was+0100.log", "2026-03-29/01/f_013000_1.log"),
    ("2026-03-29/01/f_013000Z_2_was+0100.log", "2026-03-29/01/f_013000Z_2_was+0100.log"),
    ("2026-03-29/02/f_023000_2.log", "2026-03-29/02/f_023000_2.log"),
    (g_aside, "2026-03-29/02/g_023000_1.log"),
  ]
  with_logs(moves.map(move => move.0), () => {
    expect move_despite_faults("table logs --put-back f --put-back g", moves).exit_code == 1
  })
}
