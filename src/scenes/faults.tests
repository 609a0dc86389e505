// A plain run on a disk that fails or lacks something, or that others use at the same time. Each
// option's faults are tried in its own file.
import server/scenarios { check_concurrent, main_host, read_file, run_command, write_file }
import ./examples { autumn_night, b_aside, crossing_night, crossing_night_refiled, g_aside }
import ./helpers {
  has_folder, link, logs, move_despite_faults, on_each_kind_of_disk, rerun_after_faults,
  run_with_each_pause, with_logs,
}

type Lack = permissions | trust_in_root | folder_syncs | safe_renames

// A tree that an earlier run has been through, by where each file is and where it should end.
const second_night: [(Str, Str)] = [
  // Machine b's file comes back from the ambiguous folder, since a later one settles it.
  (b_aside, "2026-10-25/00/b_003000Z_1_was+0200.log"),
  ("2026-10-25/02/b_021500_2.log", "2026-10-25/01/b_011500Z_2_was+0100.log"),

  // Machine f's clock is fixed. Its second file goes where another has already been refiled, and
  // has an index with the same counter.
  ("2026-03-29/01/f_013000_1.log", "2026-03-29/00/f_003000Z_1_was+0100.log"),
  ("2026-03-29/02/f_023000_2.idx", "2026-03-29/01/f_013000Z_2_was+0100.idx"),
  ("2026-03-29/02/f_023000_2.log", "2026-03-29/02/f_023000_2.log"),
  ("2026-03-29/01/f_013000Z_2_was+0100.log", "2026-03-29/01/f_013000Z_2_was+0100.log"),
  ("2026-10-25/02/f_023000_3.log", "2026-10-25/01/f_013000Z_3_was+0100.log"),

  // Machine g's clock is fixed on either offset, and its file's target is taken.
  ("2026-03-29/02/g_023000_1.log", "2026-03-29/02/g_023000_1.log"),
  (g_aside, g_aside),

  // Machine x's files are out of order, and the last of these isn't a log.
  ("2026-10-25/03/x_030000_2.log", "2026-10-25/03/x_030000_2.log"),
  ("2026-10-25/03/x_031000_1.log", "2026-10-25/03/x_031000_1.log"),
  ("2026-10-25/02/notes.txt", "2026-10-25/02/notes.txt"),
]

test "a disk that lacks what a local one has can be refiled" with scenarios {
  lack = each(Lack.all)
  with_logs(crossing_night, () => {
    main_host().edit_disk(disk => match lack {
      :permissions => disk.fixed_mode = 0o777
      :trust_in_root => disk.mapped_user = 65_534
      :folder_syncs => disk.can_sync_folders = false
      :safe_renames => {
        disk.supports_new_renames = false
        disk.supports_links = false
      }
    })

    expect run_command("table logs").exit_code == 1
    expect logs() == crossing_night_refiled
  })
}

test "a disk that fails stops the run, which says to run it again" with scenarios {
  with_logs(crossing_night, () => {
    main_host().edit_disk(disk => { disk.failing_syncs = 1 })
    failed = run_command("table logs")
    expect failed.exit_code == 3 and failed.stderr.ends_with(". Run it again to finish.\n")
    expect run_command("table logs").exit_code == 1
    expect logs() == crossing_night_refiled
  })
}

test "whatever fails, no log is lost, and another run ends with the same tree" with scenarios {
  with_logs(crossing_night, () => {
    last_run = rerun_after_faults("table logs", () => {
      expect Set.of(logs().map(log => log.1[..])) == Set.of(crossing_night)
    })

    expect last_run.exit_code == 1 and last_run.stdout.ends_with(" 1 ambiguous, 0 left alone\n")
    expect logs() == crossing_night_refiled
    expect not has_folder("2026-10-25/03")
  })
}

test "whatever fails in a tree that's partly refiled, another run ends the same" with scenarios {
  with_logs(second_night.map(move => move.0), () => {
    last_run = move_despite_faults("table logs", second_night)
    expect last_run.exit_code == 1 and last_run.stdout.ends_with(" 1 ambiguous, 5 left alone\n")
    expect not has_folder("ambiguous/2026-10-25")
  })
}

test "whatever fails after a crash has left a file with both names, it keeps one" with scenarios {
  from = "2026-07-01/12/a_120000_1.log"
  to = "2026-07-01/10/a_100000Z_1_was+0200.log"
  with_logs([from], () => {
    link(from, to)
    expect move_despite_faults("table logs", [(from, to)]).exit_code == 0
  })
}

test "a file that appears at a target in the middle of a run is never replaced" with scenarios {
  from = "2026-07-01/12/a_120000_1.log"
  to = "2026-07-01/10/a_100000Z_1_was+0200.log"
  with_logs([from], () => {
    on_each_kind_of_disk()
    (_, was_free) = run_with_each_pause(() => {
      is_free = read_file("logs/{to}") is none
      if is_free { write_file("logs/{to}", "newcomer") }
      is_free
    })

    expect logs() == if was_free == true { [(to, "newcomer"), (from, from)] } else { [(to, from)] }
  })
}

test "two runs at once act as if one ran after the other" with scenarios {
  first = each("table logs", "--dry-run table logs")
  second = each("table logs", "--dry-run table logs")
  with_logs(autumn_night, () => check_concurrent(first, second, busy: ["another run"]))
}
