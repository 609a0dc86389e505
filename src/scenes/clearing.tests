// Which empty folders a run removes.
import server/scenarios { read_file, run_command }
import ./examples { b_aside, belt2_settled }
import ./helpers {
  Access, folders, has_folder, logs, make_folders, run_with_each_pause, set_access, set_clock,
  with_logs,
}

fn is_in(path: Str, folder: Str) -> Bool { "{path}/".starts_with("{folder}/") }

test "runs remove the empty folders that logs left or that they made, and no other" with scenarios {
  paths: List<Str> = [
    "2026-07-01/00/a_003000_1.log",
    "2026-07-01/12/a_120000_2.log",
    "2026-10-25/02/b_023000_1.log",
  ]
  prepared = each(
    "2026-06-30",
    "2026-06-30/22",
    "2026-07-01/10",
    "2026-07-01/11",
    "2026-10-25/01",
    "2026-12-01",
    "ambiguous",
    "ambiguous/2026-07-01",
    "ambiguous/2026-07-01/10",
    "ambiguous/2026-07-01/12",
    "ambiguous/2026-10-25",
    "ambiguous/2026-10-25/02",
    "ambiguous/2026-10-25/03",
  )
  can_move = each(true, false)
  with_logs(paths, () => {
    make_folders([prepared])
    if not can_move {
      for path in paths {
        set_access(path.cut_last('/').0, Access { user: 0, group: 0, mode: 0o555 })
      }
    }

    var unused = folders()
    for options in ["", "", "--clock b=+01:00", "--clock b=+01:00", "--put-back a --put-back b"] {
      unused.retain(folder => not logs().any(log => is_in(log.0, folder)))
      expect run_command("table logs {options}").stderr == ""

      kept = logs().map(log => log.0) + unused
      for folder in unused { expect has_folder(folder) }
      for folder in folders() { expect kept.any(path => is_in(path, folder)) }
    }
  })
}

test "an empty ambiguous folder that no log was in stays" with scenarios {
  with_logs(["2026-07-01/12/b_120000_1.log"], () => {
    make_folders(["ambiguous"])
    expect run_command("table logs").exit_code == 0
    expect folders() == ["2026-07-01", "2026-07-01/10", "ambiguous"]
  })
}

test "a run clears what an interrupted one left of the ambiguous folder" with scenarios {
  fixed: List<Str> = [
    "2026-03-29/01/g_013000Z_1_was+0100.log",
    "2026-07-01/11/g_110000Z_2_was+0100.log",
  ]
  left = each("2026-03-29/02", "2026-07-01/12", "2026-10-25/02", "2026-10-25")
  with_logs(fixed + [belt2_settled], () => {
    make_folders(["ambiguous/{left}"])
    expect run_command("table logs").exit_code == 0
    expect not has_folder("ambiguous")
  })
}

test "the folder that the machines are writing in stays, until it's older" with scenarios {
  with_logs(["2026-07-01/12/a_120000_1.log"], () => {
    set_clock("2026-07-01 10:05")
    expect run_command("table logs").exit_code == 0
    expect logs() == [("2026-07-01/10/a_100000Z_1_was+0200.log", "2026-07-01/12/a_120000_1.log")]
    expect has_folder("2026-07-01/12")

    set_clock("2026-07-03 00:00")
    expect run_command("table logs").exit_code == 0
    expect not has_folder("2026-07-01/12")
  })
}

test "just the folders of yesterday, today and tomorrow stay once they're empty" with scenarios {
  // The file leaves the 15th, either way.
  (options, from, to) = each(
    ("", "2026-07-15/00/a_003000_1.log", "2026-07-14/22/a_223000Z_1_was+0200.log"),
    ("--put-back a", "2026-07-15/22/a_223000Z_1_was+0200.log", "2026-07-16/00/a_003000_1.log"),
  )
  today = each(12..=18)
  time = each("00:00", "23:59")
  with_logs([from], () => {
    set_clock("2026-07-{today} {time}")
    expect run_command("table logs {options}").exit_code == 0
    expect logs() == [(to, from)]
    expect has_folder("2026-07-15") == (14 <= today <= 16)
    expect has_folder(from.cut_last('/').0) == (14 <= today <= 16)
  })
}

test "whenever midnight passes during a run, it then spares the new tomorrow" with scenarios {
  with_logs(["2026-07-15/12/a_120000_1.log"], () => {
    set_clock("2026-07-13 23:59")
    (_, had_log) = run_with_each_pause(() => {
      set_clock("2026-07-14 00:00")
      read_file("logs/2026-07-15/12/a_120000_1.log") is not none
    })

    if had_log == true { expect has_folder("2026-07-15/12") }
  })
}

test "drafts and ambiguous folders are cleared even if they're today's" with scenarios {
  with_logs([b_aside, "2026-10-25/02/b_021500_2.log"], () => {
    make_folders(["2026-10-25/00", "2026-10-25/01", "2026-10-25/.refile-draft", ".refile-draft"])
    set_clock("2026-10-25 01:20")
    expect run_command("table logs").exit_code == 0
    expect folders() == ["2026-10-25", "2026-10-25/00", "2026-10-25/01", "2026-10-25/02"]
  })
}
