// The folders that a run makes, and the owners and modes that it gives them.
import server/scenarios { main_host, run_command }
import ./examples { crossing_night }
import ./helpers {
  Access, access_of, folders, has_folder, logs, make_folders, on_each_kind_of_disk,
  rerun_after_faults, run_with_each_pause, set_access, with_logs,
}

const day_access = Access { user: 1_001, group: 2_001, mode: 0o751 }
const midnight_access = Access { user: 1_002, group: 2_002, mode: 0o2750 }
const repeated_access = Access { user: 1_003, group: 2_003, mode: 0o1770 }

fn with_three_owners(scene: fn()) {
  with_logs(crossing_night, () => {
    set_access("2026-10-25", day_access)
    set_access("2026-10-25/00", midnight_access)
    set_access("2026-10-25/02", repeated_access)
    scene()
  })
}

// Expects just these folders, so that none that was half made is left behind.
fn expect_three_owners() {
  expected: List<(Text, Access?)> = [
    ("2026-10-24", day_access),
    ("2026-10-24/22", midnight_access),
    ("2026-10-25", day_access),
    ("2026-10-25/00", midnight_access),  // It was there, and got a file from another owner's.
    ("2026-10-25/01", repeated_access),
    ("2026-10-25/02", repeated_access),  // So did this.
    ("ambiguous", day_access),
    ("ambiguous/2026-10-25", day_access),
    ("ambiguous/2026-10-25/02", repeated_access),
  ]
  expect folders().map(folder => (folder, access_of(folder))) == expected
}

test "root gives a new folder the owner of the one that its first file leaves" with scenarios {
  with_three_owners(() => {
    expect run_command("table logs").exit_code == 1
    expect_three_owners()
  })
}

test "a user keeps a folder that it can't give away, and opens it to no other group"
    with scenarios {
  (old_folder, new_folder) = each(
    // It can't give a folder away, but the group is its own.
    (
      Access { user: 1_001, group: 100, mode: 0o2770 },
      Access { user: 1_000, group: 100, mode: 0o2770 },
    ),
    // It isn't in the group, whose rights mustn't pass to its own.
    (
      Access { user: 1_000, group: 2_001, mode: 0o750 },
      Access { user: 1_000, group: 100, mode: 0o700 },
    ),
    // It isn't in the group, which has no more rights than anyone.
    (
      Access { user: 1_000, group: 2_001, mode: 0o755 },
      Access { user: 1_000, group: 100, mode: 0o755 },
    ),
  )
  has_faults = each(false, true)
  with_logs(["2026-07-01/12/a_120000_1.log"], () => {
    set_access("2026-07-01/12", old_folder)
    main_host().edit_disk(disk => {
      disk.user = 1_000
      disk.group = 100
    })

    if has_faults {
      simulate(() => { _ = run_command("table logs") })
    }

    expect run_command("table logs").exit_code == 0
    expect access_of("2026-07-01/10") == new_folder
  })
}

test "a folder that can't be made holds up only its own files" with scenarios {
  with_logs(
    ["2026-07-01/10", "2026-07-01/12/a_120000_1.log", "2026-07-01/13/a_130000_2.log"],
    () => {
      expect run_command("table logs").stdout
        .ends_with("\n1 refiled, 0 already refiled, 0 ambiguous, 2 left alone\n")
      expect logs().map(log => log.0) == [
        "2026-07-01/10", "2026-07-01/11/a_110000Z_2_was+0200.log", "2026-07-01/12/a_120000_1.log",
      ]
    },
  )
}

test "a log is refiled if a machine makes its target folder at any point in a run" with scenarios {
  from = "2026-07-02/00/a_003000_1.log"
  made = each("2026-07-01", "2026-07-01/22")
  with_logs([from], () => {
    on_each_kind_of_disk()
    (result, was_first) = run_with_each_pause(() => {
      if has_folder(made) { return false }
      make_folders([made])
      set_access(made, midnight_access)
      true
    })

    expect result.exit_code == 0
    expect logs() == [("2026-07-01/22/a_223000Z_1_was+0200.log", from)]
    expect folders() == ["2026-07-01", "2026-07-01/22"]
    if was_first == true { expect access_of(made) == midnight_access }
  })
}

test "a disk fault just after a folder is made doesn't leave it to the runner" with scenarios {
  hour = Access { user: 1_002, group: 2_002, mode: 0o2750 }
  changes_before_fault = each(2, 1)
  with_logs(["2026-07-01/12/a_120000_1.log"], () => {
    set_access("2026-07-01/12", hour)
    main_host().edit_disk(disk => { disk.failing_changes = [changes_before_fault] })
    expect run_command("table logs").exit_code == 3
    expect run_command("table logs").exit_code == 0
    expect access_of("2026-07-01/10") == hour
  })
}

test "whatever fails, another run ends with the same folders, owners and modes" with scenarios {
  with_three_owners(() => {
    last_run = rerun_after_faults("table logs", () => {})
    expect last_run.stdout.ends_with(" 1 ambiguous, 0 left alone\n")
    expect_three_owners()
  })
}
