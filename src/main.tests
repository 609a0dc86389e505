// These tests run the real main on a simulated machine.
import server/scenarios { CommandResult, run_command, write_file }
import ./samples

// Starts with the Dutch table and these files below logs/. Each holds the path that it began at.
fn with_logs(paths: [Str], scene: fn()) {
  scenarios.run(main, autostart: false, files: [("table", samples.dutch_text)], () => {
    for path in paths { write_file("logs/{path}", path) }
    scene()
  })
}

fn lines(texts: [Text]) -> Text { texts.join("\n") + "\n" }

// Machine a's counters settle its files, and b's don't.
const autumn_night: [Str] = [
  "2026-10-25/02/a_021000_10.log",
  "2026-10-25/02/a_024000_9.log",
  "2026-10-25/02/b_023000_1.log",
]

test "the report lists each move and each ambiguous file" with scenarios {
  with_logs(autumn_night, () => {
    stdout = lines([
      "move: 2026-10-25/02/a_024000_9.log -> 2026-10-25/00/a_004000Z_9_was+0200.log",
      "move: 2026-10-25/02/a_021000_10.log -> 2026-10-25/01/a_011000Z_10_was+0100.log",
      "move: 2026-10-25/02/b_023000_1.log -> "
        + "ambiguous/2026-10-25/02/b_023000_1_20261025T003000Z-or-20261025T013000Z.log",
      "ambiguous: 2026-10-25/02/b_023000_1.log: 2026-10-25T00:30:00Z or 2026-10-25T01:30:00Z",
      "2 refiled, 0 already refiled, 1 ambiguous, 0 left alone",
    ])
    expect run_command("table logs") == CommandResult { exit_code: 1, stdout }
  })
}

test "what can't be refiled is reported, and what's beside the day folders isn't" with scenarios {
  paths: List<Str> = [
    "2026-07-01/12/a_120000_2.log",
    "2026-07-01/13/a_130000_1.log",
    "2026-07-01/13/two\nlines",
    "README",
    "lost+found/1",
  ]
  with_logs(paths, () => {
    stdout = lines([
      "a: left alone, since the times and counters of 2026-07-01/13/a_130000_1.log and "
        + "2026-07-01/12/a_120000_2.log disagree",
      "left alone: 2026-07-01/13/two\u{fffd}lines: it isn't a log file",
      "0 refiled, 0 already refiled, 0 ambiguous, 3 left alone",
    ])
    expect run_command("table logs") == CommandResult { exit_code: 1, stdout }
  })
}

fn refused(message: Str) -> CommandResult {
  CommandResult { exit_code: 2, stderr: "refile: {message}\n" }
}

test "a missing tree or a bad table stops it before it starts" with scenarios {
  with_logs(autumn_night, () => {
    expect run_command("table other") == refused("other: no such file or folder")
    expect run_command("other logs") == refused("other: no such file or folder")
    write_file("table", "from 2026-01-01 +01:00\n2026-03-29T01:00:00Z +02:00\n")
    expect run_command("table logs")
      == refused("table:2: expected a last line such as: until 2026-12-31")
  })
}
