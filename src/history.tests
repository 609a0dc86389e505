import ./samples { dutch, shown }

const winter: Clock = :fixed([3_600])

test "each line begins a stretch, and a restart keeps the clock of the line before" {
  histories = parse(
    """
      a +01:00
      b changing
      a changing from 1260
      a restart 2026-10-28T14:00:00
      a +0100 from 007
      """,
    dutch(),
  )
  expect histories.keys() == ["a", "b"]
  expect histories["a"].restarts == [shown("2026-10-28 14:00")]
  expect histories["a"].stretches == [
    Stretch { clock: winter },
    Stretch { clock: :changing, from: 1_260 },
    Stretch { clock: :changing, series: 1 },
    Stretch { clock: winter, series: 1, from: 7 },
  ]
  expect histories["b"].stretches == [Stretch { clock: :changing }]
}

test "comments, blank lines and spacing are as in the table, and a history may be empty" {
  expect parse("\u{feff}# The hall\r\n\r\n  a \t+01:00# at first\r\n", dutch())["a"].stretches
    == [Stretch { clock: winter }]
  expect parse(each("", "\n", "# Nothing yet"), dutch()).is_empty()
}

fn log_at(reading: Str, counter: Counter) -> Log {
  Log { ..samples.files_showing([shown(reading)])[0].log, counter }
}

test "a file's reading gives its series, and its counter the stretch in that series" {
  history = parse(
    """
      m changing
      m +01:00 from 10
      m restart 2026-06-01T12:00:00
      m +02:00 from 0
      m changing from 5
      m restart 2026-06-02T12:00:00
      """,
    dutch(),
  )["m"]
  (reading, counter, series, stretch) = each(
    ("2026-06-01 11:59", 9, 0, 0),
    ("2026-06-01 11:59", 10, 0, 1),
    ("2026-06-01 12:00", 0, 1, 3),
    ("2026-06-01 12:00", 4, 1, 3),
    ("2026-06-02 11:59", 5, 1, 4),
    ("2026-06-02 12:00", 5, 2, 5),
  )
  log = log_at(reading, counter)
  expect history.series_of(log) == series and history.stretch_of(log) == stretch
}

fn refusal(text: Str) -> (Int, Problem)? {
  _ = parse(text, dutch()) catch BadHistory(e) { return (e.line_number, e.problem) }
  none
}

test "a machine's first line has to give just its clock" {
  line = each("b", "b +1", "b changing now", "b changing from 5", "b restart 2026-06-01T12:00:00")
  expect refusal("a changing\n\n{line}\nc") == (3, :no_first_line)
}

test "a later line has to give a clock and its counter, or a restart" {
  line = each(
    "a",
    "a changing",
    "a changing from",
    "a changing since 5",
    "a fixed from 5",
    "a changing from -5",
    "a changing from +5",
    "a changing from 5 on",
    "a changing from 9223372036854775808",
    "a restart",
    "a restart from 5",
    "a restart 2026-06-01",
    "a restart 2026-06-01 12:00:00",
    "a restart 2026-06-01T12:00:00Z",
    "a restart 2026-06-31T12:00:00",
  )
  expect refusal("a changing\n{line}") == (2, :not_an_event)
}

test "counters have to rise within a series, and only there" {
  first = "a changing\na +01:00 from 5\n"
  expect refusal("{first}a changing from {each(4, 5)}") == (3, :early_counter)
  expect refusal("a changing\na +01:00 from 0\na changing from 0") == (3, :early_counter)
  expect refusal("{first}a changing from 6") is none
  expect refusal("{first}a restart 2026-06-01T12:00:00\na changing from 0") is none
  expect refusal("{first}b changing\nb +01:00 from 5") is none
}

test "each of a machine's restarts has to be later than the one before" {
  first = "a changing\na restart 2026-06-01T12:00:00\na +01:00 from 5\n"
  expect refusal("{first}a restart 2026-06-01T{each("11:59:59", "12:00:00")}")
    == (4, :early_restart)
  expect refusal("{first}a restart 2026-06-01T12:00:01") is none
  expect refusal("{first}b changing\nb restart 2026-06-01T11:00:00") is none
}

test "whatever the clock, a restart may be at any time but one that the table repeats" {
  restart = "a {each("changing", "+01:00")}\na restart"
  for time in ["2026-10-25T02:00:00", "2026-10-25T02:59:59"] {
    expect refusal("{restart} {time}") == (2, :repeated_time)
  }

  other = each(
    "2026-10-25T01:59:59",
    "2026-10-25T03:00:00",
    "2026-03-29T02:30:00",  // The table skips this, and doesn't cover the next.
    "2031-10-26T02:30:00",
  )
  expect refusal("{restart} {other}") is none
}
