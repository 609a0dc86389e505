import ./samples { dutch, shown, utc }

test "an ordinary reading has one time" {
  expect dutch().times_of(shown("2026-01-10 00:30")) == [utc("2026-01-09 23:30")]
  expect dutch().times_of(shown("2026-07-01 12:00")) == [utc("2026-07-01 10:00")]
}

test "the hour that's repeated has two times, up to its edges" {
  table = dutch()
  expect table.times_of(shown("2026-10-25 01:59")) == [utc("2026-10-24 23:59")]
  expect table.times_of(shown("2026-10-25 02:00"))
    == [utc("2026-10-25 00:00"), utc("2026-10-25 01:00")]
  expect table.times_of(shown("2026-10-25 02:59"))
    == [utc("2026-10-25 00:59"), utc("2026-10-25 01:59")]
  expect table.times_of(shown("2026-10-25 03:00")) == [utc("2026-10-25 02:00")]
}

test "a reading in the hour that's skipped has no time" {
  table = dutch()
  expect table.times_of(shown("2026-03-29 01:59")) == [utc("2026-03-29 00:59")]
  expect table.times_of(shown(each("2026-03-29 02:00", "2026-03-29 02:59"))).is_empty()
  expect table.times_of(shown("2026-03-29 03:00")) == [utc("2026-03-29 01:00")]
}

test "a table covers its first and last day, and no more" {
  expect dutch().covers(shown(each("2026-01-01 00:00", "2027-09-30 23:59")))
  expect not dutch().covers(shown(each("2025-12-31 23:59", "2027-10-01 00:00")))
}

test "comments, blank lines and CR LF are allowed, and so is a table with no changes" {
  table = parse("# India\r\n\r\nfrom  2026-01-01 +05:30 # all year\r\nuntil 2026-12-31\r\n")
  expect table.times_of(shown("2026-06-01 12:00")) == [utc("2026-06-01 06:30")]
}

fn refusal(text: Str) -> (Int, Problem)? {
  _ = parse(text) catch e { return (e.line_number, e.problem) }
  none
}

test "a bad table is refused, with the line at fault" {
  from = "from 2026-01-01 +01:00\n"
  spring = "2026-03-29T01:00:00Z +02:00\n"
  until = "until 2026-12-31\n"
  expect refusal("") == (1, :no_from)
  expect refusal("{spring}{until}") == (1, :no_from)
  expect refusal(from) == (1, :no_until)
  expect refusal("{from}{spring}") == (2, :no_until)
  expect refusal("{from}\n2026-03-29 +02:00\n{until}") == (3, :not_a_change)
  expect refusal("{from}{spring}{spring}{until}") == (3, :same_offset)
  expect refusal("{from}{spring}2026-03-01T01:00:00Z +01:00\n{until}") == (3, :out_of_order)
  expect refusal("{from}{spring}2026-03-29T01:00:00Z +03:00\n{until}") == (3, :out_of_order)
  expect refusal("{from}{spring}2026-03-29T00:30:00Z +03:00\n{until}") == (3, :out_of_order)
  expect refusal("{from}2025-03-30T01:00:00Z +02:00\n{until}") == (2, :out_of_order)
  expect refusal("{from}{spring}until 2026-03-28") == (3, :out_of_order)
  expect refusal("{from}until 2025-12-31") == (2, :out_of_order)
}
