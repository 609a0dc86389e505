test "times are read as other tools read them" {
  expect parse_instant("1970-01-01T00:00:00Z") == 0
  expect parse_instant("2026-10-25T01:00:00Z") == 1_792_890_000
  expect parse_instant("20261025T010000Z") == 1_792_890_000
  expect parse_instant("1969-12-31T23:59:59Z") == -1
  expect parse_day("2026-10-25") == 1_792_886_400
  expect parse_offset("+02:00") == 7_200 and parse_offset("-0330") == -12_600
}

test "what isn't a time is refused" {
  text = each(
    "",
    "2026-10-25",
    "2026-10-25T01:00:00",
    "2026-02-30T01:00:00Z",
    "2026-10-25T24:00:00Z",
    "2026-10-25T01:00:60Z",
    "2026-1025T01:00:00Z",
  )
  expect parse_instant(text) is none
}

test "what isn't an offset is refused" {
  expect parse_offset(each("", "02:00", "+2", "+24:00", "+01:60", "-00:00", "+0:200")) is none
}

test "a time reads back as it was written" (instant: Instant) {
  expect parse_instant(instant_text(instant)) == instant
  expect parse_instant(compact_instant(instant)) == instant
}

test "every offset of whole minutes reads back as it was written" {
  for minutes in -1_439..=1_439 {
    expect parse_offset(offset_text(minutes * 60)) == minutes * 60
    expect parse_offset(compact_offset(minutes * 60)) == minutes * 60
  }
}
