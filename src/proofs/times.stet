// Why the days, times and offsets in a path read back as they were written.
part of times

pub spec fn is_digits(text: [u8]) -> Bool {
  every c in text { '0' <= c <= '9' }
}

proof fn two_digits(n: Int) {
  require 0 <= n < 100

  claim zero_padded(n, 2).size == 2
    and zero_padded(n, 2)[0] == 48 + n / 10
    and zero_padded(n, 2)[1] == 48 + n % 10
}

pub proof fn day_reads_back(seconds: Instant) {
  claim time.parsed_date(spelled_day(seconds)) is some(date)
    and time.epoch_day(date) == seconds.floor_div(day)
  claim spelled_day(seconds).size == 10
    and every c in spelled_day(seconds) { c == '-' or '0' <= c <= '9' }

  date = time.date_of_epoch_day(seconds.floor_div(day))
  time.date_text_round_trip(date, spelled_day(seconds))
}

proof fn three_pairs(a: Int, b: Int, c: Int) {
  require 0 <= a < 100, 0 <= b < 100, 0 <= c < 100

  spec text = zero_padded(a, 2) + zero_padded(b, 2) + zero_padded(c, 2)
  claim text.size == 6
    and is_digits(text)
    and text.parse_digits(10) == some(a * 10_000 + b * 100 + c)

  two_digits(a)
  two_digits(b)
  two_digits(c)
}

pub proof fn time_reads_back(seconds: Int) {
  spec past = seconds.floor_mod(day)
  claim spelled_time(seconds).size == 6 and is_digits(spelled_time(seconds))
  claim spelled_time(seconds).parse_digits(10)
    == some(past / hour * 10_000 + past / 60 % 60 * 100 + past % 60)

  three_pairs(past / hour, seconds.floor_mod(hour) / 60, seconds.floor_mod(hour) % 60)
}

proof fn nothing_to_remove(text: [u8], c: u8) {
  require not text.has(c)

  claim text.replace([c], "") == text
}

proof fn removes_first(front: [u8], c: u8, rest: [u8]) {
  require not front.has(c)

  claim (front + [c] + rest).replace([c], "") == front + rest.replace([c], "")

  spec text = front + [c] + rest
  prove appears_at(text, [c], front.size)
}

proof fn appends_pair(front: [u8], n: Int) {
  require 0 <= n < 100

  claim value_of_digits(front + zero_padded(n, 2), 10) == value_of_digits(front, 10) * 100 + n
}

proof fn date_reads_back(date: time.Date) {
  spec digits = time.date_text(date).replace("-", "")
  claim is_digits(digits)
    and digits.parse_digits(10) == some(date.year * 10_000 + date.month * 100 + date.day)

  spec year = zero_padded(date.year, 4)
  spec month = zero_padded(date.month, 2)
  spec day_of_month = zero_padded(date.day, 2)
  number_reads_back(date.year, 4)
  removes_first(year, '-', month + "-" + day_of_month)
  removes_first(month, '-', day_of_month)
  nothing_to_remove(day_of_month, '-')
  appends_pair(year, date.month)
  appends_pair(year + month, date.day)
}

pub proof fn instant_reads_back(instant: Instant) {
  spec date = time.date_of_epoch_day(instant.floor_div(day))
  spec digits = spelled_day(instant).replace("-", "")
  claim spelled_instant(instant).cut('T').0 == digits
    and spelled_instant(instant).cut('T').1 == some(spelled_time(instant) + "Z")
  claim digits.replace("-", "").parse_digits(10)
    == some(date.year * 10_000 + date.month * 100 + date.day)
  claim time.epoch_day(date) == instant.floor_div(day)
  claim spelled_time(instant).replace(":", "") == spelled_time(instant)
  claim every c in spelled_instant(instant) { c == 'T' or c == 'Z' or '0' <= c <= '9' }

  date_reads_back(date)
  nothing_to_remove(digits, '-')
  nothing_to_remove(spelled_time(instant), ':')
  cut_join(digits, 'T', spelled_time(instant) + "Z")
}

pub proof fn offset_reads_back(offset: Offset) {
  spec text = spelled_offset(offset)
  claim text.size == 5 and text[0] == if offset < 0 { '-' } else { '+' }
  claim is_digits(text[1..]) and text[1..].replace(":", "") + "00" == spelled_time(offset.abs())

  nothing_to_remove(text[1..], ':')
}
