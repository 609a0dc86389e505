// How a path is spelled, and why taking it apart gives back each piece.
part of names

// The time that a path shows.
spec fn named_time(log: Log, place: Place) -> Instant {
  if place is :refiled(offset) { log.reading.seconds - offset } else { log.reading.seconds }
}

spec fn midnight_of(file: LogFile) -> Int {
  named_time(file.log, file.place) - named_time(file.log, file.place).floor_mod(times.day)
}

spec fn spelled_hour_folder(seconds: Int) -> [u8] {
  times.spelled_day(seconds) + "/" + times.spelled_hour(seconds)
}

spec fn spelled_folder(log: Log, place: Place) -> [u8] {
  hour = spelled_hour_folder(named_time(log, place))
  if place is :aside(_) { "ambiguous/".bytes + hour } else { hour }
}

spec fn spelled_times(possible: [Instant]) -> [u8] {
  possible.map(instant => times.spelled_instant(instant)).join("-or-")
}

spec fn spelled_stamp(log: Log, place: Place) -> [u8] {
  time = times.spelled_time(named_time(log, place))
  if place is :refiled(_) { time + "Z" } else { time }
}

spec fn spelled_counter(log: Log) -> [u8] { zero_padded(log.counter, log.counter_width) }

// What comes before a name's last underscore.
spec fn spelled_front(log: Log, place: Place) -> [u8] {
  start = log.machine.bytes + "_" + spelled_stamp(log, place)
  if place is :local { start } else { start + "_" + spelled_counter(log) }
}

// What comes between that and the extension.
spec fn spelled_ending(log: Log, place: Place) -> [u8] {
  match place {
    :local => spelled_counter(log)
    :refiled(offset) => "was".bytes + times.spelled_offset(offset)
    :aside(possible) => spelled_times(possible)
  }
}

spec fn spelled_name(log: Log, place: Place) -> [u8] {
  spelled_front(log, place) + "_" + (spelled_ending(log, place) + log.extension.bytes)
}

spec fn spelled_path(log: Log, place: Place) -> [u8] {
  spelled_folder(log, place) + "/" + spelled_name(log, place)
}

spec fn is_one_word(text: [u8]) -> Bool {
  every c in text { c != '_' and c != '.' and c != '/' }
}

proof fn times_split(possible: [Instant]) {
  claim is_one_word(spelled_times(possible)) and not spelled_times(possible).has('w')
  claim if possible.size >= 1 {
    spelled_times(possible).text_parts("-or-")
      == possible.map(instant => times.spelled_instant(instant))
  }

  claim if possible.size >= 2 { spelled_times(possible).contains("-or-") }

  if possible.last() is some(last) {
    spec earlier = possible[..possible.size - 1]
    spec text = times.spelled_instant(last)
    times.instant_reads_back(last)
    prove every j in 0..text.size + 1 { not appears_at(text, "-or-", j) }
    prove text.text_parts("-or-") == [text]
    if earlier.size > 0 {
      times_split(earlier)
      spec front = spelled_times(earlier)
      prove spelled_times(possible) == front + "-or-" + text
      prove front[front.size - 1] == 'Z'
      utf8_ascii(text)
      text_parts_join(front, "-or-", text)
      prove appears_at(spelled_times(possible), "-or-", front.size)
    }
  }
}

proof fn last_underscore(front: [u8], tail: [u8]) {
  require not tail.has('_')

  spec text = front + "_" + tail
  claim text.find_last('_') == some(front.size)
  claim text[..front.size] == front and text[front.size + 1..] == tail
}

proof fn ending_is_one_word(log: Log, place: Place) {
  claim is_one_word(spelled_ending(log, place))

  if place is :aside(possible) { times_split(possible) }
}

spec fn cuts_last(text: [u8], front: [u8], tail: [u8]) -> Bool {
  text.find_last('_') == some(front.size)
    and text[..front.size] == front
    and text[front.size + 1..] == tail
}

proof fn name_splits(file: LogFile) {
  spec log = file.log
  spec name = spelled_name(log, file.place)
  spec front = spelled_front(log, file.place)
  spec ending = spelled_ending(log, file.place)
  spec stamp = spelled_stamp(log, file.place)
  spec start = log.machine.bytes + "_" + stamp
  claim if file.is_nameable() {
    name[0] != '.'
      and not name.has('/')
      and cuts_last(name, front, ending + log.extension.bytes)
      and (ending + log.extension.bytes).cut('.').0 == ending
      and (file.place is :local or cuts_last(front, start, spelled_counter(log)))
      and cuts_last(start, log.machine.bytes, stamp)
      and times.is_digits(spelled_counter(log))
      and spelled_counter(log).parse_digits(10) == some(log.counter)
      and times.spelled_time(named_time(log, file.place)).size == 6
      and times.is_digits(times.spelled_time(named_time(log, file.place)))
  }

  if file.is_nameable() {
    ending_is_one_word(log, file.place)
    number_reads_back(log.counter, log.counter_width)
    times.time_reads_back(named_time(log, file.place))
    last_underscore(front, ending + log.extension.bytes)
    last_underscore(start, spelled_counter(log))
    last_underscore(log.machine.bytes, stamp)
    if log.extension.size > 0 {
      prove ending + log.extension.bytes == ending + ['.'] + log.extension.bytes[1..]
      cut_join(ending, '.', log.extension.bytes[1..])
    } else {
      cut_join(ending, '.', [])
    }
  }
}

proof fn path_splits(file: LogFile) {
  spec seconds = named_time(file.log, file.place)
  spec name = spelled_name(file.log, file.place)
  spec path = spelled_path(file.log, file.place)
  spec below = spelled_hour_folder(seconds) + "/" + name
  claim if file.place is :aside(_) {
    path == "ambiguous/".bytes + below
  } else {
    path == below and path[0] != 'a'
  }

  claim if file.is_nameable() {
    below.parts('/') == [times.spelled_day(seconds), times.spelled_hour(seconds), name]
  }

  name_splits(file)
  times.day_reads_back(seconds)
  number_reads_back(seconds.floor_mod(times.day) / times.hour, 2)
  parts_join(spelled_hour_folder(seconds), '/', name)
  parts_join(times.spelled_day(seconds), '/', times.spelled_hour(seconds))
}

proof fn folder_splits(seconds: Instant) {
  spec date = times.spelled_day(seconds)
  spec hour = times.spelled_hour(seconds)
  claim date.size > 0 and date[0] != 'a'
  claim date.cut('/').0 == date and date.cut('/').1 is none
  claim spelled_hour_folder(seconds).cut('/').0 == date
    and spelled_hour_folder(seconds).cut('/').1 == some(hour)
  claim hour + "0000" == times.spelled_time(seconds - seconds.floor_mod(times.hour))
  claim "000000" == times.spelled_time(0)

  times.day_reads_back(seconds)
  cut_join(date, '/', hour)
}

// A counter needs no more digits than it was written with.
proof fn fits_its_width(digits: [u8]) {
  require digits.size > 0, every c in digits { digit_of(c) < 10 }

  claim decimal(value_of_digits(digits, 10)).size <= digits.size

  if digits.size > 1 { fits_its_width(digits[..digits.size - 1]) }
}
