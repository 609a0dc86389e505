// These tests make up machines whose true times are known, and compare the plan with the truth.
import random
import ./clocks { Clock, Finding }
import ./history { History }
import ./model { Event }
import ./samples { dutch }
import ./times { Instant, Reading }
import ./zones { Zone }

type Habit = keeps_pace | at_random | in_bursts
type MeanMinutes = Int where 2 <= it <= 180

type OneIn = Int where 2 <= it <= 40

data Made {
  seed: u32,
  habit: Habit,
  minutes: MeanMinutes,
  is_fixed: Bool,
  shares_counters: Bool,
  files_one_in: OneIn? = none,  // if most counts leave no file
}

fn Made.pause(self, edit rng: random.Rng) -> Int {
  mean = @minutes * 60
  match @habit {
    :keeps_pace => mean - 20 + rng.below(41)
    :at_random => (-(1.0 - rng.float()).ln() * F64(mean)).to_int() else panic("it's finite")
    :in_bursts => if rng.below(5) == 0 { rng.below(10 * mean) } else { rng.below(3) }
  }
}

// Returns each file with its true time, from two days before the zone's first change to two days
// after its last.
fn Made.files_written(self, name: Str, zone: Zone) -> List<(LogFile, Instant)> {
  var rng = random.new(@seed), written = List<(LogFile, Instant)>(), counter = 0
  var time: Int = zone.changes[0] - 2 * times.day + rng.below(3_600)
  while time < zone.changes[zone.changes.size - 1] + 2 * times.day {
    reading = Reading {
      seconds: time + if @is_fixed { zone.offsets[0] } else { zone.offset_at(time) },
    }

    for extension in [".log", ".toc"].first_items(if @shares_counters { 2 } else { 1 }) {
      log = Log { machine: name, counter, counter_width: 6, reading, extension }

      // Some get lost, but a machine has at least one.
      if rng.below(50) > 0 or written.is_empty() {
        written.push((LogFile { log, place: :local }, time))
      }
    }

    loop {
      counter += 1
      time += @pause(edit rng)
      if @files_one_in is not some(one_in) or rng.below(one_in) == 0 { break }
    }
  }

  written
}

fn Made.true_clock(self, zone: Zone) -> Clock {
  if @is_fixed { :fixed([zone.offsets[0]]) } else { :changing }
}

fn each_zone(drawn: zones.Drawn) -> Zone {
  each(zones.dutch_spring, zones.dutch_autumn, drawn.zone())
}

fn plan_for(written: [(LogFile, Instant)], zone: Zone, told: Clock? = none) -> Plan {
  make(written.map(item => item.0), zone.table(), told_of(told))
}

// What the operator says of machine m. What's said of another mustn't matter.
fn told_of(clock: Clock?, take histories: Map<Text, History> = Map()) -> Map<Text, Told> {
  var given: Map<Text, Clock> = Map.of_pairs([("another", :fixed([0]))])
  if clock is some(known) { given["m"] = known }
  operator.combine(given, histories)
}

fn Plan.finding(self) -> Finding? {
  if @machines[0].verdict is :placed(:one_clock(finding)) { finding } else { none }
}

fn Plan.targets(self) -> List<Text> { @decisions.map(decision => decision.target()).sorted() }

// Returns the files as a later run would find them, in any order.
fn Plan.after_some_moves(self, percent_moved: Int, edit rng: random.Rng) -> List<LogFile> {
  var files = List<LogFile>()
  for decision in @decisions {
    is_moved = rng.below(100) < percent_moved
    place = if is_moved { decision.to } else { decision.file.place }
    files.push(LogFile { log: decision.file.log, place })
  }

  rng.shuffle(edit files)
  files
}

fn expect_true_times(planned: Plan, written: [(LogFile, Instant)]) {
  truths = Map.of(written, ((file, time)) => (file.log, time))
  for decision in planned.decisions {
    truth = truths[decision.file.log]
    match decision.to {
      :refiled(offset) => expect decision.file.log.reading.seconds - offset == truth
      :aside(possible) => expect possible.size == 2 and possible.has(truth)
      :local => expect false
    }
  }
}

// Expects that the machine is left alone over a change that puts the clocks back.
fn expect_missed_or_stopped(planned: Plan, zone: Zone) {
  :left_alone(:missed_or_stopped(at)) =
    planned.machines[0].verdict else panic("it got another verdict")
  expect zone.offset_at(at) < zone.offset_at(at - 1)
  expect not planned.decisions.any(decision => decision.is_move())
}

test "each file gets its true time, or is set aside with it" (made: Made, drawn: zones.Drawn) {
  zone = each_zone(drawn)
  written = made.files_written("m", zone)
  planned = plan_for(written, zone)
  if made.is_fixed and planned.finding() is none {
    expect written.all(((file, _)) => not zone.skips(file.log.reading.seconds))
    return expect_missed_or_stopped(planned, zone)
  }

  finding = try planned.finding()

  // An irregular machine may leave no sign that its clock is fixed.
  if made.is_fixed and finding.basis is :assumed { return }

  expect finding.clock == made.true_clock(zone)
  expect_true_times(planned, written)
}

test "if --clock gives the true clock, each file gets its true time, or is set aside with it" (
  made: Made,
  drawn: zones.Drawn,
) {
  zone = each_zone(drawn)
  written = made.files_written("m", zone)
  planned = plan_for(written, zone, told: made.true_clock(zone))
  expect planned.finding() == Finding { clock: made.true_clock(zone), basis: :operator }
  expect_true_times(planned, written)
}

type BusyMinutes = Int where 2 <= it <= 20

test "a busy, steady machine is wholly refiled, unless only autumn shows its fixed clock" (
  seed: u32,
  minutes: BusyMinutes,
  is_fixed: Bool,
  shares_counters: Bool,
  drawn: zones.Drawn,
) {
  zone = each_zone(drawn)
  made = Made { seed, habit: :keeps_pace, minutes, is_fixed, shares_counters }
  planned = plan_for(made.files_written("m", zone), zone)
  if is_fixed and zone.has_only_autumn() { return expect_missed_or_stopped(planned, zone) }

  expect (try planned.finding()).basis is :made(_) | :missed(_)
  expect planned.decisions.all(decision => decision.to is :refiled(_))
}

// Returns what a machine whose clock is right would have written, had it been stopped for a while.
fn with_stop(
  written: [(LogFile, Instant)],
  zone: Zone,
  from: Int,
  seconds: Int,
) -> List<(LogFile, Instant)> {
  var delayed = copy written
  for edit item in delayed {
    if item.1 >= from { item.1 += seconds }
    item.0.log.reading = Reading { seconds: item.1 + zone.offset_at(item.1) }
  }

  delayed
}

test "a machine that's stopped at the changes gets its true times, or is left alone" (
  seed: u32,
  minutes: BusyMinutes,
  drawn: zones.Drawn,
) {
  zone = each_zone(drawn)
  made = Made { seed, habit: :keeps_pace, minutes, is_fixed: false, shares_counters: false }
  var rng = random.new(seed), written = made.files_written("m", zone)
  for change in zone.changes {
    from = change - zone.shift() + rng.below(2 * zone.shift())
    written = with_stop(written, zone, from, rng.below(2 * zone.shift()))
  }

  planned = plan_for(written, zone)
  if planned.finding() is none {
    expect_missed_or_stopped(planned, zone)
  } else {
    expect_true_times(planned, written)
  }

  expect_true_times(plan_for(written, zone, told: :changing), written)
}

type JobMinutes = Int where 75 <= it <= 1_440

// Returns the files of a job that's due every so often by a clock that's kept right, and that runs
// up to 20 minutes late. It runs once in the repeated hour, in either pass, and not in the skipped.
fn job_files(zone: Zone, minutes: JobMinutes, edit rng: random.Rng) -> List<(LogFile, Instant)> {
  table = zone.table()
  at_change = zone.changes[0] + min(zone.offsets[0], zone.offsets[1])
  var times_run = List<Instant>()
  first_due = at_change + rng.below(times.hour) - 25 * minutes * 60
  for i in 0..50 {
    due = table.times_of(Reading { seconds: first_due + i * minutes * 60 })
    if rng.choice(due) is some(time) { times_run.push(time + rng.below(20 * 60)) }
  }

  readings = times_run.map(time => Reading { seconds: time + zone.offset_at(time) })
  files = samples.files_showing(readings)
  List.filled_by(files.size, i => (files[i], times_run[i]))
}

test "a job that runs less than hourly by its own clock gets its true times" (
  seed: u32,
  drawn_minutes: JobMinutes,
) {
  zone = each(zones.dutch_spring, zones.dutch_autumn)
  minutes = each(75, drawn_minutes, 1_440)
  var rng = random.new(seed)
  for _ in 0..20 {
    written = job_files(zone, minutes, edit rng)
    expect_true_times(plan_for(written, zone), written)
  }
}

test "whichever moves were made before an interruption, the next plan has the same places" (
  machines: [Made; 2],
  drawn: zones.Drawn,
  told: ClockOption,
  seed: u32,
  percent_moved: u8,
) {
  zone = each_zone(drawn)
  clock = told.clock(zone)
  first = plan_for(
    machines[0].files_written("a", zone) + machines[1].files_written("m", zone),
    zone,
    clock,
  )
  var rng = random.new(seed)
  second = make(first.after_some_moves(percent_moved, edit rng), zone.table(), told_of(clock))
  expect second.targets() == first.targets()
}

test "a listing of the refiled tree has a machine's files in the order of their counters" (
  made: Made,
  drawn: zones.Drawn,
) {
  zone = each_zone(drawn)
  refiled = plan_for(made.files_written("m", zone), zone).decisions
    .filter(each_one => each_one.to is :refiled(_))
  expect refiled.map(decision => decision.target()).is_sorted()
}

// How a machine's files are split among runs. Runs at a change have the least to go on.
type Arrival = in_order | around_a_change | in_any_order

fn Arrival.batches(
  self,
  written: [(LogFile, Instant)],
  zone: Zone,
  edit rng: random.Rng,
) -> List<List<LogFile>> {
  var files = written.map(item => item.0)
  if self is :in_any_order { rng.shuffle(edit files) }

  change = zone.changes[rng.below(zone.changes.size)]
  at_change = written.count(item => item.1 < change)
  cuts = List.filled_by(4, _ => {
    cut = if self is :around_a_change {
      at_change - 4 + rng.below(12)
    } else {
      rng.below(files.size)
    }

    cut.clamp(1, files.size)
  })

  edges = [0] + cuts.sorted() + [files.size]
  List.filled_by(edges.size - 1, i => copy files[edges[i]..edges[i + 1]])
}

// Plans a run after each batch has arrived. Some of those runs are cut short.
fn plans_as_files_arrive(
  batches: [List<LogFile>],
  zone: Zone,
  told: Clock?,
  edit rng: random.Rng,
) -> List<Plan> {
  var plans = List<Plan>(), files = List<LogFile>()
  for batch in batches {
    planned = make(files + batch, zone.table(), told_of(told))
    files = planned.after_some_moves(if rng.below(3) == 0 { 50 } else { 100 }, edit rng)
    plans.push(planned)
  }

  plans
}

test "files that arrive between runs get their true times, and end as they would in one run" (
  made: Made,
  drawn: zones.Drawn,
  arrival: Arrival,
  is_told: Bool,
) {
  zone = each_zone(drawn)
  written = made.files_written("m", zone)
  told = if is_told or made.is_fixed { made.true_clock(zone) } else { none }
  var rng = random.new(made.seed)
  plans = plans_as_files_arrive(arrival.batches(written, zone, edit rng), zone, told, edit rng)
  for planned in plans { expect_true_times(planned, written) }

  // A run that had fewer files may have seen a pace where a later one sees none.
  targets = Set.of(plans[plans.size - 1].targets())
  for decision in plan_for(written, zone, told).decisions {
    if decision.to is :refiled(_) { expect targets.has(decision.target()) }
  }
}

test "a fixed clock that's only seen in a later run gets one offset, or is left alone" (
  seed: u32,
  minutes: BusyMinutes,
  drawn: zones.Drawn,
  arrival: Arrival,
) {
  zone = each_zone(drawn)
  made = Made { seed, habit: :keeps_pace, minutes, is_fixed: true, shares_counters: false }
  written = made.files_written("m", zone)
  var rng = random.new(seed)
  plans = plans_as_files_arrive(arrival.batches(written, zone, edit rng), zone, none, edit rng)
  last = plans[plans.size - 1]
  if zone.has_only_autumn() {
    expect_missed_or_stopped(last, zone)
  } else if last.finding() is some(finding) {
    :fixed([offset]) = finding.clock else panic("it was taken to change, or to be on two offsets")
    expect last.places().all(place => place == :refiled(offset))
    if arrival is not :in_any_order { expect offset == zone.offsets[0] }
  } else {
    expect last.machines[0].verdict is :left_alone(:refiled_otherwise(_))
    expect not last.decisions.any(decision => decision.is_move())
  }

  // Putting its files back undoes whatever the earlier runs assumed.
  restored = put_back(last.after_some_moves(100, edit rng), ["m"]).after_some_moves(100, edit rng)
  told = if zone.has_only_autumn() { made.true_clock(zone) } else { none }
  expect_true_times(make(restored, zone.table(), told_of(told)), written)
}

test "an empty tree has an empty plan" { expect make([], dutch()) == Plan {} }

// What --clock says of a machine.
type ClockOption = nothing | changing | first_offset | second_offset

fn ClockOption.clock(self, zone: Zone) -> Clock? {
  match self {
    :nothing => none
    :changing => :changing
    :first_offset => :fixed([zone.offsets[0]])
    :second_offset => :fixed([zone.offsets[1]])
  }
}

// Makes a few files close to the changes. They needn't make sense: their readings can step back
// or fall in a skipped hour, and an earlier run may have refiled them by either offset.
fn untidy_files(zone: Zone, edit rng: random.Rng) -> List<LogFile> {
  var readings = List
    .filled_by(1 + rng.below(6), _ => {
      at = zone.changes[rng.below(zone.changes.size)]
      at + min(zone.offsets[0], zone.offsets[1]) + (rng.below(6) - 1) * zone.shift() / 3
    })
    .sorted()

  for i in 1..readings.size {
    if rng.below(4) == 0 { readings.swap(i - 1, i) }
  }

  var files = List<LogFile>(), counter = 0
  for i, seconds in readings {
    if rng.below(6) > 0 { counter += 1 }
    place: Place = match rng.below(8) {
      0 => :refiled(zone.offsets[rng.below(2)])
      1 => :aside([seconds - zone.offsets[0], seconds - zone.offsets[1]])
      else => :local
    }

    log = Log {
      machine: "m",
      counter,
      counter_width: 1,
      reading: Reading { seconds },
      extension: ".{i}",
    }

    files.push(LogFile { log, place })
  }

  files.sorted_by(file => (file.log.counter, file.log.reading.seconds))
}

fn Plan.places(self) -> List<Place> { @decisions.map(decision => decision.to) }

test "an untidy machine gets the model's plan, even after an interruption" (
  drawn: zones.Drawn,
  seed: u32,
) {
  zone = drawn.zone()
  table = zone.table()
  var rng = random.new(seed)
  for _ in 0..50 {
    files = untidy_files(zone, edit rng)
    for told in ClockOption.all {
      clock = told.clock(zone)
      expected = model.places(files, zone, clock)
      first = make(files, table, told_of(clock))
      expect first.places() == (expected else files.map(file => file.place))
      expect (first.finding() is none) == (expected is none)
      expect make(first.after_some_moves(50, edit rng), table, told_of(clock)).targets()
        == first.targets()
    }
  }
}

fn plan_by(events: [Event], files: [LogFile], zone: Zone, chosen: Choices = Choices()) -> Plan {
  table = zone.table()
  make(files, table, told_of(none, history.parse(model.history_text(events), table)), chosen)
}

// Returns a fixed clock's offset, or none for one that changes.
fn any_clock(zone: Zone, edit rng: random.Rng) -> Int? { zone.offsets.get(rng.below(4)) }

// Makes a history that's allowed, but that needn't suit the files. A restart is at one of their
// readings, or just after it.
fn untidy_events(files: [LogFile], zone: Zone, edit rng: random.Rng) -> List<Event> {
  var events: List<Event> = [:at_first(any_clock(zone, edit rng))], from = -1
  for seconds in Set.of(files.map(file => file.log.reading.seconds)).keys().sorted() {
    at = seconds + rng.below(2)
    if rng.below(3) == 0 and not zone.repeats(at) {
      events.push(:restart(at))
      from = -1
    }

    if rng.below(2) == 0 {
      from += 1 + rng.below(3)
      events.push(:set(any_clock(zone, edit rng), from))
    }
  }

  events
}

test "an untidy machine with a history gets the model's plan, even after an interruption" (
  drawn: zones.Drawn,
  seed: u32,
) {
  zone = drawn.zone()
  var rng = random.new(seed)
  for _ in 0..100 {
    var files = untidy_files(zone, edit rng)
    events = untidy_events(files, zone, edit rng)
    first = plan_by(events, files, zone)

    files.sort_by(file => model.spot(file, events).series)
    expected = model.places_by_history(files, zone, events)
    expect first.decisions.map(decision => decision.file) == files
    expect first.places() == (expected else files.map(file => file.place))
    if first.machines[0].verdict is :placed(:by_history(tallies)) {
      expect expected is not none and tallies.size == events.size
      for line, counted in tallies {
        expect counted.files == files.count(file => model.spot(file, events).line == line)
      }
    } else {
      expect expected is none
    }

    expect plan_by(events, first.after_some_moves(50, edit rng), zone).targets() == first.targets()
  }
}

test "a history of one line places new files as --clock does" (made: Made, drawn: zones.Drawn) {
  zone = each_zone(drawn)
  written = made.files_written("m", zone)
  events: List<Event> = [:at_first(if made.is_fixed { zone.offsets[0] } else { none })]
  expect plan_by(events, written.map(item => item.0), zone).decisions
    == plan_for(written, zone, told: made.true_clock(zone)).decisions
}

// Sets a machine's clock and restarts its counter now and then, most often close to a change.
// Returns its true history, which has no restart that README.md says can't be described.
fn repair(edit written: [(LogFile, Instant)], zone: Zone, edit rng: random.Rng) -> List<Event> {
  var is_restart = List.filled(written.size, false), is_set = List.filled(written.size, false)
  for _ in 0..rng.below(8) {
    change = zone.changes[rng.below(zone.changes.size)]
    near = written.count(item => item.1 < change) - 10 + rng.below(20)
    at = if rng.below(4) == 0 { rng.below(written.size) } else { near }
    if 0 < at < written.size and written[at - 1].0.log.counter < written[at].0.log.counter {
      if rng.below(2) == 0 { is_restart[at] = true } else { is_set[at] = true }
    }
  }

  var clocks = List<Int?>(), clock = any_clock(zone, edit rng)
  for i in 0..written.size {
    if is_set[i] { clock = any_clock(zone, edit rng) }
    time = written[i].1
    written[i].0.log.reading = Reading { seconds: time + (clock else zone.offset_at(time)) }
    clocks.push(clock)
  }

  shown = written.map(item => item.0.log.reading.seconds)
  var events: List<Event> = [:at_first(clocks[0])], lost = 0
  for i, at in shown {
    if is_restart[i]
        and not zone.repeats(at)
        and shown[..i].all(earlier => earlier < at)
        and shown[i..].all(later => later >= at) {
      events.push(:restart(at))
      lost = written[i].0.log.counter
    }

    written[i].0.log.counter -= lost
    if is_set[i] { events.push(:set(clocks[i], written[i].0.log.counter)) }
  }

  events
}

test "a machine that's repaired and rebooted gets its true times, however its files arrive" (
  made: Made,
  drawn: zones.Drawn,
  arrival: Arrival,
) {
  zone = each_zone(drawn)
  var rng = random.new(made.seed)

  // True times are only promised if any pace that's measured is true.
  var written = Made { ..made, habit: :keeps_pace }.files_written("m", zone)
  events = repair(edit written, zone, edit rng)
  whole = plan_by(events, written.map(item => item.0), zone)
  expect whole.decisions.map(decision => decision.file) == written.map(item => item.0)
  expect_true_times(whole, written)

  var files = List<LogFile>()
  for batch in arrival.batches(written, zone, edit rng) {
    planned = plan_by(events, files + batch, zone)
    expect_true_times(planned, written)
    files = planned.after_some_moves(if rng.below(3) == 0 { 50 } else { 100 }, edit rng)
  }
}

fn setting_for(file: LogFile, time: Instant) -> Text { "{file.path()}={times.instant_text(time)}" }

// Sets some of the files aside, and chooses either time for most that are.
fn untidy_settings(edit files: [LogFile], zone: Zone, edit rng: random.Rng) -> List<Text> {
  var settings = List<Text>()
  for edit file in files {
    possible: List<Instant> = zone.offsets.map(offset => file.log.reading.seconds - offset)
    if rng.below(3) == 0 {
      file.place = :aside(possible)
      if rng.below(4) > 0 { settings.push(setting_for(file, possible[rng.below(2)])) }
    }
  }

  settings
}

test "an untidy machine with choices gets the model's plan, even after an interruption" (
  drawn: zones.Drawn,
  seed: u32,
) {
  zone = drawn.zone()
  table = zone.table()
  var rng = random.new(seed)
  for _ in 0..50 {
    var files = untidy_files(zone, edit rng)
    settings = untidy_settings(edit files, zone, edit rng)
    chosen = choices.parse(settings)
    for told in ClockOption.all {
      clock = told.clock(zone)
      expected = model.places(model.moved_by_hand(files, settings), zone, clock)
      first = make(files, table, told_of(clock), chosen: chosen)
      expect first.decisions.map(decision => decision.file) == files
      expect first.places() == (expected else files.map(file => file.place))
      expect make(first.after_some_moves(50, edit rng), table, told_of(clock), chosen: chosen)
          .targets()
        == first.targets()
    }
  }
}

test "an untidy machine with both choices and a history gets the model's plan" (
  drawn: zones.Drawn,
  seed: u32,
) {
  zone = drawn.zone()
  var rng = random.new(seed)
  for _ in 0..100 {
    var files = untidy_files(zone, edit rng)
    settings = untidy_settings(edit files, zone, edit rng)
    chosen = choices.parse(settings)
    events = untidy_events(files, zone, edit rng)
    first = plan_by(events, files, zone, chosen)

    files.sort_by(file => model.spot(file, events).series)
    expected = model.places_by_history(model.moved_by_hand(files, settings), zone, events)
    expect first.places() == (expected else files.map(file => file.place))
    expect plan_by(events, first.after_some_moves(50, edit rng), zone, chosen).targets()
      == first.targets()
  }
}

test "true choices give true times, and leave nothing for a later run to move" (
  made: Made,
  drawn: zones.Drawn,
) {
  zone = each_zone(drawn)
  written = Made { ..made, is_fixed: false }.files_written("m", zone)
  truths = Map.of(written, ((file, time)) => (file.log, time))
  var rng = random.new(made.seed)
  told = told_of(:changing)
  files = plan_for(written, zone, told: :changing).after_some_moves(100, edit rng)
  var picked = files.filter(file => file.place is :aside(_))
  picked.truncate(1 + rng.below(3))
  chosen = choices.parse(picked.map(file => setting_for(file, truths[file.log])))

  planned = make(files, zone.table(), told, chosen: chosen)
  expect_true_times(planned, written)
  expect planned.decisions.all(
    each_one => each_one.to is :refiled(_) or not picked.has(each_one.file)
  )
  expect not make(planned.after_some_moves(100, edit rng), zone.table(), told).decisions
    .any(decision => decision.is_move())
}

test "a choice outranks a pace" {
  var files = samples.steady_files("2026-10-24 12:30", 120, 14)
  expect make(files, dutch()).decisions[6].to == :refiled(7_200)

  later = samples.utc("2026-10-25 01:30")
  files[6].place = :aside([later - times.hour, later])
  chosen = choices.parse([setting_for(files[6], later)])
  expect make(files, dutch(), chosen: chosen).decisions[6].to == :refiled(3_600)
}

test "a counter that rises any number of times as fast gives the same times" (
  made: Made,
  drawn: zones.Drawn,
  times_as_fast: u16,
) {
  zone = each_zone(drawn)
  slow = made.files_written("m", zone)
  expected = plan_for(slow, zone)
  highest = max(slow[slow.size - 1].0.log.counter, 1)
  for factor in [Int(times_as_fast) + 2, 2_000, Int.max_value() / highest] {
    var fast = copy slow
    for edit item in fast { item.0.log.counter *= factor }
    planned = plan_for(fast, zone)
    expect planned.finding() == expected.finding()
    expect planned.places() == expected.places()
  }
}
