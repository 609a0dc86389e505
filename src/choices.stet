// The times that the operator has chosen for files that were set aside.
import ./changes { Table }
import ./machine
import ./names { Log, LogFile }
import ./operator { Told }
import ./times { Offset }
import ./trouble { Trouble }

// The file is where an earlier run put it, and is to be refiled by this offset.
pub data Choice { file: LogFile, offset: Offset }

pub type Choices { pub readonly by_log: Map<Log, Choice> = Map() }
  claim every log, choice in @by_log { choice.file.log == log and choice.file.place is :aside(_) }

pub type Problem =
  | no_time
  | not_aside
  | other_time
  | no_offset
  | chosen_twice
  | missing
  | wrong_clock
  | left_alone(machine: Text, Trouble)
  | target_taken(Text)
  | target_unreadable(reason: Text)

// `subject` is a whole setting if that can't be read. Otherwise it's the chosen files' paths.
pub data BadChoice { subject: Text, problem: Problem }

pub fn BadChoice.message(self) -> Text { "--settle {@subject}: {@problem.message()}" }

fn Problem.message(self) -> Text {
  match self {
    :no_time => "expected PATH=TIME, with a time such as 2026-10-25T01:30:00Z"
    :not_aside => "expected the path of a file that was set aside, from ambiguous/ on"
    :other_time => "that isn't one of the file's times"
    :no_offset => "no clock shows the file's reading at that time"
    :chosen_twice => "there's already a different choice for this log"
    :missing => "the tree has no such file"
    :wrong_clock => "that time doesn't fit the clock that --clock or --history gives the file"
    :left_alone(name, trouble) => "{name} would be left alone, since {trouble.explanation()}"
    :target_taken(path) => "something else is at {path}"
    :target_unreadable(reason) => reason
  }
}

pub fn refusal(files: [LogFile], take problem: Problem) -> BadChoice {
  BadChoice { subject: files.map(file => file.path()).join(", "), problem }
}

// Returns the file as it will be once it's settled.
pub fn Choice.settled(self) -> LogFile { LogFile { log: @file.log, place: :refiled(@offset) } }

pub fn Choices.new() -> Choices { Choices {} }

pub fn Choices.is_empty(self) -> Bool { @by_log.is_empty() }

pub fn Choices.for_file(self, file: LogFile) -> read Choice? {
  choice = try @by_log.get(file.log)
  if choice.file == file { choice } else { none }
}

// Whether the file has the same log as one that's chosen, as it does if the log was sent again.
pub fn Choices.is_copy(self, file: LogFile) -> Bool {
  @by_log.get(file.log) is some(choice) and choice.file != file
}

// A chosen file is planned as if it were already refiled, which is how any later run will find it.
pub fn Choices.applied_to(self, file: LogFile) -> LogFile {
  claim result.log == file.log
  claim every _, choice in @by_log {
    if choice.file == file { result.place == :refiled(choice.offset) }
  }

  claim result == file or any _, choice in @by_log { choice.file == file }

  if @for_file(file) is some(choice) { choice.settled() } else { file }
}

// Whether the setting is PATH=TIME, where the choice refiles that file at that one of its times.
pub spec fn Choice.is_written_as(self, setting: Str) -> Bool {
  setting.cut_last('=') is (path, some(text))
    and names.parse(path) == @file
    and times.parse_instant(text) is some(time)
    and @file.place is :aside(possible)
    and possible.has(time)
    and @file.log.reading.seconds - @offset == time
}

// Reads PATH=TIME. A machine's name may have an equals sign in it.
fn parse_choice(setting: Str) -> Choice {
  claim if succeeds { result.is_written_as(setting) }

  (path, some(text)) = setting.cut_last('=') else fail Problem.no_time
  time = times.parse_instant(text) else fail Problem.no_time
  file = names.parse(path) else fail Problem.not_aside
  :aside(possible) = file.place else fail Problem.not_aside
  if not possible.has(time) { fail Problem.other_time }
  Choice { file, offset: Offset.of(file.log.reading.seconds - time) else fail Problem.no_offset }
}

pub fn parse(settings: [Text]) -> Choices {
  // No choice is lost, and none is made up.
  claim if succeeds {
    every setting in settings {
      any _, choice in result.by_log { choice.is_written_as(setting) }
    }
  }

  claim if succeeds {
    every _, choice in result.by_log {
      any setting in settings { choice.is_written_as(setting) }
    }
  }

  var by_log = Map<Log, Choice>()
  for setting in settings {
    choice = parse_choice(setting) catch problem { fail BadChoice { subject: setting, problem } }
    if by_log.get(choice.file.log) is some(earlier) and earlier != choice {
      fail BadChoice { subject: setting, problem: :chosen_twice }
    }

    by_log[choice.file.log] = choice
  }

  Choices { by_log }
}

// Whether any clock that the operator gives the file shows its reading at the chosen time.
spec fn Choice.fits(self, table: Table, told: Map<Text, Told>) -> Bool {
  if told.get(@file.log.machine) is some(said) {
    machine.fits_history(said.history, table, @file.log, :refiled(@offset))
  }
}

// Fails unless each choice's file is in the tree, and fits any clock that the operator gives it.
pub fn Choices.check(self, files: [LogFile], table: Table, told: Map<Text, Told>) {
  claim if succeeds {
    every _, choice in @by_log { files.has(choice.file) or files.has(choice.settled()) }
  }

  claim if succeeds {
    every _, choice in @by_log { choice.fits(table, told) }
  }

  // The same command has to finish an interrupted run, which may have settled the file already.
  var present = Set<Log>()
  for file in files {
    invariant every log, choice in @by_log {
      if present.has(log) { files.has(choice.file) or files.has(choice.settled()) }
    }

    if @by_log.get(file.log) is some(choice) and (file == choice.file or file == choice.settled()) {
      present.add(file.log)
    }
  }

  for log, choice in @by_log {
    if not present.has(log) { fail refusal([choice.file], :missing) }
    if told.get(log.machine) is some(said)
        and said.history.clock_of(log).is_misfit(choice.settled(), table) {
      fail refusal([choice.file], :wrong_clock)
    }

    prove choice.fits(table, told)
  }
}
