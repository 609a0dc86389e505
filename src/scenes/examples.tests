// The logs, arguments and lines of a report that tests on several subjects use.
import ../samples
import ../times

pub const table_of_2026 = """
  from 2026-01-01 +01:00
  2026-03-29T01:00:00Z +02:00
  2026-10-25T01:00:00Z +01:00
  until 2026-12-31
  """

// Machine a's counters settle its files, and b's don't.
pub const autumn_night: [Str] = [
  "2026-10-25/02/a_021000_10.log",
  "2026-10-25/02/a_024000_9.log",
  "2026-10-25/02/b_023000_1.log",
]

// The first file goes to another day, the second into a folder that others leave, and the last is
// set aside.
pub const crossing_night: [Str] = [
  "2026-10-25/00/a_001000_7.log",
  "2026-10-25/02/a_021000_10.log",
  "2026-10-25/02/a_024000_9.log",
  "2026-10-25/02/b_023000_1.log",
  "2026-10-25/03/a_031000_11.log",
]

pub const crossing_night_refiled: List<(Text, Text)> = [
  ("2026-10-24/22/a_221000Z_7_was+0200.log", crossing_night[0]),
  ("2026-10-25/00/a_004000Z_9_was+0200.log", crossing_night[2]),
  ("2026-10-25/01/a_011000Z_10_was+0100.log", crossing_night[1]),
  ("2026-10-25/02/a_021000Z_11_was+0100.log", crossing_night[4]),
  (b_aside, crossing_night[3]),
]

// Returns the paths of a machine's logs, which its clock shows to be so many minutes apart. Its
// counter rises by `step` from each to the next.
pub fn steady_logs(
  first: Str,
  minutes: Int,
  count: Size,
  first_counter: Int,
  step: Int = 1,
  machine: Str = "belt1",
) -> List<Text> {
  List.filled_by(count, i => {
    shown = samples.utc(first) + i * minutes * 60
    name = "{machine}_{times.time_of_day_text(shown)}_{first_counter + i * step}.log"
    "{times.day_text(shown)}/{times.hour_text(shown)}/{name}"
  })
}

pub const earlier_time = "2026-10-25T00:30:00Z"
pub const later_time = "2026-10-25T01:30:00Z"
pub const either_time = "20261025T003000Z-or-20261025T013000Z"
pub const b_aside = "ambiguous/2026-10-25/02/b_023000_1_20261025T003000Z-or-20261025T013000Z.log"
pub const g_aside = "ambiguous/2026-03-29/02/g_023000_1_20260329T003000Z-or-20260329T013000Z.log"
pub const belt2_aside = "ambiguous/2026-10-25/02/belt2_023000_7_{either_time}.log"
pub const belt2_settled = "2026-10-25/01/belt2_013000Z_7_was+0100.log"
pub const by_history = "--history history table logs"
pub const assumed = "changes its clock (assumed, since its files don't show)"

pub const missed_or_stopped = "belt1: left alone, since it either missed the change of "
  + "2026-10-25T01:00:00Z or was stopped for it: say which with --clock"

pub const was_dry = "This was a dry run, so nothing has changed."
