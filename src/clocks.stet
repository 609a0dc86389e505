// Works out whether a machine changes its clock. Its files are in the order of their counters.
import ./changes { Table }
import ./crossings
import ./names { LogFile }
import ./times { Instant, Offset, Reading }
import ./trouble { Trouble }

pub type Clock =
  | changing
  | fixed(List<Offset>)  // on one of these offsets, from the greatest down

// What a finding rests on.
pub type Basis = made(Instant) | missed(Instant) | earlier_run | assumed | operator

pub data Finding { clock: Clock, basis: Basis }

// An earlier run refiled one of the files by an offset that wasn't in force at the time.
spec fn was_refiled_as_fixed(files: [LogFile], table: Table) -> Bool {
  any file in files {
    file.place is :refiled(offset) and offset != table.offset_at(file.log.reading.at_offset(offset))
  }
}

// Returns each time at which this clock shows the reading, earliest first.
pub fn Clock.times_of(self, reading: Reading, table: Table) -> List<Instant> {
  match self {
    :changing => table.times_of(reading)
    :fixed(offsets) => offsets.map(offset => reading.at_offset(offset))
  }
}

// Whether the file was refiled at a time that this clock can't have given it.
pub fn Clock.is_misfit(self, file: LogFile, table: Table) -> Bool {
  file.refiled_time() is some(time) and not @times_of(file.log.reading, table).has(time)
}

// Reads "changing", or an offset such as +01:00.
pub fn parse(text: Str) -> Clock? {
  if text == "changing" { :changing } else { :fixed([try times.parse_offset(text)]) }
}

// Files that were refiled by this finding lead to the same clock again, so an interrupted run can
// be finished by another.
pub fn find(files: [LogFile], table: Table) -> Finding {
  require not files.is_empty()

  // A machine that's seen to have missed a change is never taken to change its clock.
  claim if succeeds and result.clock is :changing {
    every change in table.changes { not crossings.of(files, change).signs(files, table).missed }
  }

  // No clock is taken to be fixed on the evidence of autumn changes alone.
  claim if succeeds and result.clock is :fixed(_) {
    was_refiled_as_fixed(files, table) or any change in table.changes {
      change.after > change.before and crossings.of(files, change).signs(files, table).missed
    }
  }

  // It only refuses over those if nothing else shows a fixed clock, and then it names the first.
  claim if fails Trouble.missed_or_stopped(at) {
    not was_refiled_as_fixed(files, table)
      and (any change in table.changes {
        change.at == at and crossings.of(files, change).signs(files, table).missed
      })
      and every change in table.changes {
        if crossings.of(files, change).signs(files, table).missed {
          change.after <= change.before and at <= change.at
        }
      }
  }

  signs = table.changes.map(change => (change, crossings.of(files, change).signs(files, table)))
  made = signs.first_where(((_, seen)) => seen.made)?.0.at
  missed = signs.first_where(((_, seen)) => seen.missed)?.0.at

  // A machine that's stopped while an hour is repeated leaves the same names as a fixed clock.
  if missed is some(at)
      and not signs.any(((change, seen)) => seen.missed and change.is_forward())
      and fits_changing(files, table) {
    fail Trouble.missed_or_stopped(at)
  }

  match (made, missed) {
    (some(made_at), some(missed_at)) => fail Trouble.erratic(made_at, missed_at)
    (some(at), none) => Finding { clock: :changing, basis: :made(at) }
    (none, some(at)) => Finding { clock: fixed_clock(files, table), basis: :missed(at) }
    (none, none) => without_signs(files, table)
  }
}

// An earlier run may have known more, from files that have since been deleted.
fn without_signs(files: [LogFile], table: Table) -> Finding {
  if fits_changing(files, table) {
    Finding { clock: :changing, basis: :assumed }
  } else {
    Finding { clock: fixed_clock(files, table), basis: :earlier_run }
  }
}

// Names can't show which offset a fixed clock is on. Unless an earlier run has settled that, the
// clock is taken to have been right at the first file.
fn fixed_clock(files: [LogFile], table: Table) -> Clock {
  for file in files {
    if file.place is :refiled(offset) { return :fixed([offset]) }
  }

  :fixed(table.offsets_at(files[0].log.reading))
}

// Whether a clock that changes could have given each refiled file its time.
fn fits_changing(files: [LogFile], table: Table) -> Bool {
  not files.any(file => Clock.changing.is_misfit(file, table))
}
