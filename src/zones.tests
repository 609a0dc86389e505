// Made-up tables of clock changes. A zone works out its own offsets, so that tests needn't trust
// the program's table.
import ./changes { Table }
import ./samples { utc }
import ./times { Instant }

// Its clocks go back and forth between two offsets, starting on the first.
pub data Zone { offsets: [Int; 2], changes: List<Instant>, is_dutch: Bool = false }

// These two are the days around one change of the Dutch table.
pub const dutch_spring = Zone {
  offsets: [3_600, 7_200],
  changes: [utc("2026-03-29 01:00")],
  is_dutch: true,
}

pub const dutch_autumn = Zone {
  offsets: [7_200, 3_600],
  changes: [utc("2026-10-25 01:00")],
  is_dutch: true,
}

pub table Standard | minutes: Int {
  amsterdam        | 60
  london           | 0
  azores           | -60
  newfoundland     | -210
  new_york         | -300
  lord_howe        | 630
  chatham          | 765
}

pub table Shift | minutes: Int {
  one_hour      | 60
  half_hour     | 30
  two_hours     | 120
}

pub type HourOfDay = Int where 0 <= it < 24
pub type ChangeCount = Int where 1 <= it <= 3

pub data Drawn {
  standard: Standard,
  shift: Shift,
  starts_in_summer: Bool,
  hour: HourOfDay,
  change_count: ChangeCount,
}

// The changes are only three days apart, to keep the files few. The first is at the turn of a
// year.
pub fn Drawn.zone(self) -> Zone {
  winter = @standard.minutes * 60
  summer = winter + @shift.minutes * 60
  first = utc("2026-12-31 00:00") + @hour * times.hour
  Zone {
    offsets: if @starts_in_summer { [summer, winter] } else { [winter, summer] },
    changes: List.filled_by(@change_count, i => first + i * 3 * times.day),
  }
}

pub fn Zone.shift(self) -> Int { (@offsets[0] - @offsets[1]).abs() }

pub fn Zone.has_only_autumn(self) -> Bool { @changes.size == 1 and @offsets[0] > @offsets[1] }

pub fn Zone.offset_at(self, time: Int) -> Int { @offsets[@changes.count(at => at <= time) % 2] }

pub fn Zone.skips(self, shown: Int) -> Bool {
  not @offsets.any(offset => @offset_at(shown - offset) == offset)
}

pub fn Zone.repeats(self, shown: Int) -> Bool {
  @offsets.all(offset => @offset_at(shown - offset) == offset)
}

pub fn Zone.table(self) -> Table {
  if @is_dutch { return samples.dutch() }

  var text = "from 2026-01-01 {times.offset_text(@offsets[0])}\n"
  for at in @changes {
    text.add("{times.instant_text(at)} {times.offset_text(@offset_at(at))}\n")
  }

  changes.parse(text + "until 2027-12-31\n")
}
