# Notes

## Open questions
There are none.

## Rules that must always hold
1. No log is ever lost, overwritten or changed, whatever fails and whenever.
2. No file is shifted twice, however often the program is run or interrupted.
3. Each machine's refiled files are in the order of their counters. With a history, that's by series
   and then by counter, across all of its stretches.
4. A file is refiled only if just one time fits it, given any that `--settle` chooses. If two do,
   it's set aside with both.
5. A machine that's seen to have missed a clock change isn't treated as if it had changed, unless
   the operator says so.
6. A run that's interrupted and started again puts every file where an unbroken run would, and
   gives every new folder the same owner and permissions.
7. A dry run changes nothing.
8. No machine is refiled as a fixed clock on the evidence of autumn changes alone.
9. No run removes a folder that machines write in for yesterday, today or tomorrow.
10. A machine with a history has a file refiled at, or set aside with, only times at which the clock
    of that file's stretch shows its reading.
11. If a machine's history, any measured pace, its refiled files that fit and the times that
    `--settle` gives are true, each file that's moved gets its true time, or is set aside with it.
12. A file that `--settle` names is never refiled by that run at any time but the one given.
13. A run without `--settle` does just what it would if there were no such option.
14. A run never changes the owner or permissions of a folder that it didn't make.
15. A counter that rises any number of times as fast gives the same times.
16. A run that exits with 0 leaves no refiled file that its machine's `--clock` doesn't fit.

## Other rules that a user would notice
- A log is at `YYYY-MM-DD/HH/MACHINE_HHMMSS_COUNTER.EXT`. It's renamed as it's refiled, and its new
  name records the shift, so it can't be shifted twice, even in a copy of the tree.
- A fixed clock is taken to have been right at the machine's first file, since names and counters
  can't show its offset. The report says so, and the operator can overrule it.
- If nothing shows whether a machine changed its clock, as when it's silent at night, it's taken to
  have changed, and the report calls that an assumption.
- A counter is taken never to start again, unless a history says so. If one does, that machine's
  files are left alone and reported.
- Each line of a history begins a stretch, and each restart a series of counters. A file is in the
  series of the last restart at or before its reading, and is read by its stretch's clock. No clock
  is guessed for that machine, and a pace is measured and used only within one stretch.
- A machine with a history is left alone for the first of these that applies: a file that the table
  doesn't cover, a refiled file that its stretch's clock doesn't fit, and the first file that has a
  skipped time or is out of order.
- A history believes a refiled file that fits its stretch, in either pass of a repeated hour, and
  that file may settle its neighbors.
- A restart's time only divides the series, and settles no file. It may be one that the table skips
  or doesn't cover. `from 0` is allowed, and leaves the stretch before it empty.
- `--history` is refused if it's given twice, since the first file's machines would be guessed at.
- A history can't name a machine whose name has a space or a `#` in it, or isn't UTF-8.
- A file that `--settle` names is planned as if it were already refiled at that time. So the same run
  refiles the neighbors that this settles, and a fixed clock takes that file's offset.
- A choice overrules a measured pace, and a guess at a fixed clock's offset, since the operator has
  read the log. So a wrong one can take its neighbors with it, or all of a fixed clock's files.
- A choice is refused if its machine would be left alone, if it doesn't fit the clock that `--clock`
  or a history gives, or if its target is taken. Unless one of a machine's choices doesn't fit its
  clock, a refusal over that machine names them all.
- A choice whose file is already refiled at that time is accepted, so that an interrupted command
  can be run again. The same choice may be given twice, but not two different ones for one log.
- `--settle` needs a path's real bytes. The report replaces control characters and bytes that aren't
  UTF-8, so such a path can't be copied from it.
- If a log was sent again, the copy that `--settle` names gets the target.
- A chosen file that turns out to be open for writing, or can't be renamed, is left alone and
  listed like any other. Its neighbors still follow the choice.
- A steady pace may settle files that their order alone doesn't.
- A pace is steady if the seconds per count, times the counts in a typical step, vary by less than
  half of the change, over a day on each side of it (or as far as the files go) and at least five
  steps on each side. A gap across the change may stray from that pace by half of the change. If
  none can keep to it, only order counts. The same goes if the readings keep to it without a jump,
  as those of a job that runs by the machine's own clock do.
- A machine writes at least hourly if, of those steps that have the fewest counts, more than a
  quarter take at most an hour and a minute.
- Files of one machine with the same counter, in one series, must have the same time, and stay
  together.
- Two files in the same second are in order, though a listing sorts unpadded counters as text.
- A machine is left alone if one of its files is outside the table's days, if it made one change and
  missed another, or if its refiled files don't fit the clock that's now found.
- `--clock` holds for one run, so give it each time. If a refiled file doesn't fit it, the machine
  is left alone, and the first such file by counter is named. Only a file that the table doesn't
  cover is reported ahead of that.
- If a machine's files show no sign either way, but its refiled ones fit only a fixed clock, it keeps
  that clock.
- A fixed clock keeps the offset of its refiled files, even if earlier files arrive that suggest the
  other. `--put-back` undoes that.
- A fixed clock whose first file is in a skipped or repeated hour could be on either offset, so all
  of its files are set aside with both times. If its readings step back, it's left alone.
- At the top of the tree, only `ambiguous` and names that begin with a digit are looked at. Below
  those, links, pipes, names that begin with a dot and misnamed files are left alone and listed.
  So is a folder that isn't a day's or an hour's, and it isn't looked into.
- A file is left alone and listed if its target is taken, it can't be renamed, or it's open for
  writing (where the kernel can tell). A dry run doesn't foresee those, except that a choice's
  target is taken.
- A new folder gets the owner and permissions of the one that its first file leaves. A runner that
  can't give it away keeps it. If that runner can't give it the old group either, and that group had
  different rights from everyone else, then only the runner gets any.
- A runner outside the old group can give it only by inheritance, from a setgid parent in that group.
  The new folder is then setgid if the old one is, unless it needs an ACL or rights that it can't
  inherit. Linux clears the bit when such a runner sets those. The runner then keeps the ACL, and
  can't give the group to the folders that it makes inside that one.
- A new folder's own ACL is copied from the old one. Its default ACL, which governs files that are
  made in it later, is its parent's.
- Until it has its owner and permissions, a new folder is named `.refile-draft`. An interrupted run
  may leave an empty one, which isn't listed, and the next removes it. So no folder can be made in
  one that's append-only.
- A `.refile-draft` with anything in it keeps its name, owner, permissions and contents. Below the
  top of the tree, it's listed like any stray folder. A log that needs a new folder beside it, or
  beside a file or link of that name, is left alone, which a dry run doesn't foresee.
- A `.refile-draft` that the runner can't read is listed too, unless the run finds it empty by
  removing it. A dry run can't find that out, so it lists it.
- Folders that the files came from are removed once they're empty and rule 9 allows it. Drafts and
  those in `ambiguous` go even if they're today's. An interrupted `--put-back` may leave some.
- An empty folder that no log is known to have come from is never removed. So one that `--put-back`
  empties while it's recent stays for good, unless a log is refiled into it again. So does one whose
  logs are deleted before it's old enough.
- A run removes a folder that it has made itself, if no file could move into it and rule 9 allows.
- An empty day or hour in `ambiguous` is taken for an interrupted run's, and removed, if a refiled
  log could have been set aside there: it, or its machine's first file, has a time that the clocks
  skip or repeat. That holds even if someone has prepared it. `ambiguous` itself goes only along with
  what was in it, so an interrupted run may leave that.
- A run refuses to start while another is using the tree. Dry runs may share it.
