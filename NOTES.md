# Notes

## Rules that must always hold
1. No log is ever lost, overwritten or changed, whatever fails and whenever.
2. No file is shifted twice, however often the program is run or interrupted.
3. Each machine's refiled files are in the order of their counters. With a history, that's by series
   and then by counter, across all of its stretches.
4. A file is refiled only if just one time fits it, given any that `--settle` chooses. If two do,
   it's set aside with both. A run never refiles a chosen file at any time but the one given.
5. If a machine's history, any measured pace, its refiled files that fit and the times that
   `--settle` gives are true, each file that's moved gets its true time, or is set aside with it.
6. A file is refiled at, or set aside with, only times at which the clock that `--clock` or its
   history gives it shows its reading. A run that exits with 0 leaves no refiled file that this
   clock doesn't fit.
7. Unless the operator says so, a machine that's seen to have missed a clock change isn't treated as
   if it had changed, and none is refiled as a fixed clock on the evidence of autumn changes alone.
8. A counter that rises any number of times as fast gives the same times.
9. A run that's interrupted and started again puts every file where an unbroken run would, and
   gives every new folder the same owner and permissions.
10. A dry run changes nothing.
11. No run removes a folder that machines write in for yesterday, today or tomorrow.
12. A run never changes the owner or permissions of a folder that it didn't make.

## Other rules that a user would notice
These are the ones that neither SPEC.md nor README.md gives.

### Order and pace
- Files of one machine with the same counter, in one series, must have the same time, and stay
  together. Two files in the same second are in order, though a listing sorts unpadded counters as
  text.
- A pace is steady if the seconds per count, times the counts in a typical step, vary by less than
  half of the change, over a day on each side of it (or as far as the files go) and at least five
  steps on each side. A gap across the change may stray from that pace by half of the change. If
  none can keep to it, only order counts. The same goes if the readings keep to it without a jump,
  as those of a job that runs by the machine's own clock do.
- A machine writes at least hourly if, of those steps that have the fewest counts, more than a
  quarter take at most an hour and a minute.

### Clocks and histories
- A machine is left alone for the first of these that applies:
  - One of its files is outside the table's days.
  - Its clock has to be found, and it seems to have missed only autumn changes, or it made one
    change and missed another.
  - A refiled file doesn't fit its clock, whether that's given or found. The first such is named.
  - A file has a skipped time, or is out of order. The first such is named.
- If a machine's files show no sign either way, but its refiled ones fit only a fixed clock, it
  keeps that clock. A fixed clock keeps the offset of its refiled files, even if earlier files
  arrive that suggest the other. `--put-back` undoes that.
- A fixed clock whose first file is in a skipped or repeated hour could be on either offset, so all
  of its files are set aside with both times. If its readings step back, it's left alone.
- A restart's time only divides the series, and settles no file. It may be one that the table skips
  or doesn't cover. `from 0` is allowed, and leaves the stretch before it empty.
- `--history` is refused if it's given twice, since the first file's machines would be guessed at.

### Choices
- The same choice may be given twice, and is accepted if its file is already refiled at that time.
  Two different ones for one log are refused. Unless one of a machine's choices doesn't fit its
  clock, a refusal over that machine names them all.
- If a log was sent again, the copy that `--settle` names gets the target. If that file turns out to
  be open for writing, or can't be renamed, it's left alone and listed like any other, and its
  neighbors still follow the choice.

### What's left alone and listed
- At the top of the tree, only `ambiguous` and names that begin with a digit are looked at. Below
  those, links, pipes, names that begin with a dot and misnamed files are left alone and listed.
  So is a folder that isn't a day's or an hour's, and it isn't looked into.
- A log is left alone and listed if its target is taken, it can't be renamed, it's open for writing
  (where the kernel can tell), or it needs a new folder beside a `.refile-draft` that's a file, a
  link or a folder with anything in it. A dry run doesn't foresee those, except that a choice's
  target is taken.

### Folders
- A new folder gets the owner, permissions and ACL of the one that its first file leaves. Its
  default ACL, which governs files that are made in it later, is its parent's.
- A runner that can't give a new folder away keeps it. One outside the old group can give that group
  only by inheritance, from a setgid parent in it, and the folder is then setgid if the old one is,
  unless it needs an ACL or rights that it can't inherit. If the runner can't give the group, and
  that group had different rights from everyone else, then only the runner gets any.
- An empty `.refile-draft` is taken for an interrupted run's, so it isn't listed, and a run removes
  it. Below the top of the tree, any other is listed like a stray folder. So is one that the runner
  can't read, unless the run finds it empty by removing it, which a dry run can't do.
- A run removes an empty folder only if it's a draft or one of these, and rule 11 allows it. That
  rule doesn't cover drafts or what's in `ambiguous`.
  - Logs came from it. If none is known to have, it stays for good: for instance, if `--put-back`
    emptied it while it was recent and no log is refiled into it again, or if its logs were deleted
    before it was old enough. An interrupted `--put-back` may leave some too.
  - The run made it, and no file could move into it.
  - It's a day or an hour in `ambiguous` where a refiled log could have been set aside, since that
    log or its machine's first file has a time that the clocks skip or repeat. `ambiguous` itself
    goes only along with what was in it, so an interrupted run may leave that.
