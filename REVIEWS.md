# Reviews

## 2027-01-09, at 7a5d7f3

Every example uses README.md's table, and was seen on the built program.

### Bugs

**1. A perfectly steady machine isn't seen to be steady if its counter rises fast, so a fixed clock
is refiled an hour off, with exit 0.**

The input is a machine that's fixed on +01:00 and writes exactly every hour, with a counter that
rises by exactly 2,000 each time. Its file of 02:30 is lost.

    for i in 0 1 2 3 4 5 7 8 9 10 11 12; do
      f=logs/$(date -u -d "2026-03-28 20:30 UTC + $i hours" +%F/%H/belt1_%H%M%S)_$((i * 2000)).log
      mkdir -p "${f%/*}" && touch "$f"
    done
    refile table logs

The right answer is "never changes its clock, which is taken to be on +01:00". By NOTES.md, a pace
is steady if the seconds per count, times the counts in a typical step, vary by less than half of
the change, and here they don't vary at all. By README.md, a machine that's steady and hourly, and
whose readings show no jump, missed the change. The program does answer so with `$i` as the counter.

It printed "changes its clock (assumed, since its files don't show)", and exited with 0. All six
files after the change are an hour early: `belt1_033000_14000.log` became
`belt1_013000Z_14000_was+0200.log`, and not `belt1_023000Z_14000_was+0100.log`.

It happens in autumn too, with no file lost:
- A clock that's fixed on +02:00 writes 13 hourly files from 20:30 on 2026-10-24, 2,000 counts apart.
  It should be left alone, as it is with steps of 1 or 1,800. Six files were refiled an hour late.
  With a file every ten minutes, steps of 1,799 are handled rightly, and 1,800, 2,000, 3,600 and
  5,000 aren't.
- A changing clock with the same pace has both of its files of 02:30 set aside, though the pace
  settles them, as it does with steps of 1.

**2. An empty folder that no log came from is removed, if a move into it fails.** This is minor.

The input is `2026-07-01/12/belt1_120000_1.log`, held open for writing, and an empty folder
`2026-07-01/10`. That folder should stay, since NOTES.md says "An empty folder that no log is known
to have come from is never removed". The program left the log alone, rightly, but removed the
folder, so its owner and mode are lost.

### For the owner to decide

These follow the rules as written, but could hurt. The first five put files at a wrong time and
exit with 0.

1. **Should one file be enough to call a clock fixed?** A changing machine writes hourly at :50, and
   starts one extra file as its clock jumps, so that 01:50, 03:00 and 03:50 follow each other on
   2026-03-29. It was reported as having "missed the change", and 672 of its 721 files were refiled
   an hour late. So were 176 of 201 of an irregular machine that changed its clock a few seconds
   late, and wrote one file at 02:00:02. Neither tree reached the autumn, which could contradict it.
2. **Should a guess at a clock ask for attention?** A machine that's fixed on +01:00 and writes daily
   at 10:00 was assumed to change, and all 32 of its summer files were an hour early. One that's
   fixed on +02:00, and whose first file is in winter, had all 720 an hour late. The report's text
   admits both guesses, but a scheduled run's exit code doesn't.
3. **Should a corrected table make a machine pass for a fixed clock?** A daily machine was refiled by
   a table that lacked the autumn change. With the table mended, it "never changes its clock ... (as
   in an earlier run)", and its ten new files were also an hour early. README.md doesn't say to
   `--put-back` after mending a table.
4. **Should `--settle` say what it overrules?** This is NOTES.md's open question. A choice against
   the measured pace was taken without a word, though a run without it gave the true time. One wrong
   choice for a fixed clock put all 172 of its files an hour early.
5. **A history's limits, which README.md gives.** With `b +02:00`, `b restart 2026-11-10T13:00:00` and
   `b changing from 0`, the old series' file of 13:50 was refiled an hour late. That was caught once
   the new series had a later file. A file that a wrong `--clock` had put in the wrong pass stayed
   there. A restart at 02:30 on 2026-10-25 is refused even for a fixed clock, which repeats no hour.
6. **Should a log and its index be allowed to differ by a second?** `b_120000_1.log` and
   `b_120001_1.idx`, in July, leave all of that machine's files alone.
7. **Should a run wait for a lease?** If a program holds a write lease on a log and doesn't give it
   up, the run waits 45 s for that file, in silence. Three took 135 s, and were then listed as being
   written. A file server might do that for a dead client, but I only tried a stand-in.
8. **Should a chosen file that's open for writing stop the run?** The ticket says that a choice which
   can't be taken changes nothing and exits with 2. As NOTES.md says, it exits with 1, and the file's
   neighbor was refiled by the choice.

### What else was tried, and held

- 6,700 made-up machines around a change, with lost and late files, shared counters, `--clock`,
  histories and true choices. No file got a wrong time where the clock changed or was given. Dry runs
  gave the real exit code, a second run changed nothing, a run after a random half of the moves
  ended the same, and `--put-back` restored every path.
- Names with `=`, spaces, a newline, bad UTF-8, a leading dash, or parts that look like a time or a
  mark. Targets that are too long, and counters around 2^63.
- A link or a file in place of a target, an hour, a day or `ambiguous`. A tree that's reached by a
  link, and one inside another.
- A table that's cut short, has CRLF or is piped in, the report piped in as a table, and a full disk
  for the report.
- Three runs at once, and a writer that opens logs and makes and removes files during a run.
- Ten years of hourly folders with 50,000 more machines and a table of 240 changes, in 7 s.

Not tried: a runner other than root, NFS, and real power cuts.

## 2027-01-09, a second review, at b638ddf

The code hasn't changed since the review above, so its findings still stand. This one looked mostly
at folders, rights and runs that follow each other. The examples use README.md's table, and were
seen on the built program. I couldn't change user, so an ordinary one is played by root without its
capabilities:

    bare() { setpriv --bounding-set=-all --inh-caps=-all "$@"; }

### Bugs

**1. Anyone who can write in the tree can have root's run give them someone else's private folder.**

The input is a private folder that an ordinary user has renamed to `.refile-draft`, which takes no
rights to that folder, and a log of theirs that needs a new folder beside it. No race is involved.

    mkdir -p logs/private && echo secret > logs/private/notes
    chown -R 1001:1001 logs/private && chmod 700 logs/private
    bare mv logs/private logs/.refile-draft
    bare cat logs/.refile-draft/notes                 # Permission denied
    bare mkdir -p logs/2026-07-01/00
    bare touch logs/2026-07-01/00/b_000000_1.log
    refile table logs
    bare cat logs/2026-06-30/notes                    # secret

That folder should keep its owner, mode and contents. NOTES.md gives the name only to a new folder,
and one that holds files can't be a run's draft. The program gave it the owner and mode of the
user's own day folder, renamed it `2026-06-30`, listed nothing and exited with 0.

Such a folder hides logs too. `2026-07-02/.refile-draft/c_100000_1.log` was neither refiled nor
listed, with exit 0, though that means "Every file is in its place".

**2. In a setgid tree, a runner who owns the tree but isn't in its group shuts that group out.**

The input is a tree that a service account owns, and shares with a group of readers.

    mkdir logs && chgrp 2001 logs && chmod 2770 logs
    (umask 007; bare mkdir -p logs/2026-10-25/00)     # both folders are 2770, in group 2001
    touch logs/2026-10-25/00/b_003000_1.log
    bare refile table logs

Both new folders should be 2770, in group 2001. By NOTES.md, they get the old ones' permissions
unless the runner can't give them the group, and the second line shows that this runner can.

The program made `2026-10-24` 0770, with no setgid bit, and `2026-10-24/22` 0700, in the runner's own
group. So the readers can no longer reach that log. It said nothing, and exited with 0. With a file
of 02:30 as well, `ambiguous/2026-10-25` was 0700, so they can't read a log that they have to settle.

**3. Rounding also hides a fixed clock whose pace is seen to be steady.** This is close to the first
review's bug 1, but a cure for that one may miss it.

Run that bug's loop with `for i in 0 1 2 3 4 5 8 9 10 11 12 13` and `$((i * 1000))`, so that two
files are lost and not one. The pace is exactly 3.6 s a count, and by NOTES.md a gap may stray from
it by half an hour, which only a fixed clock fits. The program says so with steps of 1. With steps
of 1,000 it assumed that the clock changes, refiled six files an hour early and exited with 0.

**4. An empty `ambiguous` folder is removed, though no log was ever in it.** This is minor.

The input is `2026-07-01/12/b_120000_1.log`, and `mkdir -m 2770 logs/ambiguous`, as an owner might
prepare it for the operators. It should stay, since "An empty folder that no log is known to have
come from is never removed". The program removed it. Unlike the first review's bug 2, no move failed.

**5. `--put-back` doesn't take several machines, as README.md shows it.** This is minor.

The usage line is `--put-back MACHINE... TABLE TREE`. `refile --put-back a b table logs` printed "too
many arguments", and exited with 2. Repeating the option works.

### For the owner to decide

These follow the rules as written, but could hurt.

1. **Should a machine's newest log wait?** One that's written with `>>` is closed between lines, so
   a run moves it while it's in use. Its next line began a second file under the old name, which is
   then left alone by every run, since its target is taken. And a runner who doesn't own a log can't
   tell that it's open: it moved one that was, and didn't say that it couldn't check.
2. **Should a run soon after a change wait for the evidence?** An hourly clock that's fixed on +02:00
   was refiled after its file of 05:30 on 2026-10-25, and three files went an hour late. The next
   day's run said "say which with --clock". With `--clock b=+02:00`, as README.md advises there, it
   exited with 0 and those three stayed wrong, with only a clause in the report to show it. In a
   single run none moved. Of 101 made-up fixed clocks, 8 had files at a wrong time after a single
   run, and 26 after runs that included one four hours after each change.
3. **Should a log move into a folder that more people can read?** A log in `12` (0700) went into an
   existing `10` (0755), without a word. `12` was removed, and `--put-back` made it again as 0755,
   with the other folder's owner.
4. **Should an empty history be refused?** With a history that was cut to nothing, a fixed clock was
   assumed to change, with exit 0. So it was with a history that begins with a comment and ends its
   lines with CR alone. Both were dry runs, which planned a July file an hour early.
5. **Should a file that can't move hold up others?** With `12` read-only, the new `10` was made
   read-only too, so another machine's file from a writable folder couldn't enter it, on any run.
   And a runner that may give folders away but not then set their mode (CAP_CHOWN without
   CAP_FOWNER) could make no folder for another owner. Both are listed as "access is denied".

### What else was tried, and held

- 480 made-up machines in 12 real zones over two years each, with changes of half an hour, two hours
  and a whole day, and changes at midnight. They were refiled in one run, and in four runs around
  each change. No changing clock had a file at a wrong time, or was left alone. A fixed one only had
  wrong times where the last report called its clock an assumption, or left it alone.
- 1,248 kills and disk errors, one at each call that changes or syncs the tree, in plain runs and
  with `--settle` and `--put-back`. About half had the rename refused as NFS refuses it. A second run
  gave the same files, owners and modes, except for the empty folder that `--put-back` may leave.
- Without capabilities: unreadable logs and folders, read-only and sticky folders, another group, a
  strict umask and someone else's empty draft. As root: immutable logs and an append-only day.
- A system without `openat2`, ACLs, locks or folder syncs, and a full quota, all by injected errors.
- Empty paths and `-`, and histories in Latin-1 and UTF-16, which are refused.
- A million files from 2,000 machines, with 24 descriptors, in 21 s. Putting them all back took 17 s.
  Deleting days during a run only had their files listed.

Not tried: a real second user, real NFS, mount points in the tree, and real power cuts.
