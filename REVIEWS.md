# Reviews

## 2027-01-09, at 7a5d7f3

Every example uses README.md's table, and was seen on the built program.

### Bugs

**1. A perfectly steady machine isn't seen to be steady if its counter rises fast, so a fixed clock
is refiled an hour off, with exit 0.**

The input is a machine that's fixed on +01:00 and writes exactly every hour, with a counter that
rises by exactly 2,000 each time. Its file of 02:30 is lost.

    for i in 0 1 2 3 4 5 7 8 9 10 11 12; do
      f=logs/$(date -u -d "2026-03-28 20:30 UTC + $i hours" +%F/%H/belt1_%H%M%S)_$((i * 2000)).log
      mkdir -p "${f%/*}" && touch "$f"
    done
    refile table logs

The right answer is "never changes its clock, which is taken to be on +01:00". By NOTES.md, a pace
is steady if the seconds per count, times the counts in a typical step, vary by less than half of
the change, and here they don't vary at all. By README.md, a machine that's steady and hourly, and
whose readings show no jump, missed the change. The program does answer so with `$i` as the counter.

It printed "changes its clock (assumed, since its files don't show)", and exited with 0. All six
files after the change are an hour early: `belt1_033000_14000.log` became
`belt1_013000Z_14000_was+0200.log`, and not `belt1_023000Z_14000_was+0100.log`.

It happens in autumn too, with no file lost:
- A clock that's fixed on +02:00 writes 13 hourly files from 20:30 on 2026-10-24, 2,000 counts apart.
  It should be left alone, as it is with steps of 1 or 1,800. Six files were refiled an hour late.
  With a file every ten minutes, steps of 1,799 are handled rightly, and 1,800, 2,000, 3,600 and
  5,000 aren't.
- A changing clock with the same pace has both of its files of 02:30 set aside, though the pace
  settles them, as it does with steps of 1.

**2. An empty folder that no log came from is removed, if a move into it fails.** This is minor.

The input is `2026-07-01/12/belt1_120000_1.log`, held open for writing, and an empty folder
`2026-07-01/10`. That folder should stay, since NOTES.md says "An empty folder that no log is known
to have come from is never removed". The program left the log alone, rightly, but removed the
folder, so its owner and mode are lost.

### For the owner to decide

These follow the rules as written, but could hurt. The first five put files at a wrong time and
exit with 0.

1. **Should one file be enough to call a clock fixed?** A changing machine writes hourly at :50, and
   starts one extra file as its clock jumps, so that 01:50, 03:00 and 03:50 follow each other on
   2026-03-29. It was reported as having "missed the change", and 672 of its 721 files were refiled
   an hour late. So were 176 of 201 of an irregular machine that changed its clock a few seconds
   late, and wrote one file at 02:00:02. Neither tree reached the autumn, which could contradict it.
2. **Should a guess at a clock ask for attention?** A machine that's fixed on +01:00 and writes daily
   at 10:00 was assumed to change, and all 32 of its summer files were an hour early. One that's
   fixed on +02:00, and whose first file is in winter, had all 720 an hour late. The report's text
   admits both guesses, but a scheduled run's exit code doesn't.
3. **Should a corrected table make a machine pass for a fixed clock?** A daily machine was refiled by
   a table that lacked the autumn change. With the table mended, it "never changes its clock ... (as
   in an earlier run)", and its ten new files were also an hour early. README.md doesn't say to
   `--put-back` after mending a table.
4. **Should `--settle` say what it overrules?** This is NOTES.md's open question. A choice against
   the measured pace was taken without a word, though a run without it gave the true time. One wrong
   choice for a fixed clock put all 172 of its files an hour early.
5. **A history's limits, which README.md gives.** With `b +02:00`, `b restart 2026-11-10T13:00:00` and
   `b changing from 0`, the old series' file of 13:50 was refiled an hour late. That was caught once
   the new series had a later file. A file that a wrong `--clock` had put in the wrong pass stayed
   there. A restart at 02:30 on 2026-10-25 is refused even for a fixed clock, which repeats no hour.
6. **Should a log and its index be allowed to differ by a second?** `b_120000_1.log` and
   `b_120001_1.idx`, in July, leave all of that machine's files alone.
7. **Should a run wait for a lease?** If a program holds a write lease on a log and doesn't give it
   up, the run waits 45 s for that file, in silence. Three took 135 s, and were then listed as being
   written. A file server might do that for a dead client, but I only tried a stand-in.
8. **Should a chosen file that's open for writing stop the run?** The ticket says that a choice which
   can't be taken changes nothing and exits with 2. As NOTES.md says, it exits with 1, and the file's
   neighbor was refiled by the choice.

### What else was tried, and held

- 6,700 made-up machines around a change, with lost and late files, shared counters, `--clock`,
  histories and true choices. No file got a wrong time where the clock changed or was given. Dry runs
  gave the real exit code, a second run changed nothing, a run after a random half of the moves
  ended the same, and `--put-back` restored every path.
- Names with `=`, spaces, a newline, bad UTF-8, a leading dash, or parts that look like a time or a
  mark. Targets that are too long, and counters around 2^63.
- A link or a file in place of a target, an hour, a day or `ambiguous`. A tree that's reached by a
  link, and one inside another.
- A table that's cut short, has CRLF or is piped in, the report piped in as a table, and a full disk
  for the report.
- Three runs at once, and a writer that opens logs and makes and removes files during a run.
- Ten years of hourly folders with 50,000 more machines and a table of 240 changes, in 7 s.

Not tried: a runner other than root, NFS, and real power cuts.
