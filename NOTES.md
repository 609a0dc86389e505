# Notes

## Open questions
SPEC.md is a short brief, so these were decided without the owner.

1. **Which offset is a machine on if it never changed its clock?** Names and counters can't tell,
   since shifting all of a machine's files keeps their order. The clock is taken to have been right
   at the machine's first file. The report says so, and the operator can overrule it.
2. **What if nothing shows whether a machine changed its clock,** as when it's silent at night? It's
   taken to have changed, and the report calls that an assumption. Setting its files aside would
   empty half of the tree.
3. **What do the names look like?** `MACHINE_HHMMSS_COUNTER.EXT`, in `YYYY-MM-DD/HH/`.
4. **May a file be renamed?** It is, since its name holds a time. The new name also records the
   shift, so a file can't be shifted twice, even in a copy of the tree.
5. **Can a counter start again?** It's taken never to. If one does, that machine's files can't be put
   in the order of their counters, so they're left alone and reported.

## Rules that must always hold
1. No log is ever lost, overwritten or changed, whatever fails and whenever.
2. No file is shifted twice, however often the program is run or interrupted.
3. Each machine's refiled files are in the order of their counters.
4. A file is refiled only if just one time fits it. If two do, it's set aside with both.
5. A machine that's seen to have missed a clock change isn't treated as if it had changed.
6. A run that's interrupted and started again ends with the same tree as one that wasn't.
7. A dry run changes nothing.
