#!/bin/sh
# Tests the built program, $PROGRAM, on a real disk. It runs in an empty folder.
set -eu

printf 'from 2026-01-01 +01:00\nuntil 2026-03-01\n' > table
mkdir -p logs/2026-01-02/00
touch logs/2026-01-02/00/a_003000_1.log
"$PROGRAM" table logs
test -f logs/2026-01-01/23/a_233000Z_1_was+0100.log
