#!/bin/sh
# Tests on a real disk that new folders get the old ones' owners. It runs in an empty folder.
set -eu

printf 'from 2026-01-01 +01:00\nuntil 2026-03-01\n' > table
mkdir -p logs/2026-01-02/00
touch logs/2026-01-02/00/a_003000_1.log
if ! chown 1001:2001 logs/2026-01-02; then
  echo "only root can give a folder away" > "$SKIP_FILE"
  exit 0
fi

chown 1002:2002 logs/2026-01-02/00
chown 1003:2003 logs/2026-01-02/00/a_003000_1.log
chmod 751 logs/2026-01-02
chmod 2750 logs/2026-01-02/00
chmod 640 logs/2026-01-02/00/a_003000_1.log

expect_access() {
  found=$(stat -c '%u:%g %a' "$1")
  [ "$found" = "$2" ] || { echo "expected $1 to be $2, but it's $found"; exit 1; }
}

"$PROGRAM" table logs
expect_access logs/2026-01-01 '1001:2001 751'
expect_access logs/2026-01-01/23 '1002:2002 2750'
expect_access logs/2026-01-01/23/a_233000Z_1_was+0100.log '1003:2003 640'
