#!/bin/sh
# Tests the built program, $PROGRAM, against what only a real kernel and disk can show. It runs in
# an empty folder.
set -eu

printf 'from 2026-01-01 +01:00\nuntil 2999-12-31\n' > table

# Starts a new tree, with one hour folder in it.
begin() {
  echo "$1"
  rm -rf logs
  mkdir -p logs/2026-01-02/00
}
old=logs/2026-01-02/00
new=logs/2026-01-01/23

# Runs the program, saves what it prints in the file out, and checks its exit code. Any options
# follow the code.
refile() {
  wanted=$1
  shift
  code=0
  "$PROGRAM" "$@" table logs > out 2>&1 || code=$?
  [ "$code" = "$wanted" ] || { echo "expected exit code $wanted, got $code: $(cat out)"; exit 1; }
}

expect_text() {
  grep -qF -- "$1" out || { echo "expected '$1', but got: $(cat out)"; exit 1; }
}

begin "a file keeps its inode, mode and time, and new folders take after the old ones"
echo contents > $old/a_003000_1.log
chmod 640 $old/a_003000_1.log
chmod 2770 $old
chmod 750 logs/2026-01-02
details='%i %a %u %g %Y %s'
before=$(stat -c "$details" $old/a_003000_1.log)
refile 0
test "$(stat -c "$details" $new/a_233000Z_1_was+0100.log)" = "$before"
test "$(stat -c %a $new)" = 2770
test "$(stat -c %a logs/2026-01-01)" = 750
test ! -e logs/2026-01-02

begin "a file that's open for writing waits for the next run"
exec 3> $old/a_003000_1.log
refile 1
expect_text "it's still being written"
exec 3>&-
refile 0
test -f $new/a_233000Z_1_was+0100.log

begin "an empty folder stays if a log fails to move into it, and so does an unused ambiguous"
mkdir -p $new logs/ambiguous
exec 3> $old/a_003000_1.log
refile 1
test -d $new
exec 3>&-
refile 0
test -d logs/ambiguous

begin "a tree that's locked is refused"
touch $old/a_003000_1.log
exec 3< logs
flock 3
refile 2
expect_text 'another run is using the tree'
exec 3<&-

begin "links and pipes are neither followed nor moved"
mkdir -p outside/00
touch outside/00/b_003000_1.log $old/a_003000_1.log
ln -s ../outside logs/2026-01-01
ln -s ../../../table $old/c_003000_1.log
mkfifo $old/d_003000_1.log
refile 1
expect_text '0 refiled, 0 already refiled, 0 ambiguous, 4 left alone'
test "$(ls outside)" = 00
test -f outside/00/b_003000_1.log

begin "a name needn't be UTF-8, and one that would grow too long holds up no other"
odd=$(printf 'b\377lt')
long=$(printf '%0240d' 0)
touch "$old/${odd}_003000_1.log" "$old/${long}_003000_1.log"
refile 1
expect_text '1 refiled, 0 already refiled, 0 ambiguous, 1 left alone'
test -f "$new/${odd}_233000Z_1_was+0100.log"
test -f "$old/${long}_003000_1.log"

begin "a machine can go on writing in today's folder"
today=$(date -u +%F)
mkdir -p logs/$today/12
touch logs/$today/12/a_120000_1.log
refile 0
test -f logs/$today/11/a_110000Z_1_was+0100.log
touch logs/$today/12/a_121000_2.log

begin "a deep tree of other folders holds up nothing"
touch $old/a_003000_1.log
mkdir -p "$old/$(printf 'dd/%.0s' $(seq 3000))"
code=0
timeout 20 "$PROGRAM" table logs > out || code=$?
test $code = 1
expect_text '1 refiled, 0 already refiled, 0 ambiguous, 1 left alone'
rm -rf logs

begin "a file is settled by what its line in the report says, whatever its machine's name"
printf 'from 2026-01-01 +02:00\n2026-10-25T01:00:00Z +01:00\nuntil 2026-12-31\n' > table
mkdir -p logs/2026-10-25/02
touch "logs/2026-10-25/02/gate 5=é_023000_7.log"
refile 1
choice=$(sed -n 's/^set aside: \(.*\): .* or /\1=/p' out)

echo "but not through a link, or while it's open for writing"
mkdir -p logs/2026-10-25
ln -s ../../outside/00 logs/2026-10-25/01
refile 2 --settle "$choice"
expect_text "${choice%=*}"
rm logs/2026-10-25/01
exec 3> "logs/${choice%=*}"
refile 1 --settle "$choice"
expect_text "it's still being written"
exec 3>&-
refile 0 --settle "$choice"
test -f "logs/2026-10-25/01/gate 5=é_013000Z_7_was+0100.log"
