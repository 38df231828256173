#!/bin/sh
# When a run of the built program, $PROGRAM, is refused or killed, the output stays as it was.
set -eu

head -c 200000 /dev/urandom > noise
"$PROGRAM" shrink noise noise.bps

# A file that was cut short is refused, and leaves no output behind.
code=0
head -c 100000 noise.bps | "$PROGRAM" restore - partial 2> message || code=$?
test "$code" -eq 1
grep -q 'cut short' message
test ! -e partial
test -z "$(ls -A | grep partial)"

# A run that's killed or refused after the syncs have begun leaves the old output alone.
kill_partway() {
  STET_CORES=3 "$PROGRAM" "$1" - kept < from &
  exec 3> from
  cat "$2" >&3
  kill -9 $!
  wait $! 2> /dev/null || true
  exec 3>&-
  test "$(cat kept)" = precious
}

mkfifo from
echo precious > kept
head -c 30000000 /dev/urandom > long
"$PROGRAM" shrink long long.bps
head -c 29000000 long.bps > cut.bps
kill_partway shrink long
kill_partway restore cut.bps

code=0
STET_CORES=3 "$PROGRAM" restore cut.bps kept 2> message || code=$?
test "$code" -eq 1
test "$(cat kept)" = precious

# That run has also removed the hidden file that the kill left.
test "$(ls -A | grep kept)" = kept
