#!/bin/sh
# Tries the built program, $PROGRAM, on real files and pipes. It runs in an empty folder.
set -eu

head -c 200000 /dev/urandom > noise
"$PROGRAM" shrink noise noise.bps
"$PROGRAM" restore noise.bps restored
cmp noise restored

# There's a signature of 4 bytes, and each of the five blocks has a header of 9.
test "$(wc -c < noise.bps)" -eq 200049

cat noise | "$PROGRAM" shrink - - | "$PROGRAM" restore - - | cmp - noise

# A file that was cut short is refused, and leaves no output behind.
code=0
head -c 100000 noise.bps | "$PROGRAM" restore - partial 2> message || code=$?
test "$code" -eq 1
grep -q 'cut short' message
test ! -e partial
test -z "$(ls -A | grep partial)"

# Standard input may be a file too. noise.bps is restored further down.
"$PROGRAM" shrink - noise.bps < noise

# A long file is synced as it's written, on any number of cores, however small it shrank.
head -c 40000000 /dev/zero > zeros
for cores in 1 2 7; do
  STET_CORES=$cores "$PROGRAM" shrink zeros zeros.bps
  STET_CORES=$cores "$PROGRAM" restore zeros.bps restored
  cmp zeros restored
done

# A file that's replaced keeps its mode, and a link to it stays a link.
chmod 604 restored
ln -s restored link
"$PROGRAM" restore zeros.bps restored
"$PROGRAM" restore noise.bps link
test -L link
cmp noise restored
ls -l restored | grep -q '^-rw----r--'

# A link to standard output is written in place, even if that's a plain file.
ln -s /dev/stdout printed
printf start > appended
"$PROGRAM" restore noise.bps printed >> appended
printf start | cat - noise | cmp - appended

mkfifo from to
cat zeros.bps > from &
"$PROGRAM" restore from to &
cmp to zeros
wait $!

# These files aren't the size that they claim to be.
for odd in /proc/version /sys/devices/system/cpu/online; do
  if [ -r "$odd" ]; then
    cat "$odd" > copied
    "$PROGRAM" shrink "$odd" - | "$PROGRAM" restore - - | cmp - copied
  fi
done

# A run that's killed or refused after the syncs have begun leaves the old output alone.
kill_partway() {
  STET_CORES=3 "$PROGRAM" "$1" - kept < from &
  exec 3> from
  cat "$2" >&3
  kill -9 $!
  wait $! 2> /dev/null || true
  exec 3>&-
  test "$(cat kept)" = precious
}

echo precious > kept
head -c 30000000 /dev/urandom > long
"$PROGRAM" shrink long long.bps
head -c 29000000 long.bps > cut.bps
kill_partway shrink long
kill_partway restore cut.bps

code=0
STET_CORES=3 "$PROGRAM" restore cut.bps kept 2> message || code=$?
test "$code" -eq 1
test "$(cat kept)" = precious

# That run has also removed the hidden file that the kill left.
test "$(ls -A | grep kept)" = kept
