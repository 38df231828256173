#!/bin/sh
# With the built program, $PROGRAM, a dump comes back through real files and pipes of every kind.
set -eu

head -c 200000 /dev/urandom > noise
"$PROGRAM" shrink noise noise.bps
"$PROGRAM" restore noise.bps restored
cmp noise restored

# There's a signature of 4 bytes, and each of the five blocks has a header of 9.
test "$(wc -c < noise.bps)" -eq 200049

cat noise | "$PROGRAM" shrink - - | "$PROGRAM" restore - - | cmp - noise

# Standard input may be a file too.
"$PROGRAM" shrink - noise.bps < noise
"$PROGRAM" restore noise.bps - | cmp - noise

# A long file is synced as it's written, on any number of cores, however small it shrank.
head -c 40000000 /dev/zero > zeros
for cores in 1 2 7; do
  STET_CORES=$cores "$PROGRAM" shrink zeros zeros.bps
  STET_CORES=$cores "$PROGRAM" restore zeros.bps restored
  cmp zeros restored
done

# Both sides may be named pipes.
mkfifo from to
cat zeros.bps > from &
"$PROGRAM" restore from to &
cmp to zeros
wait $!

# These files aren't the size that they claim to be.
for odd in /proc/version /sys/devices/system/cpu/online; do
  if [ -r "$odd" ]; then
    cat "$odd" > copied
    "$PROGRAM" shrink "$odd" - | "$PROGRAM" restore - - | cmp - copied
  fi
done
