#!/bin/sh
# Tries the built program, $PROGRAM, on real files and pipes. It runs in an empty folder.
set -eu

head -c 200000 /dev/urandom > noise
"$PROGRAM" shrink noise noise.bps
"$PROGRAM" restore noise.bps restored
cmp noise restored

# There's a signature of 4 bytes, and each of the five blocks has a header of 9.
test "$(wc -c < noise.bps)" -eq 200049

cat noise | "$PROGRAM" shrink - - | "$PROGRAM" restore - - | cmp - noise

# A file that was cut short is refused, and leaves no output behind.
code=0
head -c 100000 noise.bps | "$PROGRAM" restore - partial 2> message || code=$?
test "$code" -eq 1
grep -q 'cut short' message
test ! -e partial
