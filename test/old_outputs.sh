#!/bin/sh
# The built program, $PROGRAM, keeps an old output's mode, and writes through a link to it.
set -eu

head -c 200000 /dev/urandom > noise
"$PROGRAM" shrink noise noise.bps
head -c 40000000 /dev/zero > zeros
"$PROGRAM" shrink zeros zeros.bps
echo old > restored

# A file that's replaced keeps its mode, and a link to it stays a link.
chmod 604 restored
ln -s restored link
"$PROGRAM" restore zeros.bps restored
"$PROGRAM" restore noise.bps link
test -L link
cmp noise restored
ls -l restored | grep -q '^-rw----r--'

# A link to standard output is written in place, even if that's a plain file.
ln -s /dev/stdout printed
printf start > appended
"$PROGRAM" restore noise.bps printed >> appended
printf start | cat - noise | cmp - appended
