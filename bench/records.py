# Writes the dumps that `--fields` is timed on, which have about 1 GB each:
#
#   python3 bench/records.py FOLDER
#
# Each is named for its list of fields.
import math
import random
import struct
import sys

PIECE_SIZE = 12_000_000
REPEATS = 84

rng = random.Random(1)


def records(layout, values_at):
    record = struct.Struct("<" + layout)
    return b"".join(record.pack(*values_at(i)) for i in range(PIECE_SIZE // record.size))


def axis(i, period):
    return int(2000 * math.sin(i / period) + rng.gauss(0, 1))


def counter(i):
    return i % 256 ^ rng.getrandbits(1)


KINDS = {
    "2": lambda: records("h", lambda _: [int(rng.gauss(0, 6))]),
    "4,3x2": lambda: records("I3h", lambda i: [10 * i, axis(i, 900), axis(i, 700), axis(i, 500)]),
    "8": lambda: records("Q", lambda i: [1_799_000_000 * 10**9 + i * 1_000_000]),
    "255x1": lambda: records("255B", lambda i: [counter(i + k) for k in range(255)]),
}

for fields, make in KINDS.items():
    with open(f"{sys.argv[1]}/{fields}.bin", "wb") as file:
        file.write(make() * REPEATS)
