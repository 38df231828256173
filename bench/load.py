# Writes the load that the program is tuned on, a day's instrument dumps of about 1 GB:
#
#   python3 bench/load.py FOLDER
#
# There's a file for each kind of reading, and day.bin has them all, one after another.
import array
import math
import random
import sys

PIECE_SIZE = 12_000_000
REPEATS = 11

rng = random.Random(1)


def packed(code, value_at):
    count = PIECE_SIZE // array.array(code).itemsize
    return array.array(code, map(value_at, range(count))).tobytes()


def drifting(start, step):
    while True:
        start += rng.gauss(0, step)
        yield start


def converter():
    return packed("H", lambda i: int(30_000 + 900 * math.sin(i / 40_000)) + rng.randrange(8))


def waveform():
    return packed("i", lambda i: int(400_000 * math.sin(i / 300) + rng.gauss(0, 20)))


def floats(code):
    values = drifting(21.5, 0.0002)
    return packed(code, lambda _: next(values))


def triples():
    axes = [drifting(start, 0.0005) for start in (0.3, -4.1, 9.81)]
    return packed("f", lambda i: next(axes[i % 3]))


def timestamps():
    return packed("Q", lambda i: 1_799_000_000 * 10**9 + i * 1_000_000 + rng.randrange(2000))


def counts():
    return packed("H", lambda _: 1 + int(rng.expovariate(0.3)) if rng.random() < 0.03 else 0)


KINDS = {
    "converter": converter,
    "waveform": waveform,
    "floats32": lambda: floats("f"),
    "floats64": lambda: floats("d"),
    "triples": triples,
    "timestamps": timestamps,
    "counts": counts,
    "noise": lambda: rng.randbytes(PIECE_SIZE * 3 // 4),
}

with open(f"{sys.argv[1]}/day.bin", "wb") as day:
    for name, make in KINDS.items():
        dump = make() * REPEATS + rng.randbytes(3)
        day.write(dump)
        with open(f"{sys.argv[1]}/{name}.bin", "wb") as file:
            file.write(dump)
