#!/usr/bin/env python3
# Runs records of every size through the built program, $PROGRAM, with its real vector instructions.
# Each block's size is checked against the rules, which are worked out again here.
import functools
import random

import common
from common import BLOCK_SIZE, tags_and_sizes

RECORDS_TAG = 255

rng = random.Random(1)
run = functools.partial(common.run, cores=3)

MOTIONS = [
    lambda value: value,
    lambda value: value + 1000,
    lambda value: value - 3,
    lambda value: value + rng.randrange(-4, 5),
    lambda value: value ^ (rng.random() < 0.02),
    lambda value: rng.randrange(-8, 8),
    lambda value: rng.getrandbits(64),
]


def dump(fields, size):
    motions = [rng.choice(MOTIONS) for _ in fields]
    values = [-rng.randrange(300) for _ in fields]
    out = bytearray()
    while len(out) < size:
        for i, field in enumerate(fields):
            values[i] = motions[i](values[i]) % 256**field
            out += values[i].to_bytes(field, "little")
    return bytes(out[:size])


HAS_BIT = [bytes((byte >> bit) & 1 for byte in range(256)) for bit in range(8)]


def plane_size(count, changes, bits_each):
    listed = 4 + changes + (changes + count // 256 + 7) // 8 + (changes if bits_each == 8 else 0)
    return min(1 + (count * bits_each + 7) // 8, listed if changes else 2)


def position_size(plane):
    count = len(plane)
    flips = int.from_bytes(plane[1:], "little") ^ int.from_bytes(plane[:-1], "little")
    flips = flips.to_bytes(count, "little")
    split = 1 + sum(plane_size(count, flips.translate(table).count(1), 1) for table in HAS_BIT)
    return min(plane_size(count, count - flips.count(0), 8), split)


def planes_size(numbers, field):
    elements = b"".join(number.to_bytes(field, "little") for number in numbers)
    return sum(position_size(elements[position::field]) for position in range(field))


def folded_step(before, after, field):
    half = 256**field // 2
    step = (after - before + half) % (2 * half) - half
    return 2 * step if step >= 0 else -2 * step - 1


def records_size(block, start, fields):
    record = sum(fields)
    starts = range(-start % record, len(block) - record + 1, record)
    if len(starts) < 2:
        return None

    size, at = 2 + len(fields) + len(block) - (len(starts) - 1) * record, 0
    for field in fields:
        values = [int.from_bytes(block[i + at : i + at + field], "little") for i in starts]
        steps = [folded_step(before, after, field) for before, after in zip(values, values[1:])]
        size += min(planes_size(values[1:], field), planes_size(steps, field))
        at += field
    return size


def shrink_and_check(original, fields):
    shrunk = run("shrink", "--fields", ",".join(map(str, fields)), "-", "-", data=original)
    assert shrunk[:4] == b"BPS\3" and run("restore", "-", "-", data=shrunk) == original, fields

    expected = tags_and_sizes(run("shrink", "-", "-", data=original))
    for i, (_, size) in enumerate(expected):
        start = i * BLOCK_SIZE
        tried = records_size(original[start : start + BLOCK_SIZE], start, fields)
        if tried is not None and tried < size:
            expected[i] = (RECORDS_TAG, tried)
    assert tags_and_sizes(shrunk) == expected, fields
    return [tag for tag, _ in expected]


def some_fields(record):
    fields = []
    while sum(fields) < record:
        fields.append(rng.randint(1, min(8, record - sum(fields))))
    return fields


for record in range(1, 256):
    fields = some_fields(record)
    shrink_and_check(dump(fields, rng.randrange(60 * record, 80 * record)), fields)

# The second block may begin inside a record, and its end may leave it with fewer than two.
tags = []
for record in [*range(1, 27), 31, 32, 33, 64, 127, 254, 255]:
    fields = some_fields(record)
    extra = rng.randrange(rng.choice([3 * record, BLOCK_SIZE]))
    tags += shrink_and_check(dump(fields, BLOCK_SIZE + extra), fields)
assert tags.count(RECORDS_TAG) > 33

original = dump([4, 2, 2, 2], 5 * BLOCK_SIZE + 77)
for wrong in [[1], [5], [2, 8], [3, 7, 1], [1] * 255]:
    shrink_and_check(original, wrong)

# About 100 MB gives the same bytes from a file or a pipe, on any number of cores.
original = dump([8, 2, 2, 1], 13 * 100_000) * 80 + b"end"
with open("dump", "wb") as file:
    file.write(original)
shrunk = run("shrink", "--fields", "8,2x2,1", "-", "-", data=original)
assert all(tag == RECORDS_TAG for tag, _ in tags_and_sizes(shrunk))
chart = run("chart", "-", data=shrunk).decode()
assert chart.startswith(f"{len(original):,} bytes are kept in {len(shrunk):,} ")
for cores in [1, 2, 7]:
    run("shrink", "--fields", "8,2x2,1", "dump", "dump.bps", cores=cores)
    run("restore", "dump.bps", "restored", cores=cores)
    assert open("dump.bps", "rb").read() == shrunk and open("restored", "rb").read() == original
    assert run("chart", "dump.bps", cores=cores).decode() == chart
