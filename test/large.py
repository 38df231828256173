#!/usr/bin/env python3
# Runs about 100 MB through the built program, $PROGRAM. The other tests run vector code a lane at a
# time, so this is what tries the real instructions, at every width and with every kind of plane.
import random

from common import BLOCK_SIZE, run, tags_and_sizes

WIDTHS = [1, 2, 3, 4, 6, 8, 12, 16, 24]
BLOCKS_PER_WIDTH = 230

rng = random.Random(1)


def masked_noise(size, mask):
    return rng.randbytes(size).translate(bytes(byte & mask for byte in range(256)))


def steps(size, mask, longest_run):
    plane = bytearray()
    while len(plane) < size:
        plane += bytes([rng.randrange(256) & mask]) * rng.randint(1, longest_run)
    return plane[:size]


def either(first, second):
    bits = int.from_bytes(first, "little") | int.from_bytes(second, "little")
    return bits.to_bytes(len(first), "little")


PLANES = [
    lambda size: either(masked_noise(size, 0x03), steps(size, 0x90, 300)),
    lambda size: steps(size, 0xFF, 40),
    lambda size: bytes([rng.randrange(256)]) * size,
    lambda size: masked_noise(size, 0xFF),
    lambda size: steps(size, 0xFF, 2000),
]


def numeric_block(width, size):
    block = bytearray(size)
    for position in range(width):
        count = len(range(position, size, width))
        block[position::width] = PLANES[position % len(PLANES)](count)
    return bytes(block)


blocks = [numeric_block(width, BLOCK_SIZE) for width in WIDTHS for _ in range(BLOCKS_PER_WIDTH)]
original = b"".join(blocks) + rng.randbytes(BLOCK_SIZE) + numeric_block(8, 8005)
shrunk = run("shrink", "-", "-", data=original)
assert run("restore", "-", "-", data=shrunk) == original
assert len(shrunk) < len(original) / 2
chosen_widths = [tag for tag, _ in tags_and_sizes(shrunk)]
assert chosen_widths == [w for w in WIDTHS for _ in range(BLOCKS_PER_WIDTH)] + [0, 8]

# Files are read and written out of order, and pipes in order.
with open("dump", "wb") as file:
    file.write(original)
run("shrink", "dump", "dump.bps")
run("restore", "dump.bps", "restored")
assert open("dump.bps", "rb").read() == shrunk and open("restored", "rb").read() == original

chart = run("chart", "-", data=shrunk).decode()
assert chart.startswith(f"{len(original):,} bytes are kept in {len(shrunk):,} ")
assert run("chart", "dump.bps").decode() == chart

# A short last block ends partway through a vector.
for width in WIDTHS:
    for _ in range(20):
        original = numeric_block(width, rng.randrange(BLOCK_SIZE))
        assert run("restore", "-", "-", data=run("shrink", "-", "-", data=original)) == original
