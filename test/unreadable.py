#!/usr/bin/env python3
# With the built program, $PROGRAM, an input that can't be read never costs the old output, and one
# that's only empty is an empty dump. `head` says which is which.
import itertools
import os
import subprocess
from pathlib import Path

from common import run

LINKS = {
    "to_stdin": "/dev/stdin",
    "to_0": "/dev/fd/0",
    "chain": "to_stdin",
    "descriptors": "/dev/fd",
    "through": "descriptors/0",
    "to_3": "/dev/fd/3",
    "to_null": "/dev/null",
    "chain_to_null": "to_null",
    "to_stdout": "/dev/stdout",
    "chain_to_stdout": "to_stdout",
    "dangling": "missing",
}
STDIN = ["-", "/dev/stdin", "/dev/fd/0", "/proc/self/fd/0", "to_stdin", "to_0"]
ROUNDABOUT = ["/dev/./stdin", "descriptors/0", "chain", "through"]
OTHERS = ["/dev/null", "to_null", "chain_to_null", "/dev/fd/3", "to_3", "empty"]
BROKEN = ["missing", "dangling", ".", "/dev/fd/99"]

# Each has the operands, and how the shell sets up the streams.
GROUPS = [
    (STDIN + ROUNDABOUT + OTHERS + BROKEN, ["{} <&-", "{} < /dev/null", ": | {}", "{} < empty"]),
    (STDIN + ROUNDABOUT, ["{} < .", "{} <&- >&- 2>&-", ": | {} >&- 2>&-"]),
    (STDIN + OTHERS, ["{} < /dev/null >&- 2>&-"]),
    (["/dev/stdout", "/dev/fd/1", "to_stdout", "chain_to_stdout"], ["{} < /dev/null >&-"]),
    (["/dev/stderr", "/dev/fd/2"], ["{} < /dev/null 2>&-"]),
]

for name, target in LINKS.items():
    os.symlink(target, name)
Path("empty").touch()
out = Path("out")
out.touch()
names = sorted(os.listdir())
no_dump = run("shrink", "-", "-")


def exit_code(streams, command):
    line = streams.format(f"{command} 3< /dev/null")
    return subprocess.run(line, shell=True, capture_output=True, timeout=60).returncode


wrong = []
for operands, setups in GROUPS:
    for operand, streams in itertools.product(operands, setups):
        is_readable = exit_code(streams, f"head -c 1 {operand}") == 0
        for command in ["shrink {} out", "restore {} out", "chart {}"]:
            if not is_readable:
                expected = (2, b"old")
            else:
                expected = (0, no_dump) if command.startswith("shrink") else (1, b"old")

            out.write_text("old")
            line = '"$PROGRAM" ' + command.format(operand)
            if (exit_code(streams, line), out.read_bytes()) != expected:
                wrong.append(streams.format(line))
            assert sorted(os.listdir()) == names, line

assert not wrong, f"{len(wrong)} went wrong, such as: {wrong[0]}"

# An older output is replaced from a pipe that's given by name.
for dump, output in [(b"17,17,17,18,18,18,19,19\n", "/dev/stdout"), (b"", "-")]:
    subprocess.run('"$PROGRAM" shrink /dev/stdin out', shell=True, input=dump, check=True)
    assert subprocess.check_output(f'"$PROGRAM" restore out {output}', shell=True) == dump
