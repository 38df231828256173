#!/usr/bin/env python3
# The built program, $PROGRAM, never writes to the file that it's reading, however each is given.
import itertools
import os
import pty
import socket
import subprocess
from pathlib import Path

import common
from common import (
    INPUTS, PROGRAM, Way, hidden_files, make_with_links, shell_line, wait_for_hidden_file
)

PRINTED = [Way("-", "exec >> {};"), Way("-", "exec 1<> {};")]
OUTPUTS = PRINTED + [
    Way("{}"),
    Way("{}.hard"),
    Way("{}.soft"),
    Way("/dev/stdout", "exec >> {};"),
    Way("/dev/fd/4", "exec 4<> {};"),
]

# `chart` always prints, so it has no operand for that.
COMMANDS = [
    ("shrink", OUTPUTS),
    ("restore", OUTPUTS),
    ("chart", [Way("", way.setup) for way in PRINTED]),
]

# Each of these has the file "mine" on both sides.
OWN_LINES = [
    shell_line(command, source.to("mine"), target.to("mine"))
    for command, targets in COMMANDS
    for source, target in itertools.product(INPUTS, targets)
]

MESSAGE = b"planes: the output would overwrite the input\n"

shrunk = common.run("shrink", "-", "-", data=b"readings" * 100)


def run(line):
    make_with_links("mine", shrunk)
    make_with_links("other", b"")
    os.remove("other.hard")  # So one of the outputs is a new file.
    outcome = subprocess.run(line, shell=True, stderr=subprocess.PIPE)
    is_kept = all(Path(path).read_bytes() == shrunk for path in ["mine", "mine.hard"])
    return outcome.returncode, outcome.stderr, is_kept


wrong = [line for line in OWN_LINES if run(line) != (2, MESSAGE, True)]

# Another file is accepted in all the same ways.
for source, target in itertools.product(INPUTS, OUTPUTS):
    line = shell_line("shrink", source.to("mine"), target.to("other"))
    if run(line) != (0, b"", True):
        wrong.append(line)

assert not wrong, f"{len(wrong)} went wrong, such as: {wrong[0]}"


# The script has the pipe open as `held`, to fill it first and to see that the run left it alone.
def check_pipe_is_refused(line, held, **streams):
    os.write(held, shrunk)
    command = line.replace('"$PROGRAM"', 'exec "$PROGRAM"')
    outcome = subprocess.run(command, shell=True, stderr=subprocess.PIPE, timeout=10, **streams)
    assert (outcome.returncode, outcome.stderr) == (2, MESSAGE), line
    assert os.read(held, 1 << 16) == (shrunk[1:] if "dd " in line else shrunk), line


# A named pipe is refused in all the same ways.
for path in ["mine", "mine.hard"]:
    os.remove(path)
os.mkfifo("mine")
os.link("mine", "mine.hard")
held = os.open("mine", os.O_RDWR)
for line in OWN_LINES:
    check_pipe_is_refused(line, held)

# So is a pipe that has no name.
reader, writer = os.pipe()
held = os.open(f"/dev/fd/{reader}", os.O_RDWR)
os.symlink("/dev/stdin", "to_stdin")
ends = ["-", "/dev/stdin", "/dev/fd/0", "to_stdin", "/dev/stdout"]
for command, source, target in itertools.product(["shrink", "restore"], ends, ends):
    line = f'"$PROGRAM" {command} {source} {target}'
    check_pipe_is_refused(line, held, stdin=reader, stdout=writer)

# It's refused when standard output is something else too, and nothing is printed.
for line in ['"$PROGRAM" shrink - /dev/stdin', '"$PROGRAM" restore - /dev/fd/0']:
    piped = f"echo hi | timeout 10 {line} > printed"
    outcome = subprocess.run(piped, shell=True, stderr=subprocess.PIPE)
    assert (outcome.returncode, outcome.stderr) == (2, MESSAGE), line
    assert Path("printed").read_bytes() == b"", line

# A terminal may be both input and output, since what's written to it isn't what's read.
for output in ["-", "/dev/stdout"]:
    ours, theirs = pty.openpty()
    os.write(ours, b"typed\n\x04")
    command = [PROGRAM, "shrink", "-", output]
    subprocess.run(command, stdin=theirs, stdout=theirs, timeout=10, check=True)
    shown = b""
    while b"BPS" not in shown:
        shown += os.read(ours, 100)

# So may a socket.
ours, theirs = socket.socketpair()
ours.sendall(shrunk)
ours.shutdown(socket.SHUT_WR)
subprocess.run([PROGRAM, "restore", "-", "-"], stdin=theirs, stdout=theirs, check=True)
theirs.close()
assert ours.makefile("rb").read() == b"readings" * 100

# The hidden file that a killed run left isn't cleared away by a run that's reading it.
with subprocess.Popen([PROGRAM, "shrink", "-", "out"], stdin=subprocess.PIPE) as killed:
    wait_for_hidden_file(killed, "out")
    killed.kill()

[draft] = hidden_files("out")
make_with_links(draft, shrunk)
for way in INPUTS:
    # By another hard link, the name that was given stays whatever happens to the hidden one.
    given = Path(f"{draft}.hard") if way.operand == "{}.hard" else draft
    draft.write_bytes(shrunk)
    line = shell_line("shrink", way.to(draft), Way("out"))
    subprocess.run(line, shell=True, check=True)
    assert given.exists() and given.read_bytes() == shrunk, line
