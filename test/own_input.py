#!/usr/bin/env python3
# The built program, $PROGRAM, never writes to the file that it's reading, however each is given.
import itertools
import os
import pty
import socket
import subprocess
from pathlib import Path

import common
from common import PROGRAM, hidden_files, wait_for_hidden_file

# Each is an operand, and what the shell does first. The input has a hard and a symbolic link.
INPUTS = [
    ("{}", ""),
    ("{}.hard", ""),
    ("{}.soft", ""),
    ("-", "exec < {};"),
    ("-", "exec <> {};"),
    ("-", "exec < {}; dd bs=1 count=1 > /dev/null 2>&1;"),
    ("/dev/stdin", "exec < {};"),
    ("/dev/fd/3", "exec 3< {};"),
]
PRINTED = [("-", "exec >> {};"), ("-", "exec 1<> {};")]
OUTPUTS = PRINTED + [
    ("{}", ""),
    ("{}.hard", ""),
    ("{}.soft", ""),
    ("/dev/stdout", "exec >> {};"),
    ("/dev/fd/4", "exec 4<> {};"),
]

shrunk = common.run("shrink", "-", "-", data=b"readings" * 100)


def make(name, contents):
    for path in [name, f"{name}.hard", f"{name}.soft"]:
        Path(path).unlink(missing_ok=True)
    Path(name).write_bytes(contents)
    os.symlink(name, f"{name}.soft")


def shell_line(command, source, target, target_file):
    operands = source[0].format("mine")
    if command != "chart":
        operands += " " + target[0].format(target_file)
    setup = source[1].format("mine") + target[1].format(target_file)
    return f'{setup} "$PROGRAM" {command} {operands}'


def run(line):
    make("mine", shrunk)
    os.link("mine", "mine.hard")
    make("other", b"")
    outcome = subprocess.run(line, shell=True, stderr=subprocess.PIPE, text=True)
    is_kept = all(Path(path).read_bytes() == shrunk for path in ["mine", "mine.hard"])
    return outcome.returncode, outcome.stderr, is_kept


wrong = []
for command, targets in [("shrink", OUTPUTS), ("restore", OUTPUTS), ("chart", PRINTED)]:
    for source, target in itertools.product(INPUTS, targets):
        line = shell_line(command, source, target, "mine")
        if run(line) != (2, "planes: the output would overwrite the input\n", True):
            wrong.append(line)

# Another file is accepted in all the same ways.
for source, target in itertools.product(INPUTS, OUTPUTS):
    line = shell_line("shrink", source, target, "other")
    if run(line) != (0, "", True):
        wrong.append(line)

assert not wrong, f"{len(wrong)} went wrong, such as: {wrong[0]}"


# The script has the pipe open as `held`, to fill it first and to see that the run left it alone.
def check_pipe_is_refused(line, held, **streams):
    os.write(held, shrunk)
    command = line.replace('"$PROGRAM"', 'exec "$PROGRAM"')
    outcome = subprocess.run(command, shell=True, stderr=subprocess.PIPE, timeout=10, **streams)
    assert outcome.returncode == 2, line
    assert outcome.stderr == b"planes: the output would overwrite the input\n", line
    assert os.read(held, 1 << 16) == (shrunk[1:] if "dd " in line else shrunk), line


# A named pipe is refused in all the same ways.
for path in ["mine", "mine.hard"]:
    os.remove(path)
os.mkfifo("mine")
os.link("mine", "mine.hard")
held = os.open("mine", os.O_RDWR)
for command, targets in [("shrink", OUTPUTS), ("restore", OUTPUTS), ("chart", PRINTED)]:
    for source, target in itertools.product(INPUTS, targets):
        check_pipe_is_refused(shell_line(command, source, target, "mine"), held)

# So is a pipe that has no name.
reader, writer = os.pipe()
held = os.open(f"/dev/fd/{reader}", os.O_RDWR)
os.symlink("/dev/stdin", "to_stdin")
ends = ["-", "/dev/stdin", "/dev/fd/0", "to_stdin", "/dev/stdout"]
for command, source, target in itertools.product(["shrink", "restore"], ends, ends):
    line = f'"$PROGRAM" {command} {source} {target}'
    check_pipe_is_refused(line, held, stdin=reader, stdout=writer)

# A terminal may be both input and output, since what's written to it isn't what's read.
for output in ["-", "/dev/stdout"]:
    ours, theirs = pty.openpty()
    os.write(ours, b"typed\n\x04")
    command = [PROGRAM, "shrink", "-", output]
    subprocess.run(command, stdin=theirs, stdout=theirs, timeout=10, check=True)
    shown = b""
    while b"BPS" not in shown:
        shown += os.read(ours, 100)

# So may a socket.
ours, theirs = socket.socketpair()
ours.sendall(shrunk)
ours.shutdown(socket.SHUT_WR)
subprocess.run([PROGRAM, "restore", "-", "-"], stdin=theirs, stdout=theirs, check=True)
theirs.close()
assert ours.makefile("rb").read() == b"readings" * 100

# The hidden file that a killed run left isn't cleared away by a run that's reading it.
with subprocess.Popen([PROGRAM, "shrink", "-", "out"], stdin=subprocess.PIPE) as killed:
    wait_for_hidden_file(killed, "out")
    killed.kill()

[draft] = hidden_files("out")
make(draft, shrunk)
os.link(draft, f"{draft}.hard")
for operand, setup in INPUTS:
    # By another hard link, the name that was given stays whatever happens to the hidden one.
    given = Path(f"{draft}.hard") if operand == "{}.hard" else draft
    draft.write_bytes(shrunk)
    line = f'{setup.format(draft)} "$PROGRAM" shrink {operand.format(draft)} out'
    subprocess.run(line, shell=True, check=True)
    assert given.exists() and given.read_bytes() == shrunk, line
