#!/usr/bin/env python3
# The built program, $PROGRAM, keeps a new output as private as its input, however each is given.
import itertools
import os
import struct
import subprocess
from pathlib import Path

from common import INPUTS, PROGRAM, Way, hidden_files, make_with_links, shell_line

# The input may also have lost its name, or be empty.
FILES = INPUTS + [
    Way("-", "exec < {}; rm {} {}.hard;"),
    Way("/dev/fd/3", "exec 3< {}; rm {} {}.hard;"),
    Way("{}", ": > {};"),
    Way("-", ": > {}; exec < {};"),
]
STREAMS = [
    Way("-", "cat {} |"),
    Way("/dev/stdin", "cat {} |"),
    Way("fifo", "cat {} > fifo &"),
    Way("/dev/null"),
]

# Each is an operand, and the file that it leads to.
OUTPUTS = [
    ("out", "out"),
    ("dangling", "out"),
    ("odd\udcff", "odd\udcff"),
    ("/dev/..$PWD/out", "out"),
]

os.umask(0o022)
os.symlink("out", "dangling")
os.mkfifo("fifo", 0o600)


def mode_after(source, target, mode, access_list=None):
    operand, output = target
    Path(output).unlink(missing_ok=True)
    make_with_links("in", b"readings")
    os.chmod("in", mode)
    if access_list:
        os.setxattr("in", "system.posix_acl_access", access_list)
    line = shell_line("shrink", source.to("in"), Way(f'"{operand}"'))
    subprocess.run(line, shell=True, check=True)
    return os.stat(output).st_mode & 0o7777


for source, target in itertools.product(FILES, OUTPUTS):
    for mode, expected in [(0o600, 0o600), (0o660, 0o640), (0o4755, 0o644)]:
        found = mode_after(source, target, mode)
        assert found == expected, f"{source} of {mode:o} to {target} gave {found:o}"

for source, target in itertools.product(STREAMS, OUTPUTS):
    assert mode_after(source, target, 0o600) == 0o644, (source, target)

# This list lets one other user read the file and shuts its group out, though its mode shows as 640.
entries = [(0x01, 6, -1), (0x02, 4, 1234), (0x04, 0, -1), (0x10, 4, -1), (0x20, 0, -1)]
one_reader = struct.pack("<I", 2) + b"".join(struct.pack("<HHi", *entry) for entry in entries)
try:
    os.setxattr("in", "system.posix_acl_access", one_reader)
except (AttributeError, OSError):
    print("This disk has no access lists, so they aren't tried.")
    has_access_lists = False
else:
    has_access_lists = True
    for source in FILES:
        assert mode_after(source, OUTPUTS[0], 0o640, one_reader) == 0o600, source


# Returns the exit code of a run to "out" that waits for its input until `change` has been made.
def code_after(change):
    command = [PROGRAM, "shrink", "-", "out"]
    with subprocess.Popen(command, stdin=subprocess.PIPE, stderr=subprocess.PIPE) as run:
        # This is more than a pipe holds, so the run has begun to read.
        run.stdin.write(bytes(4_000_000))
        change()
        _, message = run.communicate()
    assert message == b"" or message.startswith(b"planes: out: "), message
    assert not hidden_files("out")
    return run.returncode


# A change to the output's permissions during a run isn't undone.
out = Path("out")
out.write_text("old")
out.chmod(0o644)
assert code_after(lambda: out.chmod(0o600)) == 2
assert out.stat().st_mode & 0o777 == 0o600 and out.read_text() == "old"

# Nor is one to its access list, which its mode doesn't show.
if has_access_lists:
    out.chmod(0o640)
    assert code_after(lambda: os.setxattr(out, "system.posix_acl_access", one_reader)) == 2
    assert os.getxattr(out, "system.posix_acl_access") == one_reader and out.read_text() == "old"
    assert code_after(lambda: None) == 0
    assert os.getxattr(out, "system.posix_acl_access") == one_reader
    assert code_after(lambda: os.removexattr(out, "system.posix_acl_access")) == 2
