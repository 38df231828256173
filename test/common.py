# What the scripts share. This file isn't run as a test itself.
import os
import subprocess
import time
from collections import namedtuple
from pathlib import Path

PROGRAM = os.environ["PROGRAM"]

BLOCK_SIZE = 48 * 1024
HEADER_SIZE = 9
SIGNATURE_SIZE = 4


# A way to give a file to the program: its operand, and what the shell does first. In both, {}
# stands for the file's name.
class Way(namedtuple("Way", ["operand", "setup"], defaults=[""])):
    def to(self, name):
        return Way(*(text.replace("{}", str(name)) for text in self))


# These need the links that `make_with_links` makes.
INPUTS = [
    Way("{}"),
    Way("{}.hard"),
    Way("{}.soft"),
    Way("-", "exec < {};"),
    Way("-", "exec <> {};"),
    Way("-", "exec < {}; dd bs=1 count=1 > /dev/null 2>&1;"),
    Way("/dev/stdin", "exec < {};"),
    Way("/dev/fd/3", "exec 3< {};"),
]


# Makes a new file, with a hard and a symbolic link to it.
def make_with_links(name, contents):
    for path in [name, f"{name}.hard", f"{name}.soft"]:
        Path(path).unlink(missing_ok=True)
    Path(name).write_bytes(contents)
    os.link(name, f"{name}.hard")
    os.symlink(name, f"{name}.soft")


# The line for a shell that runs the command with its files given in those ways.
def shell_line(command, *ways):
    setup = " ".join(way.setup for way in ways)
    operands = " ".join(way.operand for way in ways)
    return f'{setup} "$PROGRAM" {command} {operands}'


# Returns what the program prints, and fails unless it succeeds.
def run(*arguments, data=b"", cores=None):
    env = {**os.environ, "STET_CORES": str(cores)} if cores else None
    return subprocess.check_output([PROGRAM, *arguments], input=data, env=env)


# Returns the tag and the body's size from each block's header.
def tags_and_sizes(shrunk):
    found, at = [], SIGNATURE_SIZE
    while at < len(shrunk):
        size = int.from_bytes(shrunk[at + 3 : at + 5], "little")
        found.append((shrunk[at], size))
        at += HEADER_SIZE + size
    return found


def hidden_files(output):
    output = Path(output)
    return list(output.parent.glob(f".{output.name}.*"))


# Waits until the running process has made the output's hidden file, or has written to it too.
def wait_for_hidden_file(process, output, with_bytes=False):
    while not any(not with_bytes or file.stat().st_size for file in hidden_files(output)):
        assert process.poll() is None, process.args
        time.sleep(0.001)
