# What the scripts share. This file isn't run as a test itself.
import os
import subprocess
import time
from pathlib import Path

PROGRAM = os.environ["PROGRAM"]

BLOCK_SIZE = 48 * 1024
HEADER_SIZE = 9
SIGNATURE_SIZE = 4


# Returns what the program prints, and fails unless it succeeds.
def run(*arguments, data=b"", cores=None):
    env = {**os.environ, "STET_CORES": str(cores)} if cores else None
    return subprocess.check_output([PROGRAM, *arguments], input=data, env=env)


# Returns the tag and the body's size from each block's header.
def tags_and_sizes(shrunk):
    found, at = [], SIGNATURE_SIZE
    while at < len(shrunk):
        size = int.from_bytes(shrunk[at + 3 : at + 5], "little")
        found.append((shrunk[at], size))
        at += HEADER_SIZE + size
    return found


def hidden_files(output):
    output = Path(output)
    return list(output.parent.glob(f".{output.name}.*"))


# Waits until the running process has made the output's hidden file, or has written to it too.
def wait_for_hidden_file(process, output, with_bytes=False):
    while not any(not with_bytes or file.stat().st_size for file in hidden_files(output)):
        assert process.poll() is None, process.args
        time.sleep(0.001)
