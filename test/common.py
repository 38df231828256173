# What the scripts share. This file isn't run as a test itself.
import os
import subprocess

PROGRAM = os.environ["PROGRAM"]

BLOCK_SIZE = 48 * 1024
HEADER_SIZE = 9
SIGNATURE_SIZE = 4


# Returns what the program prints, and fails unless it succeeds.
def run(*arguments, data=b"", cores=None):
    env = {**os.environ, "STET_CORES": str(cores)} if cores else None
    return subprocess.check_output([PROGRAM, *arguments], input=data, env=env)


# Returns the tag and the body's size from each block's header.
def tags_and_sizes(shrunk):
    found, at = [], SIGNATURE_SIZE
    while at < len(shrunk):
        size = int.from_bytes(shrunk[at + 3 : at + 5], "little")
        found.append((shrunk[at], size))
        at += HEADER_SIZE + size
    return found
