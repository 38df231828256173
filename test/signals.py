#!/usr/bin/env python3
# Stops the built program, $PROGRAM, with real signals, whatever it's doing or waiting for.
import itertools
import os
import random
import subprocess
import time
from pathlib import Path
from signal import SIG_DFL, SIG_IGN, SIGHUP, SIGINT, SIGTERM, signal

import common
from common import PROGRAM, wait_for_hidden_file

SIGNALS = [SIGINT, SIGTERM, SIGHUP]

# The program would be killed after 5 s, so a run that takes this long hasn't stopped by itself.
PROMPT_SECONDS = 4

dump = random.Random(1).randbytes(10_000_000)
shrunk = common.run("shrink", "-", "-", data=dump)
inputs = {"shrink": dump, "restore": shrunk}
Path("dump").write_bytes(dump)
os.mkdir("outputs")
os.symlink("outputs/out", "link")
os.mkfifo("fifo")
out = Path("outputs/out")


def start(*arguments, ignoring=None, cores=3, **options):
    def set_signals():
        for number in SIGNALS:
            signal(number, SIG_IGN if number == ignoring else SIG_DFL)

    out.write_text("old")
    options = {"stdin": subprocess.PIPE, "stderr": subprocess.PIPE, **options}
    env = {**os.environ, "STET_CORES": str(cores)}
    return subprocess.Popen([PROGRAM, *arguments], preexec_fn=set_signals, env=env, **options)


def check_stopped(run, number):
    try:
        assert run.wait(PROMPT_SECONDS) == -number, (run.args, run.returncode)
    finally:
        run.kill()
    assert os.listdir("outputs") == ["out"], (run.args, os.listdir("outputs"))
    assert out.read_bytes() == b"old" and run.stderr.read() == b"", run.args


def stop(run, number):
    run.send_signal(number)
    check_stopped(run, number)


# The input stalls partway.
signals, core_counts = itertools.cycle(SIGNALS), itertools.cycle([1, 3, 3, 7, 1])
pipes = ["-", "/dev/stdin", "fifo"]
for command, source, output in itertools.product(inputs, pipes, [out, "link"]):
    run = start(command, source, output, cores=next(core_counts))
    with open("fifo", "wb") if source == "fifo" else run.stdin as pipe:
        pipe.write(inputs[command][:-1000])
        pipe.flush()
        stop(run, next(signals))

# The input has no writer yet, or never waits.
for source, cores in itertools.product(["fifo", "/dev/zero", "endless"], [1, 3]):
    with open("endless", "wb") as file:
        file.truncate(1 << 40)
    run = start("shrink", source, out, cores=cores)
    wait_for_hidden_file(run, out)
    time.sleep(0.05)
    stop(run, next(signals))
os.remove("endless")

# Nobody reads the output.
for output in ["-", "/dev/stdout", "fifo"]:
    run = start("shrink", "dump", output, stdout=subprocess.PIPE)
    time.sleep(0.2)
    stop(run, next(signals))

# Like Ctrl-C, this also stops the pipe's writer. What came so far mustn't pass for the whole dump.
for _ in range(30):
    writer = subprocess.Popen(["sleep", "60"], stdout=subprocess.PIPE, preexec_fn=os.setpgrp)
    run = start("shrink", "-", out, stdin=writer.stdout, process_group=writer.pid)
    wait_for_hidden_file(run, out)
    os.killpg(writer.pid, SIGTERM)
    check_stopped(run, SIGTERM)
    writer.wait()

# A signal that was ignored at the start is still ignored.
for number in SIGNALS:
    run = start("shrink", "-", out, ignoring=number)
    wait_for_hidden_file(run, out)
    run.send_signal(number)
    time.sleep(0.1)
    run.communicate(dump)
    assert run.returncode == 0 and out.read_bytes() == shrunk
