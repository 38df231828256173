#!/usr/bin/env python3
# Tries --remove with the built program, $PROGRAM, on real links, devices and writers.
import os
import random
import subprocess
from pathlib import Path
from signal import SIGCONT, SIGSTOP

from common import PROGRAM, wait_for_hidden_file

dump = random.Random(1).randbytes(1_000_000) + bytes(9_000_000)
out = Path("out")
os.umask(0o022)


def run(arguments):
    line = f'"$PROGRAM" {arguments}'
    outcome = subprocess.run(line, shell=True, capture_output=True, timeout=60)
    assert outcome.stdout == b"", line
    return outcome.returncode, outcome.stderr.decode()


# Only the name that's given goes, however it's spelled.
os.mkdir("folder")
os.symlink("folder", "through")
for name in ["in", "folder/../in", "through/in", os.path.abspath("in"), "odd\udcff", "-in"]:
    Path(name).write_bytes(dump)
    os.chmod(name, 0o440)
    os.link(name, "hard")
    assert run(f"shrink --fields 4 -- '{name}' usual") == (0, ""), name
    assert run(f"shrink --remove --fields 4 -- '{name}' out") == (0, ""), name
    assert out.read_bytes() == Path("usual").read_bytes()
    assert out.stat().st_mode == os.stat("usual").st_mode
    assert run("restore --remove out back") == (0, "")
    assert Path("back").read_bytes() == Path("hard").read_bytes() == dump
    for path in ["usual", "back", "hard"]:
        os.remove(path)
    assert sorted(os.listdir()) == ["folder", "through"] and not os.listdir("folder"), name

# Both operands have to be plain files, and nothing waits for a pipe.
Path("in").write_bytes(dump)
out.write_text("old")
os.symlink("in", "soft")
os.symlink("/dev/null", "void")
os.symlink("/dev/stdout", "printed")
os.mkfifo("fifo")
names = sorted(os.listdir())
inputs = ["soft", "fifo", "/dev/zero", "- < in", "/dev/stdin < in", "/dev/fd/3 3< in"]
outputs = ["-", "fifo", "/dev/null", "void", "/dev/stdout", "printed >> out", "/dev/fd/3 3>> out"]
for operands in [f"{name} out" for name in inputs] + [f"in {name}" for name in outputs]:
    code, message = run(f"shrink --remove {operands}")
    assert code == 2 and message.startswith("planes: --remove needs"), (operands, message)
    assert sorted(os.listdir()) == names, operands
    assert Path("in").read_bytes() == dump and out.read_text() == "old", operands

# A change that's made partway through isn't lost, and nor does one hide another.
changes = [
    "printf more >> in",
    "touch -r in ../stamp; printf NEW 1<> in; touch -r ../stamp in; rm ../hard",
    "chmod 600 in; ln in ../other",
    "mv ../hard ../other",
    "ln in ../other; rm ../other",
]
os.chdir("folder")
out.write_text("old")
command = [PROGRAM, "shrink", "--remove", "in", "out"]
for change in changes:
    subprocess.run("rm -f in ../hard ../other; truncate -s 4G in; ln in ../hard", shell=True)
    with subprocess.Popen(command, stderr=subprocess.PIPE, env={"STET_CORES": "2"}) as busy:
        wait_for_hidden_file(busy, out, with_bytes=True)
        busy.send_signal(SIGSTOP)
        subprocess.run(change, shell=True)
        changed = os.stat("in")
        busy.send_signal(SIGCONT)
        assert busy.wait() == 2 and b"--remove" in busy.stderr.read(), change

    now = os.stat("in")
    assert (now.st_size, now.st_ctime_ns) == (changed.st_size, changed.st_ctime_ns), change
    assert sorted(os.listdir()) == ["in", "out"] and out.read_text() == "old", change
