#!/usr/bin/env python3
"""Lines up many runs of $PROGRAM behind a held lock, kills some, and checks the others' order."""
import fcntl
import os
import random
import subprocess
import sys
import time
from pathlib import Path

from ledger import run, start

WAITERS = int(sys.argv[1]) if len(sys.argv) > 1 else 200  # Pass more to time a longer queue.
rng = random.Random(1)


def has_a_lock(process):
    try:
        return any("lock:" in file.read_text() for file in Path(f"/proc/{process.pid}/fdinfo").iterdir())
    except FileNotFoundError:  # It closed a file just then.
        return False


# A fixed sleep would be too short on a busy machine.
def join(*args):
    process, deadline = start(*args), time.monotonic() + 60
    while not has_a_lock(process):
        assert process.poll() is None and time.monotonic() < deadline, args
        time.sleep(0.001)
    return process


run("open", "-", text=f"series,account,contracts\nS,A,{WAITERS}\n", timeout=60)
files = sorted(os.listdir("day"))

# This is the lock that a long draw holds, in this release or an earlier one.
folder = os.open("day", os.O_RDONLY)
fcntl.flock(folder, fcntl.LOCK_EX)
stalled = start("record-all", "-", stdin=subprocess.PIPE)
readers = [start("status"), start("verify")]
waiting = {}
for n in range(WAITERS):
    waiting[f"N{n}"] = join("record", f"N{n}", "S", "H", "1")
    if n % 4 == 0:
        waiting.pop(rng.choice(list(waiting))).kill()

cutoff, late = join("cutoff"), join("record", "late", "S", "H", "1")
os.close(folder)
released = time.monotonic()
assert late.wait(timeout=300) == 1
print(f"{time.monotonic() - released:.2f} s to serve {len(waiting)} notices")
assert all(process.wait(timeout=60) == 0 for process in [*waiting.values(), cutoff, *readers])
assert stalled.poll() is None

listed = run("notices", timeout=60).splitlines()[1:]
assert [row.split(",")[0] for row in listed] == list(waiting)
assert sorted(os.listdir("day")) == files
