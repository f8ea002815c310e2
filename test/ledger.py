"""Runs, starts and kills $PROGRAM on the folder "day", for the scripts beside this file."""
import atexit
import os
import subprocess
import time

LEDGER = [os.environ["PROGRAM"], "day"]


def run(*args, text="", exit_code=0, timeout=None):
    """Runs a command with `text` as its input, checks its exit code, and returns its output."""
    began = time.monotonic()
    done = subprocess.run(
        [*LEDGER, *args], input=text, capture_output=True, encoding="utf-8", timeout=timeout
    )
    assert done.returncode == exit_code, (args, done.returncode, done.stderr)
    print(f"{time.monotonic() - began:6.2f} s  {' '.join(args)}")
    return done.stdout


def start(*args, stdin=subprocess.DEVNULL):
    """Starts a command, which is killed if it's still running when the script ends."""
    process = subprocess.Popen([*LEDGER, *args], stdin=stdin, stdout=subprocess.DEVNULL)
    atexit.register(kill, process)
    return process


def kill(process):
    process.kill()
    process.wait()


def run_and_kill(delay, *args):
    victim = start(*args)
    time.sleep(delay)
    kill(victim)
