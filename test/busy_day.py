#!/usr/bin/env python3
"""Runs a large day through $PROGRAM, with real kills and races, and checks the lists it prints."""
import csv
import io
import os
import random
import subprocess
import time
from collections import Counter

SERIES, ACCOUNTS_PER_SERIES, LOTS, NOTICES_PER_LOT = 20_000, 10, 4, 25_000
LEDGER = [os.environ["PROGRAM"], "day"]
rng = random.Random(1)


def run(*args, rows=None, exit_code=0):
    text = "".join(",".join(map(str, row)) + "\n" for row in rows or [])
    started = time.monotonic()
    done = subprocess.run(LEDGER + list(args), input=text, capture_output=True, text=True)
    assert done.returncode == exit_code, (args, done.returncode, done.stderr)
    print(f"{time.monotonic() - started:6.2f} s  {' '.join(args)}")
    return done.stdout


def table(text):
    return list(csv.DictReader(io.StringIO(text)))


def start(*args):
    return subprocess.Popen(LEDGER + list(args), stdout=subprocess.DEVNULL, stderr=subprocess.DEVNULL)


shorts = {
    (f"S{series}", f"A{account}"): rng.randint(1, 200)
    for series in range(SERIES)
    for account in rng.sample(range(5_000), ACCOUNTS_PER_SERIES)
}
shorts["SCARCE", "A0"] = 5
run("open", "-", rows=[("series", "account", "contracts")] + [(*k, n) for k, n in shorts.items()])
remaining = Counter()
for (series, _), short in shorts.items():
    remaining[series] += short

# Twelve desks race for five contracts.
racers = {f"R{n}": start("record", f"R{n}", "SCARCE", "H", "1") for n in range(12)}
assert sorted(racer.wait() for racer in racers.values()) == [0] * 5 + [1] * 7
exercised = {name: ("SCARCE", 1) for name, racer in racers.items() if racer.returncode == 0}

drawn = []
for lot in range(1, LOTS + 1):
    notices = [
        (f"N{lot}-{n}", f"S{rng.randrange(SERIES)}", "H", rng.randint(1, 200))
        for n in range(NOTICES_PER_LOT)
    ]
    results = []
    for name, series, _, contracts in notices:
        fits = contracts <= remaining[series]
        results.append("recorded" if fits else "refused")
        if fits:
            remaining[series] -= contracts
            exercised[name] = (series, contracts)

    header = [("notice", "series", "holder", "contracts")]
    receipts = run("record-all", "-", rows=header + notices, exit_code=int("refused" in results))
    assert [row["result"] for row in table(receipts)] == results

    run("publish", f"seed {lot}")
    withdrawn, (series, contracts) = exercised.popitem()
    remaining[series] += contracts
    run("withdraw", withdrawn)

    victim = start("draw", str(lot))
    time.sleep(0.1 * lot)
    victim.kill()
    victim.wait()
    drawn += table(run("draw", str(lot)))

run("cutoff")
run("close")
assert run("verify").count("matches its seed") == LOTS
assert len(table(run("notices"))) == len(exercised) + LOTS
assert {row["series"]: int(row["remaining"]) for row in table(run("series"))} == {
    **remaining,
    "SCARCE": 0,
}

listed = table(run("assignments"))
assert listed == sorted(drawn, key=lambda row: (row["account"], row["series"]))
by_account, by_notice = Counter(), Counter()
for row in listed:
    by_account[row["series"], row["account"]] += int(row["contracts"])
    by_notice[row["notice"], row["series"]] += int(row["contracts"])

assert all(total <= shorts[position] for position, total in by_account.items())
assert by_notice == {(name, series): contracts for name, (series, contracts) in exercised.items()}
print(f"{len(exercised)} notices, {sum(by_notice.values())} contracts, {len(listed)} assignments")
