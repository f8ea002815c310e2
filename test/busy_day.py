#!/usr/bin/env python3
"""Runs a large day through $PROGRAM, with real kills and races, and checks the lists it prints."""
import csv
import io
import random
from collections import Counter

from ledger import run, run_and_kill, start

SERIES, ACCOUNTS_PER_SERIES, LOTS, NOTICES_PER_LOT = 20_000, 10, 4, 25_000
rng = random.Random(1)


def to_csv(rows):
    return "".join(",".join(map(str, row)) + "\n" for row in rows)


def table(text):
    return list(csv.DictReader(io.StringIO(text)))


shorts = {
    (f"S{series}", f"A{account}"): rng.randint(1, 200)
    for series in range(SERIES)
    for account in rng.sample(range(5_000), ACCOUNTS_PER_SERIES)
}
shorts["SCARCE", "A0"] = 5
positions = [("series", "account", "contracts")] + [(*k, n) for k, n in shorts.items()]
run("open", "-", text=to_csv(positions))
remaining = Counter()
for (series, _), short in shorts.items():
    remaining[series] += short

# Twelve desks race for five contracts.
racers = {f"R{n}": start("record", f"R{n}", "SCARCE", "H", "1") for n in range(12)}
assert sorted(racer.wait() for racer in racers.values()) == [0] * 5 + [1] * 7
exercised = {name: ("SCARCE", 1) for name, racer in racers.items() if racer.returncode == 0}

drawn = []
for lot in range(1, LOTS + 1):
    notices = [
        (f"N{lot}-{n}", f"S{rng.randrange(SERIES)}", "H", rng.randint(1, 200))
        for n in range(NOTICES_PER_LOT)
    ]
    results = []
    for name, series, _, contracts in notices:
        fits = contracts <= remaining[series]
        results.append("recorded" if fits else "refused")
        if fits:
            remaining[series] -= contracts
            exercised[name] = (series, contracts)

    text = to_csv([("notice", "series", "holder", "contracts")] + notices)
    receipts = run("record-all", "-", text=text, exit_code=int("refused" in results))
    assert [row["result"] for row in table(receipts)] == results

    run("publish", f"seed {lot}")
    withdrawn, (series, contracts) = exercised.popitem()
    remaining[series] += contracts
    run("withdraw", withdrawn)

    run_and_kill(0.1 * lot, "draw", str(lot))
    drawn += table(run("draw", str(lot)))

run("cutoff")
run("close")
assert run("verify").count("matches its seed") == LOTS
assert len(table(run("notices"))) == len(exercised) + LOTS
assert {row["series"]: int(row["remaining"]) for row in table(run("series"))} == {
    **remaining,
    "SCARCE": 0,
}

listed = table(run("assignments"))
assert listed == sorted(drawn, key=lambda row: (row["account"], row["series"]))
by_account, by_notice = Counter(), Counter()
for row in listed:
    by_account[row["series"], row["account"]] += int(row["contracts"])
    by_notice[row["notice"], row["series"]] += int(row["contracts"])

assert all(total <= shorts[position] for position, total in by_account.items())
assert by_notice == {(name, series): contracts for name, (series, contracts) in exercised.items()}
print(f"{len(exercised)} notices, {sum(by_notice.values())} contracts, {len(listed)} assignments")
