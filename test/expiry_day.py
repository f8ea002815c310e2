#!/usr/bin/env python3
"""Runs a large expiry day through $PROGRAM, with real kills, and works out its notices apart."""
import csv
import io
import itertools
import random
import sys
from collections import Counter
from decimal import Decimal

from ledger import run, run_and_kill

SERIES = int(sys.argv[1]) if len(sys.argv) > 1 else 20_000  # Pass more to time a larger day.
HOLDERS_PER_SERIES = 10
rng = random.Random(1)


def rows_of(*args):
    return list(csv.reader(io.StringIO(run(*args))))[1:]


def save(name, header, rows):
    with open(name, "w", encoding="utf-8", newline="") as file:
        csv.writer(file).writerows([header.split(",")] + rows)
    return name


names = [f"S{series}" for series in range(SERIES)]
longs = {
    (series, f"{rng.choice('HhéＡ😀')}{holder}"): rng.randint(0, 40)
    for series in names
    for holder in rng.sample(range(5_000), HOLDERS_PER_SERIES)
}

# Each series is short just what it's long, so expiry may take its last contract.
shorts = [(series, f"A{at}", long) for at, ((series, _), long) in enumerate(longs.items())]
run("open", save("positions.csv", "series,account,contracts", shorts))
run("longs", save("longs.csv", "series,holder,contracts", [(*k, n) for k, n in longs.items()]))

early = rng.sample([position for position, long in longs.items() if long], len(longs) // 2)
exercised = Counter({position: rng.randint(1, longs[position]) for position in early})
notices = [(f"auto-{3 * at + 1}", *position, exercised[position]) for at, position in enumerate(early)]
run("record-all", save("notices.csv", "notice,series,holder,contracts", notices))

# An amendment that's killed leaves the old size or the new one, and the other notices as they were.
listed = rows_of("notices")
amendable = [at for at, position in enumerate(early) if longs[position] > 1]
for at, delay in zip(amendable, [0.1, 0.15, 0.2]):
    position, old_row = early[at], listed[at]
    exercised[position] = 1 if exercised[position] > 1 else longs[position]
    new_row = [old_row[0], *position, str(exercised[position]), "waiting"]
    run_and_kill(delay, "amend", new_row[0], new_row[3])
    amended = listed[:at] + [new_row] + listed[at + 1 :]
    assert rows_of("notices") in (listed, amended)
    run("amend", new_row[0], new_row[3])
    listed = amended

assert rows_of("notices") == listed

declined = Counter({position: rng.randint(1, longs[position]) for position in early[:3]})
for position, contracts in declined.items():
    run("decline", *position, str(contracts))

run("cutoff")
run("cancel", notices[-1][0])
exercised[early[-1]] = 0

prices, in_the_money = [], set()
for series in names[SERIES // 10 :]:
    kind, strike = rng.choice(["call", "put"]), Decimal(rng.randrange(10**4, 10**12)) / 10**4
    price = strike + Decimal(rng.choice([-5000, -100, -99, 0, 99, 100, 5000])) / 10**4
    prices.append((series, kind, strike, price))
    if (price - strike if kind == "call" else strike - price) >= Decimal("0.01"):
        in_the_money.add(series)

used = {notice[0] for notice in notices}
free_ids = (name for n in itertools.count(1) if (name := f"auto-{n}") not in used)
in_order = sorted(longs, key=lambda position: [name.encode() for name in position])
automatic = []
for position in in_order:
    due = longs[position] - exercised[position] - declined[position]
    if position[0] in in_the_money and due > 0:
        automatic.append([next(free_ids), *position, str(due), "waiting"])
        exercised[position] += due

save("prices.csv", "series,type,strike,price", prices)
for delay in [0.1, 0.2, 0.3]:
    run_and_kill(delay, "expire", "prices.csv")
    assert rows_of("notices")[len(notices) :] in ([], automatic)

assert rows_of("expire", "prices.csv") == automatic
assert rows_of("holders") == [
    [*position, str(longs[position]), str(exercised[position]), str(declined[position])]
    for position in in_order
]

run("publish", "the seed")
assert sum(int(row[-1]) for row in rows_of("draw", "1")) == sum(exercised.values())
run("close")
run("verify")
assert rows_of("expire", "prices.csv") == [[*row[:-1], "assigned in lot 1"] for row in automatic]
print(f"{len(longs)} long positions, {len(automatic)} automatic notices")
