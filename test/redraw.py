#!/usr/bin/env python3
"""Works out each lot from README.md's account alone, and compares it with what $PROGRAM draws.

`verify` can't do this job, since it calls the code that made the draw.
"""
import hashlib
import os
import random
import subprocess
from collections import Counter

WORD = 2**64


def rotate_left(word, bits):
    return (word << bits | word >> (64 - bits)) % WORD


def splitmix64(state):
    while True:
        state = (state + 0x9E3779B97F4A7C15) % WORD
        mixed = (state ^ state >> 30) * 0xBF58476D1CE4E5B9 % WORD
        mixed = (mixed ^ mixed >> 27) * 0x94D049BB133111EB % WORD
        yield mixed ^ mixed >> 31


def xoshiro256_star_star(a, b, c, d):
    while True:
        yield rotate_left(b * 5 % WORD, 7) * 9 % WORD
        a, b, c, d = a ^ b ^ d, a ^ b ^ c, a ^ c ^ (b << 17) % WORD, rotate_left(b ^ d, 45)


def generator(seed, lot, notice):
    digest = hashlib.sha256(f"{seed}\n{lot}\n{notice}".encode()).digest()
    words = splitmix64(int.from_bytes(digest[:8], "little"))
    return xoshiro256_star_star(*(next(words) for _ in range(4)))


def take_ticket(unassigned, outputs):
    """Removes a ticket from one series' `unassigned` contracts, and returns its account."""
    tickets = sum(unassigned.values())
    ticket = next(x * tickets // WORD for x in outputs if x * tickets % WORD >= WORD % tickets)
    for account in sorted(unassigned, key=str.encode):
        if ticket < unassigned[account]:
            unassigned[account] -= 1
            return account
        ticket -= unassigned[account]


def draw(unassigned, seed, lot, notices):
    """Returns the lines of the lot's list."""
    shares = Counter()
    for notice, (series, contracts) in notices.items():
        outputs = generator(seed, lot, notice)
        for _ in range(contracts):
            shares[take_ticket(unassigned[series], outputs), series, notice] += 1

    rows = sorted(shares, key=lambda row: (row[0].encode(), row[1].encode()))
    return [",".join([*row, str(lot), str(shares[row])]) for row in rows]


def check_day(number):
    def run(*args, text=""):
        command = [os.environ["PROGRAM"], f"day{number}", *map(str, args)]
        done = subprocess.run(command, input=text, capture_output=True, encoding="utf-8")
        assert done.returncode == 0, (command, done.stderr)
        return done.stdout.splitlines()

    # These names sort differently by bytes, by case and by number. SMALL runs out, and HUGE has so
    # many tickets that a third of the generator's outputs are skipped.
    rng = random.Random(number)
    accounts = ["a", "B", "b", "A10", "A9", "Zoë", "Zof", "Émile"]
    unassigned = {
        "SMALL": {account: rng.randint(0, 3) for account in rng.sample(accounts, 8)},
        "WIDE": {f"A{account}": rng.randint(0, 40) for account in rng.sample(range(999), 300)},
        "HUGE": {account: WORD // 9 + 1000 for account in rng.sample(accounts, 3)},
    }
    rows = [f"{series},{a},{n}\n" for series in unassigned for a, n in unassigned[series].items()]
    run("open", "-", text="series,account,contracts\n" + "".join(rows))

    remaining = {series: sum(shorts.values()) for series, shorts in unassigned.items()}
    ids = iter(rng.sample(range(100), 100))  # The order of arrival isn't the order of the ids.

    def record(count):
        notices = {}
        for _ in range(count):
            series = rng.choice([series for series in remaining if remaining[series] > 0])
            notice, contracts = f"N{next(ids)}", rng.randint(1, min(remaining[series], 30))
            run("record", notice, series, "H", contracts)
            remaining[series] -= contracts
            notices[notice] = (series, contracts)
        return notices

    waiting, lists = record(6), []
    for lot, seed in enumerate(["first", "sécond seed", "First", f"day {number}"], start=1):
        run("publish", seed)
        in_lot, waiting = waiting, record(6)
        withdrawn = rng.choice(list(in_lot))
        run("withdraw", withdrawn)
        series, contracts = in_lot.pop(withdrawn)
        remaining[series] += contracts

        lists.append(draw(unassigned, seed, lot, in_lot))
        for earlier, lines in enumerate(lists, start=1):
            assert run("draw", earlier)[1:] == lines, (number, lot, earlier)

    assert run("verify") == [f"lot {lot} matches its seed" for lot in range(1, 5)]


for number in range(5):
    check_day(number)
