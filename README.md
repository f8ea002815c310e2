# Exercise notice assignment ledger

`ledger` is a clearing desk's command. It loads a day's open short interest, records exercise notices, and assigns them to short accounts by random lot. Each day is a folder that holds a journal, which every run replays.

## Running it
Build it with `stet release -o out/ledger`, and put out/ on your PATH.

    printf 'series,account,contracts\nXYZ-C50,A,60\nXYZ-C50,B,40\n' > positions.csv
    ledger today open positions.csv
    ledger today record N1 XYZ-C50 Ann 30    # id, series, holder, contracts
    ledger today record N2 XYZ-C50 Bob 80    # refused: only 70 are left
    printf 'notice,series,holder,contracts\nN3,XYZ-C50,Cy,5\n' | ledger today record-all -
    ledger today publish 8f3a61              # N1 and N3 become lot 1. Announce this seed
    ledger today withdraw N3
    ledger today cutoff
    ledger today draw 1
    ledger today close
    ledger today verify                      # draws each lot again, and compares

`draw` prints each account's list:

    account,series,notice,lot,contracts
    A,XYZ-C50,N1,1,18
    B,XYZ-C50,N1,1,12

`status`, `notices`, `series` and `assignments [--account NAME] [--lot N]` show the day, `cancel ID` is the desk's own cancellation, and `--help` lists them all. After a crash, run the interrupted command again: one that was already saved prints the same and changes nothing. Commands that run at the same time take turns.

| Exit code | Meaning |
|-|-|
| 1 | Refused. For `record-all`, at least one notice was, and the rest are recorded |
| 2 | A bad argument or input file. Nothing changed |
| 3 | The journal or the output failed. The change may have been saved, so run it again |
| 4 | `verify` found a lot that doesn't match its seed |

## The lot
Each unassigned short contract in a series is a ticket, and the tickets are lined up by account name, in the order of the names' UTF-8 bytes. Each notice that's still pending, in order of arrival, takes one ticket at random for each of its contracts, and the line closes up each time. Its generator is xoshiro256\*\*, seeded through SplitMix64 with the first 8 bytes (little-endian) of the SHA-256 of the seed, the lot's number and the notice's id, joined by line feeds. With n tickets left, the generator's next output x picks ticket ⌊xn / 2⁶⁴⌋, counting from 0, but is skipped if xn mod 2⁶⁴ is less than 2⁶⁴ mod n. test/redraw.py works out lots from this paragraph alone.

A run takes longer as its journal grows. With 200,000 positions and 100,000 notices for 10 million contracts, each command took under 2 seconds. With 2 million positions and a million notices, the slowest took 30 seconds and 3.5 GB. A draw also takes time for each contract: 300 million among 100,000 accounts took 90 seconds.

## What's proved, and what's tested
**Proved,** of any day that the rules in src/rules can reach, whether by commands or by replay:
- No account's shares of a series' notices add up to more than it was short when the day opened.
- An assigned notice is assigned in full. Once a notice is assigned or cancelled, that never changes. No notice is forgotten, and a closed day has none pending.
- A series' assigned contracts add up to those of its notices that have ended and weren't cancelled, which at the close is all that weren't cancelled.
- Before the cutoff, a notice with a new id in a known series is accepted exactly when it fits in the short interest that's neither assigned nor pending.
- A notice is assigned only in a lot whose seed is published, and a published seed never changes.
- An event that's refused changes nothing.

**Checked on every draw and replay:** that the lot's shares cover the notice and fit the accounts. The first three rules above rest on that check. A draw that failed it would stop with nothing saved.

**Only tested:** that a draw always passes that check, is fair, and comes out the same from the same seed and journal (the compiler does keep the rules from files, clocks and outside randomness); that kills, power failures and failing disks lose nothing that was reported and leave no command half done; that simultaneous commands take turns; and reading the arguments and CSV files, recognizing a repeated command, and printing the lists.
