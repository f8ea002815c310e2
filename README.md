# Exercise notice assignment ledger

`ledger` is a command for the clearing desk of an options market. When the holder of an option exercises it, they send the desk a *notice*, and the desk has to *assign* those contracts to accounts that are short the same option *series*. The ledger loads the day's short positions, records notices as they arrive, and assigns them in batches, each by a random *lot* whose seed is published before the draw. Given the holders' long positions, it also checks each notice against them, and exercises automatically at expiry.

Each day is a folder that holds a journal of its changes. Every run replays that journal, so a day can carry on after a crash, and its lots can be drawn again for an audit.

## Running a day
Build the ledger with `stet release -o out/ledger`, and put out/ on your PATH. Then run these commands in an empty folder. The first argument, `thursday`, is the folder that will keep the day.

    printf 'series,account,contracts\nXYZ-C50,A,60\nXYZ-C50,B,40\n' > positions.csv
    ledger thursday open positions.csv
    ledger thursday record N1 XYZ-C50 Ann 35    # id, series, holder, contracts
    ledger thursday amend N1 30                 # its new size
    ledger thursday record N2 XYZ-C50 Bob 80    # refused: only 70 are left
    printf 'notice,series,holder,contracts\nN3,XYZ-C50,Cy,5\n' | ledger thursday record-all -
    ledger thursday withdraw N3
    ledger thursday cutoff
    ledger thursday publish 8f3a61              # N1 becomes lot 1. See "Choosing a seed"
    ledger thursday draw 1
    ledger thursday close
    ledger thursday verify

`draw` prints each account's list:

    account,series,notice,lot,contracts
    A,XYZ-C50,N1,1,18
    B,XYZ-C50,N1,1,12

- **`open`** loads the short positions. It also prints "journal wasn't in thursday, so a new empty one was created there" on standard error, which is normal for a new day.
- **`record`** takes one notice, and **`record-all`** takes a file of them. A notice is refused if its series hasn't enough short interest left.
- **`withdraw`** cancels a notice at its holder's request, and **`cancel`** does so on the desk's own authority. Either works until the notice is assigned, even once its lot's seed is published.
- **`cutoff`** stops new notices, amendments and withdrawals. The desk can still cancel a notice after it.
- **`publish`** takes the waiting notices into a lot, and fixes its seed. **`draw`** then assigns that lot. A day may have several lots, before the cutoff or after it.
- **`close`** ends the day, once every notice is assigned or cancelled.
- **`verify`** draws each lot again from its seed, and compares it with the journal. It only reads.

### Looking at a day
`status`, `notices`, `series`, `holders` and `assignments [--account NAME] [--lot N]` show the day, and `--help` lists every command. `assignments` refuses an account that's in none of the day's positions, and a lot that isn't published or isn't drawn, so a header alone means that nothing has been assigned so far. Each of its options can be given only once.

### Amending a notice
`amend ID CONTRACTS` changes the size of a notice that's waiting for the next lot, until the cutoff. Once its lot's seed is published, its size is fixed. CONTRACTS is the new size, and has to be at least 1, so a holder who wants none withdraws.

The notice keeps its id and its place in the order of arrival. Contracts that it gives up are free at once. An increase is refused if it's more than the series' remaining short interest or, once longs are loaded, than the holder has unexercised.

### Input files
`open`, `longs`, `record-all` and `expire` each read a CSV file, or standard input if they're given `-`. The examples show each file's columns.

The header has to have just the command's own columns, in any order. **Remove any extra column first,** even one that's empty or has no name, or the file is rejected whole. That keeps out a file that's meant for another command, and a list that the ledger printed.

An input has to end with a line break, LF or CRLF. Otherwise it may be cut off, and is rejected whole. A file that's cut between two rows can't be noticed, so compare `series`, `holders` or the receipts from `record-all` with what was sent.

### Exit codes
| Exit code | Meaning |
|-|-|
| 1 | The command was refused. For `record-all`, at least one notice was, and the rest are recorded. |
| 2 | An argument or an input file was bad, and nothing changed. |
| 3 | The journal or the output failed. The change may have been saved, so run the command again. If the journal is damaged or short of a reported change, it's left byte for byte as it was found, and the day's whole folder has to be restored first. |
| 4 | `verify` found a lot that doesn't match its seed. |

### Running a command again after a crash
After a crash, run the interrupted command again. If the day already shows what it asks for, it's a *repeat*, which changes nothing and prints the same as the first run. There are some limits:
- **Running a crashed `amend` again undoes any later amendment of that notice,** since it sets the size once more. If there may have been one, look at `notices` first.
- Recording an amended notice again is a repeat only with its new size.
- `record-all` may give another reason for a refusal, and `expire` shows its notices as they now stand.
- `publish` is refused once its lot is drawn, since a day can't use a seed twice.

### Commands that run at the same time
Commands that run at the same time take turns, and those that change a day take effect in the order in which they began to wait. A command begins to wait once it has read its input, so a slow pipe holds up nobody, and killing one neither blocks nor reorders the others. The order has limits:
- None is promised for reports, for `verify` or for an earlier release, though they all still take turns.
- If the day's folder doesn't exist, `open` begins to wait only once it has checked its input and made the folder. A command that comes before then is refused.
- A command that's suspended, as by Ctrl-Z, keeps its place, and holds up those behind it.
- It's kept by locks on the day's folder, which have been tried only on Linux and a local disk.

### Keeping a day's folder
- **Give each day a new folder.** In an old one, the same positions and the same notices pass for repeats. They're confirmed, and nothing new is exercised.
- **A copy that's made with hard links,** as by `cp -al`, **is the same day, and no backup.** A change in either folder changes the journal of both.
- **Restoring an older copy of a day's folder takes back all that came after it,** including notices and assignments that were reported. Nothing outside the folder records the day, so the ledger can't warn of it.
- A release from before `amend` can't open a day once it has an amendment, and one from before `longs` can't open a day once it has longs.

### How long it takes
A run takes longer as its journal grows. With 200,000 positions and 100,000 notices for 10 million contracts, each command took under 2 seconds. With 2 million positions and a million notices, the slowest took 30 seconds and 3.5 GB. With 2 million long positions as well, `longs`, `amend`, `expire` and `holders` each took under 8 seconds. A draw also takes time for each contract: 300 million among 100,000 accounts took 90 seconds.

## An expiry day
On a day when series expire, load the holders' long positions too. After the cutoff, `expire` exercises for them whatever is left and is in the money.

    printf 'series,account,contracts\nXYZ-C50,A,60\nXYZ-C50,B,40\nXYZ-P45,A,20\n' > positions.csv
    printf 'series,holder,contracts\nXYZ-C50,Ann,10\nXYZ-C50,Bob,60\nXYZ-P45,Bob,12\n' > longs.csv
    ledger friday open positions.csv
    ledger friday longs longs.csv
    ledger friday record N1 XYZ-C50 Ann 6
    ledger friday record N2 XYZ-C50 Ann 5    # refused: she has only 4 left
    ledger friday decline XYZ-C50 Bob 5      # series, holder, contracts
    ledger friday cutoff
    printf 'series,type,strike,price\nXYZ-C50,call,50,50.01\nXYZ-P45,put,45,50.01\n' > prices.csv
    ledger friday expire prices.csv          # before the seed is known
    ledger friday holders
    ledger friday publish 5c07e2             # once it's out. N1, auto-1 and auto-2 become lot 1
    ledger friday draw 1
    ledger friday close
    ledger friday verify

`expire` prints the notices that it made:

    notice,series,holder,contracts,state
    auto-1,XYZ-C50,Ann,4,waiting
    auto-2,XYZ-C50,Bob,55,waiting

And `holders` then prints:

    series,holder,long,exercised,declined
    XYZ-C50,Ann,10,10,0
    XYZ-C50,Bob,60,55,5
    XYZ-P45,Bob,12,0,0

- **`longs`** loads the long positions, once and before the cutoff. From then on nobody can exercise more than they're long, which is 0 wherever they aren't listed. A day without longs doesn't check holders, and can't expire.
- **`decline`** keeps that many of a holder's contracts from being exercised automatically. It comes before the cutoff and replaces their earlier instruction, so 0 clears it. It never blocks their own notices.
- **`expire`** comes after the cutoff, with a row for each series that expires today. The type is `call` or `put`, and the price is the underlying's close. A strike or a price has one to nine digits, then optionally a point and one to four more. A call is in the money if the price is at least 0.01 above its strike, and a put if it's at least 0.01 below. In those series, each holder gets one notice for what they've neither exercised nor declined. It waits for the next lot like any other, and the desk may cancel it.

**Expiry exercises what was withdrawn, cancelled or amended away before it, unless it's declined.** So a holder who wants fewer contracts exercised has to decline the rest too. A notice that the desk cancels between the cutoff and `expire` is exercised again as well, and by then it's too late to decline. The desk can cancel the automatic notice instead, which isn't made a second time.

**Check that both files are whole and right before you run them,** since a day takes only one set of longs and expires only once. A wrong automatic notice can be cancelled, but one that's missing can't be added. `close` doesn't ask whether the day should have expired, and is final too.

## Choosing a seed
The desk supplies the seed, and a draw is fair only if nobody could choose it. Whoever can choose may try seeds on a copy of the day, and publish one that spares an account. `verify` would still pass. So name a public number beforehand that comes out after the cutoff, such as that evening's lottery result, and publish it as the seed.

**Fix the public number's exact spelling beforehand too,** since each spelling gives another draw. Otherwise the desk could choose among `4815162342`, `4 8 15 16 23 42` and `4,8,15,16,23,42`, and each would pass `verify`.

Once that number is out, anyone with the journal can work out the draw. Cancelling a notice then can shift the draw of the later notices in its series. The desk can do that even after the cutoff, and a holder can withdraw from a lot that's published before it. Run `expire` before the number is out too, or whoever writes its file could try out what each choice of rows and prices would draw.

## The lot
Each unassigned short contract in a series is a ticket, and the tickets are lined up by account name, in the order of the names' UTF-8 bytes. Each notice that's still pending, in order of arrival, takes one ticket at random for each of its contracts, and the line closes up each time. Its generator is xoshiro256\*\*, seeded through SplitMix64 with the first 8 bytes (little-endian) of the SHA-256 of the seed, the lot's number and the notice's id, joined by line feeds. With n tickets left, the generator's next output x picks ticket ⌊xn / 2⁶⁴⌋, counting from 0, but is skipped if xn mod 2⁶⁴ is less than 2⁶⁴ mod n. test/redraw.py works out lots from this paragraph alone.

## What's proved, and what's tested
The proofs are about the day that a command holds in memory. **Reading your input, saving the day, replaying it and printing its lists are only tested,** and every rule below relies on them. No proof stops an older copy of the folder from taking the day back, or says that a command won't panic or run forever.

Here a notice is *pending* until it's assigned or cancelled, even while `notices` shows it as "waiting". A seed is *published* once `publish` has recorded it, whether or not anyone was told.

### Proved of every day
- No account is assigned more of a series than it was short when the day opened.
- An assigned notice is assigned in full, at its latest size.
- Only a notice's size can be changed, and only while it's pending and before the cutoff. Once it's assigned or cancelled, it stays so.
- No notice is forgotten. A drawn lot leaves none of its own pending, and a closed day has none pending.
- The contracts assigned in a series add up to its assigned notices, which at the close are all that weren't cancelled.
- A notice is assigned only in a lot whose seed is published, and a published seed never changes.
- Once longs are loaded, no holder has exercised more of a series than they're long. The day's total for them is the sum of their notices that aren't cancelled.
- Neither the cutoff nor the close can be undone, and a day expires at most once.

### Proved of each request
These hold for each request to change an opened day. src/rules/rulebook.stet has the exact rules.
- A request is a repeat exactly when the day already shows it. For a notice, that means the same id, series, holder and size, and for an amendment the same size. A cancelled notice matches neither. A repeat succeeds and changes nothing, so the rules below leave repeats aside.
- No request changes the size of a notice whose lot's seed is published.
- A refused request changes nothing. An accepted one is added to what's to be saved.
- A notice is accepted exactly when it's before the cutoff, its id is new, its series is known and it fits. To fit, it can't be more than the short interest that's neither assigned nor pending or, once longs are loaded, than its holder has unexercised.
- An amendment is accepted exactly when it's before the cutoff, the notice is pending, its lot isn't published and any increase fits in the same way. The notice then has the size that was asked for, and keeps its place in the order of arrival.
- A withdrawal is accepted exactly when it's before the cutoff and the notice is pending. The desk can cancel any pending notice, and no other.
- Recording, amending, withdrawing or cancelling a notice changes no other notice.
- `publish` is accepted exactly when no lot waits for its draw, a notice is pending and no earlier lot has that seed.
- `close` is accepted exactly when no lot waits for its draw and no notice is pending.
- Longs are accepted exactly when it's before the cutoff, the day has none yet and they agree with it. To agree, each series has to be known and long no more than it opened short, and no holder may have exercised more than they'd be long. They're kept as given, and never change.
- An instruction to decline is accepted exactly when it's before the cutoff, the longs list that holder in that series, and it's no more than they're long. It replaces their instruction there, and nothing else changes one.
- An expiry is accepted exactly when it's after the cutoff, the day has longs, each series that it names is known, and the day has neither closed nor expired. So it's never refused for lack of short interest.
- In the series that it names, expiry exercises exactly the in-the-money contracts that are neither exercised nor declined. A holder's contracts in a series go into one notice, which has an unused id and waits for the next lot.

### Proved of the lot
- A draw assigns each of its lot's pending notices in full, never runs out of tickets, and breaks none of the day's rules.
- Each account has exactly one ticket for each contract that it has unassigned, and the lot's own seed and number are the ones given to make a notice's generator. That the generator then picks tickets evenly is only tested.
- The comparison in `verify` passes a saved draw exactly when it's what the lot gives on the day just before it. That `verify` compares every saved draw, and reports one that differs, is only tested.

`verify` can't find a mistake in the lot, whose code it shares, or a journal that was rewritten with another seed or other notices. Compare the seeds that `status` shows with those that were announced.

### Proved of the command
- An assignment list is refused exactly when it's for an account that's in none of the day's positions, or a lot that isn't drawn.
- The exit code is 3 if the work was done but its output was lost.
- The code that saves a change never succeeds after failing to add to the journal or to save the count of changes. That the command then exits with 3 is only tested.
- The journal isn't opened for writing until the check for lost changes has passed. That this check finds every loss is only tested.
- A lock is taken before the journal is opened. That it's held, and keeps other commands out, is only tested.
- `verify` does nothing to files but read and lock them.

### Checked on every replay
Each saved change goes through the rules again, so a journal that breaks them can't be opened. Nor can one with fewer changes than the folder's count of them. Only `verify` compares its assignments with the seed. Replay lets two lots share a seed, and a notice be amended in a published lot, since earlier releases allowed those. `verify` passes them too.

### Only tested
These are tested, and not proved:
- A draw is fair, follows "The lot" to the last ticket, and comes out the same from the same seed and journal. (The compiler does keep the rules from files, clocks and outside randomness.)
- Kills, power failures and failing disks lose nothing that was reported and leave no command half done. So `amend` leaves the old size or the new one, and `expire` all of its notices or none.
- Changes take effect in the order in which they began to wait, even if some are killed.
- A journal that's damaged, cut short or missing is an error, and is left as it was found.
- Earlier releases' journals still open, even with one seed on several lots or an amendment in a published lot.
- An input that's cut off inside a row, or has an extra column, changes nothing.
- Automatic notices have the names and the order that NOTES.md gives.
- Each command makes the right request, a repeated `draw` is recognized, each list has the right rows, each refusal gives the right reason, and the other exit codes are as listed.
