# Reviews

## 2027-01-07, of commit 1320c35
**No bug found.** Some gaps could hurt a user, and are listed below for the owner.

### What was tried
All of it was on the built program.
- 1,000 random days of 90 commands each, against a separate model written from NOTES.md, with the draw from test/redraw.py. Exit codes, lists and draws all matched.
- Odd CSV and arguments, names with commas and quotes, an id of 5 MB, and sizes and prices at their limits.
- 1,500 kills at random moments of `amend`, 600 of `open`, limits on file size, and closed or full outputs. 100 amendments that competed for the last contracts, and 40 different openings at once.
- A journal that was altered, cut or zeroed at each byte. The day was shown whole, or the exit code was 3.
- Links, a day inside a day, lists piped back in, and a folder or journal that was moved or replaced during a draw.
- A day from the release before `amend`, and that release on an amended day, which it refuses and leaves alone.
- 2 million positions, 2 million longs and 1.2 million notices, where `draw` was slowest at 30 seconds. A day of 300 lots.

Not tried: real power failures, and a second user.

### For the owner to decide
Each was seen. Unless it says otherwise, the day has one series, XYZ-C50, with A short 60 and B short 40.

README.md and NOTES.md don't mention these:
1. **Extra columns are ignored, so copying a day's notices revives the cancelled ones.** After `withdraw N2` on one day, `ledger old notices | ledger new record-all -` records N2 as waiting, with exit code 0, though its row says "cancelled by holder". A desk might do this to rebuild a day that was opened with wrong positions. Likewise `open` takes the output of `assignments` for positions. Should an unknown column reject the file?
2. **A second `--account` silently replaces the first.** With Z short 0 and A assigned 17, `assignments --account A --account Z` prints the header alone and exits with 0, which reads as nothing assigned to either. Should it be refused?
3. **A report erases the remains of a journal's last change, if its end is lost.** After a `record-all` of 100,000 notices, the journal was cut by 100 KB. `status` rightly exited with 3, but first removed the other 2.3 MB of that batch, and kept 256 KB in journal.torn. It says so only afterwards. Without a backup, that was the folder's only trace of those notices. `verify` changes nothing. Should README.md say to copy the folder first, or should the journal be left alone?

They name these, which look deliberate:

4. **A holder who knows the seed can steer the draw with `amend`.** This is the open question in NOTES.md. After `record N1 XYZ-C50 Ann 10` and `publish 8f3a61`, B would get 3 of N1. After `amend N1 5` it gets none, and `verify` passes. A notice of 1 can also grow to 100 once its seed is out.
5. **The desk can choose a seed.** For that notice of 10, seed `62` spares B, and was found by counting from 1 on copies of the day. `verify` passes.
6. **Expiry exercises what was cancelled or amended away.** Bob is long 60, and the desk cancels his notice of 60 after the cutoff. `expire` makes him a new one for 60, and it's too late for him to decline. Ann is long 10 and amends from 10 to 4, and expiry exercises the other 6. README.md warns holders of this only for a withdrawal.
7. **A wrong or missed expiry can't be mended.** With longs loaded, `close` succeeds without `expire` and gives no warning, and nothing can be exercised afterwards. A file that says `put` for a call makes no notice, and the right file is then refused. Longs that are cut between two rows leave the missing holder unable to exercise all day.
8. **Running an old notices file again can exercise more.** The file has N1 for 80 and N2 for 30, so N2 is refused. After `amend N1 70`, the same file refuses N1, which is still live, and records N2, whose holder was told that it was refused.
9. **Ids that look alike are two notices.** `N1`, and `N1` with a zero-width space, each exercised 30. A holder named `=1+1` is printed as given, for a spreadsheet to run.
10. **A header alone can mean "not drawn yet".** Between `publish` and `draw`, `assignments --account A` prints no rows and exits with 0. The draw then gave A 19.
11. **An older copy of the folder passes for the day.** A copy from before a draw shows its assigned notice as pending, and `verify` exits with 0.
12. **A huge notice stalls the day.** In a series that's short 2⁶³ − 1, a notice amended to that size is accepted, and `draw` runs, holding the lock, until it's killed. Cancelling the notice lets the lot be drawn.

## 2027-01-07, a second review, of commit 3a85842
**No bug found.** This one looked where the first didn't, and adds ten gaps to its twelve.

### What was tried
All of it was on the built program.
- 17,600 runs of an expiry day's commands, with a kill, SIGTERM, an I/O error, a full disk or a denial at each system call in turn, or three faults in a row. The day was always as before the command or after it, nothing reported was lost, and a retry printed the same. Two runs hung, both with `poll` failing forever with an error that it can't really give.
- 10,800 folders as a power failure could leave them, rebuilt from the program's traced writes with unsynced sectors dropped at random. Some followed a kill. The same held.
- Systems that lack locks, syncs or the newer system calls. The command worked, or gave an error and changed nothing.
- Five earlier releases, back to the first, taking turns with this one on a day. Each refuses an amended day and leaves it alone.
- Paths with `.`, `..`, links and bytes that aren't UTF-8, inputs from named pipes, closed standard input and error, a slow reader of a long list, and ids that look like options. Numbers such as `1.000`, `1e1` and 2⁶⁴ + 5 are rejected.
- Lopsided days: 400,000 series, 400,000 holders in one series, 400,000 ids that expiry has to skip, and one draw of 2.4 GB, which was slowest at 22 seconds. With 500 lots in a series of 200,000 accounts, `verify` took 35 seconds.

Still not tried: real power failures, a second user, and a network disk.

### For the owner to decide
Each was seen, and the day is the first review's unless it says otherwise.

README.md and NOTES.md don't mention these:

13. **A command that waits its turn is usually overtaken by a later one.** During a `draw` of about 4 seconds (30 million contracts, 100,000 accounts), `record N2 S Bob 5` was started, and `cutoff` 2 seconds after it. In 10 tries of 12, N2 was refused with "the cutoff has passed". Likewise `amend N3 25`, and `amend N3 20` 2 seconds later, left N3 at 25 in 7 tries of 8. It isn't counted as a bug, since the commands overlap and README.md promises only that they take turns. But NOTES.md says that the cutoff is when the desk runs `cutoff`, and that holder was on time. Should commands be served in order, or README.md say to let them all finish first?
14. **The spelling of a public number gives the desk a choice of draws,** even if it follows "Choosing a seed". For a notice of 10, B gets 2 with seed `4815162342`, 3 with `4 8 15 16 23 42`, 5 with `4,8,15,16,23,42` and 7 with `4, 8, 15, 16, 23, 42`. Each is the same lottery result, and passes `verify`. Should README.md say to fix the exact spelling beforehand?
15. **`longs` takes a notices file, and that's final.** This follows from gap 1. With a file whose one notice is Ann's for 6, it prints "loaded long positions in 1 series". The real longs are then refused, and Bob, who's long 60, can't exercise at all that day.
16. **A retry after a crash can undo a later amendment.** `amend N1 25` is killed once it's saved, and the holder then amends to 20. Running the interrupted command again, as README.md advises, puts N1 back to 25. README.md says that a command that was already saved changes nothing, which holds only if nothing came between.
17. **A folder that's used again passes for a new day, if the positions are the same.** On a closed day, `open` prints "opened the day with 1 series", and `record N1 XYZ-C50 Ann 10`, the same as yesterday's, prints "recorded N1". Both exit with 0, and nothing is exercised. They're repeats by the rules, but neither says that the day is closed, and README.md's example calls its folder `today`.
18. **A copy that's made with hard links is the same day.** After `cp -al today trial`, publishing and drawing in `trial` assigned the notice in `today` too, with no warning. So such a copy is no backup either.
19. **`ledger today/. status` exits with 3** on a sound day, and says that the path is invalid. `today/./` and `.` work, and nothing is lost.

They name these, which look deliberate:

20. **One misspelt holder can keep out the whole longs file.** Before longs are loaded, `record N1 XYZ-C50 ann 5` is published and drawn. Longs that list `Ann` are then refused, by a message that names the series but not the holder, and N1 can't be cancelled. The day can't expire in any series unless the file is altered to match the mistake.
21. **A mistyped seed can't be corrected.** After `publish 8f3a16`, `publish 8f3a61` is refused. The lot has to be drawn with a seed that wasn't the announced one, or its notices cancelled, and after the cutoff their holders can't send them again.
22. **The desk can shift a draw by cancelling once the seed is out.** With N1 for 80, N2 for 10, the cutoff and seed `62`, B gets 4 of N2. After `cancel N1` it gets 2, and `verify` passes.
