# Reviews

## 2027-01-07, of commit 1320c35
**No bug found.** Some gaps could hurt a user, and are listed below for the owner.

### What was tried
All of it was on the built program.
- 1,000 random days of 90 commands each, against a separate model written from NOTES.md, with the draw from test/redraw.py. Exit codes, lists and draws all matched.
- Odd CSV and arguments, names with commas and quotes, an id of 5 MB, and sizes and prices at their limits.
- 1,500 kills at random moments of `amend`, 600 of `open`, limits on file size, and closed or full outputs. 100 amendments that competed for the last contracts, and 40 different openings at once.
- A journal that was altered, cut or zeroed at each byte. The day was shown whole, or the exit code was 3.
- Links, a day inside a day, lists piped back in, and a folder or journal that was moved or replaced during a draw.
- A day from the release before `amend`, and that release on an amended day, which it refuses and leaves alone.
- 2 million positions, 2 million longs and 1.2 million notices, where `draw` was slowest at 30 seconds. A day of 300 lots.

Not tried: real power failures, and a second user.

### For the owner to decide
Each was seen. Unless it says otherwise, the day has one series, XYZ-C50, with A short 60 and B short 40.

README.md and NOTES.md don't mention these:
1. **Extra columns are ignored, so copying a day's notices revives the cancelled ones.** After `withdraw N2` on one day, `ledger old notices | ledger new record-all -` records N2 as waiting, with exit code 0, though its row says "cancelled by holder". A desk might do this to rebuild a day that was opened with wrong positions. Likewise `open` takes the output of `assignments` for positions. Should an unknown column reject the file?
2. **A second `--account` silently replaces the first.** With Z short 0 and A assigned 17, `assignments --account A --account Z` prints the header alone and exits with 0, which reads as nothing assigned to either. Should it be refused?
3. **A report erases the remains of a journal's last change, if its end is lost.** After a `record-all` of 100,000 notices, the journal was cut by 100 KB. `status` rightly exited with 3, but first removed the other 2.3 MB of that batch, and kept 256 KB in journal.torn. It says so only afterwards. Without a backup, that was the folder's only trace of those notices. `verify` changes nothing. Should README.md say to copy the folder first, or should the journal be left alone?

They name these, which look deliberate:

4. **A holder who knows the seed can steer the draw with `amend`.** This is the open question in NOTES.md. After `record N1 XYZ-C50 Ann 10` and `publish 8f3a61`, B would get 3 of N1. After `amend N1 5` it gets none, and `verify` passes. A notice of 1 can also grow to 100 once its seed is out.
5. **The desk can choose a seed.** For that notice of 10, seed `62` spares B, and was found by counting from 1 on copies of the day. `verify` passes.
6. **Expiry exercises what was cancelled or amended away.** Bob is long 60, and the desk cancels his notice of 60 after the cutoff. `expire` makes him a new one for 60, and it's too late for him to decline. Ann is long 10 and amends from 10 to 4, and expiry exercises the other 6. README.md warns holders of this only for a withdrawal.
7. **A wrong or missed expiry can't be mended.** With longs loaded, `close` succeeds without `expire` and gives no warning, and nothing can be exercised afterwards. A file that says `put` for a call makes no notice, and the right file is then refused. Longs that are cut between two rows leave the missing holder unable to exercise all day.
8. **Running an old notices file again can exercise more.** The file has N1 for 80 and N2 for 30, so N2 is refused. After `amend N1 70`, the same file refuses N1, which is still live, and records N2, whose holder was told that it was refused.
9. **Ids that look alike are two notices.** `N1`, and `N1` with a zero-width space, each exercised 30. A holder named `=1+1` is printed as given, for a spreadsheet to run.
10. **A header alone can mean "not drawn yet".** Between `publish` and `draw`, `assignments --account A` prints no rows and exits with 0. The draw then gave A 19.
11. **An older copy of the folder passes for the day.** A copy from before a draw shows its assigned notice as pending, and `verify` exits with 0.
12. **A huge notice stalls the day.** In a series that's short 2⁶³ − 1, a notice amended to that size is accepted, and `draw` runs, holding the lock, until it's killed. Cancelling the notice lets the lot be drawn.
