# Notes

## Rules that must always hold
1. No account is assigned more contracts in a series than it was short at the start of the day.
2. Every notice ends the day either assigned in full, at its latest size, or cancelled: never both, never partly, and never neither.
3. The contracts assigned in a series add up to the contracts that were exercised and not cancelled.
4. Once longs are loaded, no holder has exercised more of a series than they're long. A holder's exercised contracts are those of their notices that aren't cancelled.
5. A notice is refused when it's recorded if, and only if, the series hasn't enough short interest left for it or, once longs are loaded, its holder hasn't enough unexercised (given a new id, a known series and a day that's before its cutoff).
6. Amending a notice changes no other notice.
7. A day expires at most once, and expiry exercises exactly the in-the-money contracts that are neither exercised nor declined.
8. A lot's seed is published before its draw, and no new lot gets a seed that its day has already published.
9. Once a lot's seed is published, no notice in it changes size.
10. The same seed and the same journal give the same assignments.
11. The lot is fair: every short contract that's still unassigned has the same chance, given a seed that nobody could choose.
12. An empty assignment list never stands for an unknown account or an undrawn lot.
13. An input that's cut off inside a row never changes a day.
14. A change that's waiting its turn is never overtaken by a later one.
15. A crash loses nothing that a command reported, and leaves no command half done.
16. A damaged journal is left as it was found.

## Other rules
These are the ones that neither SPEC.md nor README.md gives.

### Notices and lots
- A cancelled notice frees its short interest, and its holder's long position, at once. Its id can't be used again that day, even for the same notice. A refused notice isn't journaled, and its id stays free.
- A lot takes every waiting notice, in all series. A notice that's recorded after a seed is published waits for the next lot. A lot has to be drawn even if all its notices were cancelled.
- `close` doesn't need a `cutoff` first.
- For `assignments`, an account is known if any series lists it, even with a position of 0. Without `--lot`, the list has the lots that are drawn so far, even while another waits for its draw.

### Expiry
- A series that the expiry file leaves out isn't exercised. An expiry that makes no notice still counts as the day's one.
- Automatic notices are recorded by series and then holder, in the order of their UTF-8 bytes, as `auto-1`, `auto-2` and so on. They skip any id that the day has used, even for a cancelled notice.

### Repeats
- A repeat is recognized before any reason to refuse it. So it succeeds after the cutoff or the close, once its notice's lot is published or drawn, and within one file of notices. A file's rows may be in any order, and 50 equals 50.00. A holder who's listed with 0 isn't the same as one who's left out, and a listed holder who has given no instruction declines 0.

### Which reason a refusal gives
- For a notice, the holder's long position is the last reason.
- `amend` is refused, in this order: after the cutoff; for a notice that's unknown, assigned or cancelled; for one whose lot is published; for an increase that's more than the series' remaining short interest; and for one that's more than the holder has unexercised.
- `publish` is refused, in this order: if the last lot isn't drawn; if no notice is waiting; and for a used seed, where it names the first lot that has it.
- `longs` is refused, in this order: after the cutoff; if other longs are loaded; for a series that isn't among the day's positions; for one whose longs add up to more than its opening short interest; and for one in which a holder has exercised more than they're long, even if the file leaves out that holder or that series. The last three name one such series.
- `decline` is refused, in this order: after the cutoff; without longs; for a holder whom the longs don't list in that series, even to decline 0; and above their long position, however much of it they've exercised.
- `expire` is refused, in this order: without longs; before the cutoff or after the close; for a series that isn't among the day's positions, which it names; and if the day has expired with other values.
- `assignments` judges the account before the lot.

### Names and input files
- Names are compared exactly, even those that look alike, so `N1` with a zero-width space is another notice. They can't be empty, begin or end with a space, or have control characters. They're printed as given, with no guard against a spreadsheet reading one as a formula.
- A file of positions, longs or prices needs at least one row, while a file of notices needs only its header. None can list an account or a holder twice in a series, or an expiring series twice.
- A short or a long position may be 0. A series' short interest has to fit in a signed 64-bit integer.
- One malformed row rejects a whole file, and so does a missing header, even in an empty file. A header with extra columns is rejected by the first of them, before any row is judged. A second column with the same name counts as extra.

### The queue and the day's folder
- A command waits its turn even if it turns out to be a repeat or is refused, so the cutoff comes after any changes that are already waiting. One with a bad input exits without waiting. One that has waited 10 seconds says so on standard error.
- Only a torn last write, which was never reported, is dropped from a journal without an error.
- The file `started` counts a day's changes, and it's an error for it to be missing or unreadable. So back up and restore a day's whole folder, while no command is running. To carry on from what's left of a journal instead, write `{"changes":1}` in that file. A day from an earlier release counts only its opening, until a command other than `verify` succeeds on it.
- Every command but `verify` needs to write to the folder, since it may have to recover from a crash. The journal's files are private to the user who opened the day.
- An earlier release exits with 3 on a day that it can't open.
