# Notes

## Open questions
- **Should an `open` that has to make its folder keep later commands waiting while it checks its input?** Today it doesn't, so a `record` that starts in that time is refused, as no day is open. The queue is on the folder, and a rejected file has to leave nothing behind. If the folder is made beforehand, `open` waits in order like any other change.

## Rules that must always hold
1. No account is assigned more contracts in a series than it was short at the start of the day.
2. Every notice ends the day assigned in full or cancelled: never both, never partly, and never neither.
3. The contracts assigned in a series add up to the contracts that were exercised and not cancelled.
4. A notice is refused when it's recorded if, and only if, the series hasn't enough short interest left for it or, once longs are loaded, its holder hasn't enough unexercised (given a new id, a known series and a day that's before its cutoff).
5. The same seed and the same journal give the same assignments, and the seed is published before the draw.
6. The lot is fair: every short contract that's still unassigned has the same chance, given a seed that nobody could choose.
7. A crash loses nothing that a command reported, and leaves no command half done.
8. An input that's cut off inside a row never changes a day.
9. No new lot gets a seed that its day has already published.
10. An empty assignment list never stands for an unknown account or an undrawn lot.
11. Once longs are loaded, no holder has exercised more of a series than they're long. A holder's exercised contracts are those of their notices that aren't cancelled.
12. Expiry exercises exactly the in-the-money contracts that are neither exercised nor declined.
13. A day expires at most once, and a crash leaves all of its automatic notices or none.
14. An amended notice that's assigned is assigned at its latest size.
15. Amending a notice changes no other notice.
16. A crash during `amend` leaves the notice with its old size or its new one.
17. Once a lot's seed is published, no notice in it changes size.
18. A change that's waiting its turn is never overtaken by a later one.
19. A damaged journal is left as it was found.

## Other rules
- The desk supplies each seed, and the ledger doesn't ask where it came from.
- The cutoff is when the desk runs `cutoff`, after any changes that are already waiting. It stops new notices, amendments, withdrawals, longs and instructions to decline. Only `expire` makes notices after it. The desk may still cancel a notice that isn't assigned.
- Until the cutoff, a notice may be withdrawn even after its lot's seed is published, but not once it's assigned.
- A lot takes every waiting notice, in all series. A notice that's recorded after a seed is published waits for the next lot.
- `publish` is refused if no notice is waiting, or if the last lot isn't drawn. Those reasons come before a used seed, whose refusal names the first lot that has it. A lot has to be drawn even if all its notices were cancelled.
- A day from an earlier release may have one seed on several lots, or a notice that was amended in a published lot. It still opens, draws, closes and verifies, with the same assignments.
- `assignments` judges the account before the lot. An account is known if any series lists it, even with a position of 0. Without `--lot`, the list has the lots that are drawn so far, even while another waits for its draw.
- `close` doesn't need a `cutoff` first. It's refused while any notice is pending, and never cancels or assigns one itself.
- A cancelled notice frees its short interest, and its holder's long position, at once. Its id can't be used again that day, even for the same notice. A refused notice isn't journaled, and its id stays free.
- Recording a notice whose id and details match a live one is a repeat, even within one file or after the cutoff. It succeeds, and exercises nothing more. Only an amended notice's latest size matches.
- An amended notice keeps its id, series, holder, lot and place in the order of arrival. Contracts that it gives up are free at once, both in its series and for its holder.
- `amend` is refused, in this order: after the cutoff; for a notice that's unknown, assigned or cancelled; for one whose lot is published; for an increase that's more than the series' remaining short interest; and, once longs are loaded, for one that's more than the holder has unexercised. Rules 1 and 11 call for the last two.
- Amending a notice that isn't cancelled to the size that it has succeeds and changes nothing, even once its lot is published or drawn, and after the cutoff or the close.
- Names are compared exactly, even those that look alike, so `N1` with a zero-width space is another notice. They can't be empty, begin or end with a space, or have control characters. They're printed as given, with no guard against a spreadsheet reading one as a formula.
- A positions file needs at least one row, and can't list an account twice in a series. A position may be 0. A series' total has to fit in a signed 64-bit integer.
- A longs file or an expiry file needs at least one row too, and can't list a holder twice in a series, or an expiring series twice. A long position may be 0.
- `longs` is refused, in this order: after the cutoff; if other longs are loaded; for a series that isn't among the day's positions; for one whose longs add up to more than its opening short interest; and for one in which a holder has exercised more than they're long, even if the file leaves out that holder or that series. The last three name one such series.
- The holder's long position is the last reason to refuse a notice.
- `decline` is refused, in this order: after the cutoff; without longs; for a holder whom the longs don't list in that series, even to decline 0; and above their long position, however much of it they've exercised.
- `expire` is refused, in this order: without longs; before the cutoff or after the close; for a series that isn't among the day's positions, which it names; and if the day has expired with other values. An expiry that makes no notice still counts.
- Expiry goes by the notices as they stand when it runs. So a notice that was withdrawn or cancelled before then is exercised again, unless it's declined, and one that's cancelled afterwards isn't.
- A series that the expiry file leaves out isn't exercised, and one that the longs leave out has nothing to exercise.
- Automatic notices are recorded by series and then holder, in the order of their UTF-8 bytes, as `auto-1`, `auto-2` and so on. They skip any id that the day has used, even for a cancelled notice. They wait for the next lot, and the desk may cancel them.
- Repeating the day's longs, a holder's current instruction or the day's expiry succeeds and changes nothing, even after the cutoff or the close. Rows may be in any order, and 50 equals 50.00. A holder who's listed with 0 isn't the same as one who's left out. A listed holder who has given no instruction declines 0.
- One malformed row rejects a whole file, and so does a missing header, even in an empty file. A notices file may have a header and no rows.
- A header with extra columns is rejected by the first of them, before any row is judged. A second column with the same name counts as extra.
- A journal that's damaged, missing or short of a change that was reported is an error. Only a torn last write, which was never reported, is dropped.
- A release from before `amend` refuses a day that has an amendment, with exit code 3, and one from before `longs` refuses a day that has longs. Each can still run any other day.
- Every command but a report or `verify` waits in order, even one that turns out to be a repeat or is refused. One with a bad input exits without waiting. One that has waited 10 seconds says so on standard error.
- A day isn't tied to anything outside its folder, so an older copy of the whole folder is a sound day.
- The file `started` counts a day's changes, and it's an error for it to be missing or unreadable. So back up and restore a day's whole folder, while no command is running. To carry on from what's left of a journal instead, write `{"changes":1}` in that file. A day from an earlier release counts only its opening, until a command other than `verify` succeeds on it.
- `verify` only reads. Every other command needs to write to the folder, since it may have to recover from a crash. The journal's files are private to the user who opened the day.
