# Notes

## Open questions
- **May a notice be withdrawn once its lot's seed is published?** Today it may, until the draw or the cutoff, since the spec lets a notice that's taken for assignment be cancelled. But anyone who knows the seed and the journal can work out the draw, and a withdrawal can change where the lot's later notices in that series fall. A desk that wants to rule that out should publish its seeds after the cutoff.
- **May a notice be withdrawn after it's assigned, if the cutoff hasn't come?** Today it may not. The accounts have been told, and no notice may be both assigned and cancelled.
- **When is the cutoff?** The spec gives no time, so it's when the desk runs `cutoff`. It stops new notices as well as withdrawals.
- **Who else may cancel?** The spec gives withdrawal as an example. So the desk may also cancel a notice that isn't assigned yet, even after the cutoff, as for one that it recorded by mistake.

## Rules that must always hold
1. No account is assigned more contracts in a series than it was short at the start of the day.
2. Every notice ends the day assigned in full or cancelled: never both, never partly, and never neither.
3. The contracts assigned in a series add up to the contracts that were exercised and not cancelled.
4. A notice is refused when it's recorded if, and only if, the series hasn't enough short interest left for it (given a new id, a known series and a day that's before its cutoff).
5. The same seed and the same journal give the same assignments, and the seed is published before the draw.
6. The lot is fair: every short contract that's still unassigned has the same chance.
7. A crash loses nothing that a command reported, and leaves no command half done.
