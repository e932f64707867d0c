# Notes

## Open questions about the spec
- **Is "cheapest" for each gap, or for the whole sequence?** For each gap, as the spec words it. Gaps are settled in order, so a dearer step is never chosen because it would save one later.
- **Does a job tolerate a residue that its kind doesn't mention?** No, since a forgotten rule should cost a cleaning and not spoil a job. That includes what the kind itself leaves. `tolerates_others` changes it.
- **Can a step remove just part of a residue?** Yes, down to a stated amount, so repeating a step gains nothing. A double rinse that does better than one is a step of its own.
- **Does the time that a step takes help a residue to fade?** No. The sequence is fixed, and so are its times.
- **Which job is to blame after a partial cleaning?** The one with the most of what the cleaning is taken to leave, which isn't always the one that would be best to move. Say that a job leaves 1,000, two more leave 4 each, and a wipe brings that down to 10, which is taken to be 2, 4 and 4. A wash for a job that tolerates 9 then names the third, though only dropping the first would save the wash. The alternative is to name the job that would leave the most by itself, even if the cleaning is taken to have removed its deposit.
- **Which lingers longer, a number of jobs or a time?** Whichever reaches further in the sequence. So if one residue has deposits of both sorts, adding jobs at the end can change which job is named after a partial cleaning. It changes no amount.
- **How large can the rules be, and may a plan be less than cheapest to save time?** The spec gives no sizes, so there's no limit, and the search runs until it has the cheapest steps. README.md says which inputs are slow. The alternatives are indexes for tens of thousands of steps or residues, and a limit on the search.

## Rules that must always hold
1. No job starts with more of a residue than it tolerates, even when the source was several jobs back.
2. No chosen step could be dropped from its gap and still leave the next job acceptable.
3. No cheaper choice of steps would have been enough for that gap.
4. Every step names the earlier job and the later job that made it necessary.
5. A residue that can't be removed is reported with its source, and one that can is never reported so.
6. Valid input that could be run safely gets a plan.

## Other rules
- The line is clean before the first job, and nothing is cleaned after the last.
- A job can start with exactly as much as it tolerates.
- A deposit's time counts from the end of its job, and it's gone at the very moment that the time is up.
- A step reduces every residue that it lists, including those that it wasn't chosen for.
- A partial cleaning is taken to leave the deposits that would linger longest, and of those, the latest.
- A deposit lingers longer than another if it reaches a later job of the sequence. If they reach the same last job, one that stays until removed is the longest, then one for a number of jobs, then one for a time. Two of the same sort go by when they'd end, even after the sequence.
- When several jobs left a residue, the one that's named left the most of what remains, counting all its deposits together, or is the latest of those that tie.
- A step's reasons, and a refusal's conflicts, are in no promised order.
- A gap's steps are listed in the order of the rules, and two steps can't share a name. Jobs can.
