# Notes

## Open questions about the spec
None.

## Rules that must always hold
1. No job starts with more of a residue than it tolerates, even when the source was several jobs back.
2. No chosen step could be dropped from its gap and still leave the next job acceptable.
3. No cheaper choice of steps would have been enough for that gap.
4. Every step names the earlier job and the later job that made it necessary. If any one job would leave too much by itself, so would the job that's named.
5. A residue that can't be removed is reported with its source, and one that can is never reported so.
6. Valid input that could be run safely gets a plan.
7. Adding jobs at the end changes nothing about the earlier gaps, not even which jobs are named.

## Other rules
- Cheapest is for each gap, so a dearer step is never chosen because it would save one later.
- A job doesn't tolerate a residue that its kind doesn't mention, unless `tolerates_others` says so.
- A step reduces a residue to a stated amount, so repeating it gains nothing.
- The time that a step takes doesn't help a residue to fade.
- Rules have no size limit, and a plan is never less than cheapest to save time. The slow inputs that README.md lists are acceptable.
- The line is clean before the first job, and nothing is cleaned after the last.
- A job can start with exactly as much as it tolerates.
- A deposit's time counts from the end of its job, and it's gone at the very moment that the time is up.
- A step reduces every residue that it lists, including those that it wasn't chosen for.
- A partial cleaning is taken to leave the deposits that would reach furthest along the sequence. The same goes for what one job would leave by itself.
- A step's reasons, and a refusal's conflicts, are in no promised order.
- A gap's steps are listed in the order of the rules, and two steps can't share a name. Jobs can.
