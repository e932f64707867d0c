# Notes

## Open questions about the spec
None.

## Rules that must always hold
1. At the start times that the plan gives, every gap's steps fit, and no job starts with more of a residue than it tolerates, even when the source was several jobs back.
2. No chosen step could be dropped from its gap with the next job still starting at the same moment.
3. Of the delays that the rules allow, none would cost less for that gap with any steps, and none would let the job start sooner with its gap's steps.
4. Every step names the earlier job and the later job that made it necessary. If any one job would leave too much by itself, so would the job that's named.
5. A residue that can't be removed, by steps or by any wait that the rules allow, is reported with its source, and one that can is never reported so.
6. Valid input that could be run safely gets a plan.
7. Adding jobs at the end changes nothing about the earlier gaps, not even which jobs are named.
8. With no price for delay, no job is ever delayed. No gap is ever shortened.
9. With a block, every delay is a whole number of blocks.
10. With no price for delay, no sum of amounts or times makes planning panic.
11. A program that adds the package and plans with it can be released, with no extra work from its author.
12. Following README.md's advice on setups gets the right setup fitted before each job that needs a change, and no other.

## Other rules
- Cheapest is for each gap, so a dearer step or a longer wait is never chosen because it would save one later.
- Of the choices that cost the least, the shortest delay wins, and then the fewest steps. Which steps win a tie in all three isn't promised.
- A period of delay that's begun is charged in full, in each gap by itself.
- A job doesn't tolerate a residue that its kind doesn't mention, unless `tolerates_others` says so.
- A step reduces a residue to a stated amount, so repeating it gains nothing.
- The whole of a gap helps residues fade, whether it's spent on steps or not. No wait helps with a deposit that lingers for a number of jobs.
- A step that takes time is a mistake in rules with no price, even if it would fit in every gap or is never needed.
- Rules have no size limit, and a plan is never less than cheapest to save time. The slow inputs that README.md lists are acceptable, so long as it doesn't suggest that every smaller input is quick.
- A strip down over 30 conflicts, a pipe of 34 or 40 sections and a chain of 100 are each planned in a few seconds at most, in whatever order their steps and deposits are listed.
- The line is clean before the first job, and nothing is cleaned after the last.
- A job can start with exactly as much as it tolerates.
- A deposit's time counts from the end of its job, and it's gone at the very moment that the time is up.
- A step reduces every residue that it lists, including those that it wasn't chosen for.
- A partial cleaning is never taken to have left only what has since faded: what a job meets is worked out from just the deposits that linger when it really starts. The same goes for what one job would leave by itself.
- A step's reasons, and a refusal's conflicts, are in no promised order.
- A gap's steps are listed in the order of the rules, and two steps can't share a name. Jobs can.
