# Notes

## Open questions about the spec
None.

## Rules that must always hold
1. At the start times that the plan gives, every gap's steps fit, and no job starts with more of a residue than it tolerates, even when the source was several jobs back.
2. No gap wastes anything. No chosen step could be dropped with the next job still starting at the same moment. Of the delays that the rules allow, none would let that job start sooner with those steps, and none would cost less for the gap with any steps.
3. Every step names the earlier job and the later job that made it necessary. If any one job would leave too much by itself, so would the job that's named.
4. Valid input that could be run safely gets a plan. Otherwise a residue that can't be removed, by steps or by any wait that the rules allow, is reported with its source, and one that can is never reported so.
5. Adding jobs at the end changes nothing about the earlier gaps, not even which jobs are named.
6. No gap is ever shortened. With no price for delay no job is ever delayed, and with a block every delay is a whole number of blocks.
7. With no price for delay, no sum of amounts or times makes planning panic.
8. A program that adds the package and plans with it can be released, with no extra work from its author.
9. Following README.md's advice on setups gets the right setup fitted before each job that needs a change, and no other.

## Other rules
- The line is clean before the first job, and nothing is cleaned after the last.
- A job can start with exactly as much as it tolerates.
- A deposit's time counts from the end of its job, and it's gone at the very moment that the time is up. No wait helps with a deposit that lingers for a number of jobs.
- A step reduces every residue that it lists, including those that it wasn't chosen for.
- Jobs can share a name.
- A step's reasons, and a refusal's conflicts, are in no promised order.
- Rules have no size limit, and a plan is never less than cheapest to save time. The slow inputs that README.md lists are acceptable, so long as it doesn't suggest that every smaller input is quick.
- A strip down over 30 conflicts, a pipe of 34 or 40 sections and a chain of 100 are each planned in a few seconds at most, in whatever order their steps and deposits are listed.
