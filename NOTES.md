# Notes

## Open questions
SPEC.md is silent on these, so each has the answer that the package gives today.
- **May tasks start at different times, or have a deadline later than their period?** No. Every task releases its first job at tick 0, and a set with such a deadline is refused.
- **Who sets the priorities?** The caller does, by the order of the list. The package doesn't look for an order that would work.
- **Does a tap's delay include its own work?** No. A tap that's served at once, without a break, has a delay of 0.
- **Must a Run refuse a bad time for a job that can't affect any tap?** Yes, if the job is in a tap's cycle and runs before that tap finishes. Those checks are most of a Comparison's time when the cycle is long. With periods of 4, 1,000,003 and 4,000,000,000, one tap at tick 2^50 needs 2^48 of them, which would take hours. The alternative is to check only the jobs that can affect a tap, and miss other bad times.
- **When should a Run give up on a tap, if the budgets fill the whole processor?** It accepts such a set, and fails with `starved` once a waiting tap has had no time for two cycles, even if a later job would have finished early. So with two tasks whose jobs each finish early half the time, a run of 1,000 taps fails, though a Kernel would serve them all. The alternative is a limit that the caller sets. With no limit, a Run might never end.

## Rules that must always hold
1. Serving taps never makes a periodic job in an accepted set miss its deadline.
2. A waiting tap runs immediately whenever every level has slack left.
3. Taps finish in the order that they arrived.
4. No slack counter ever goes below zero.
5. No slack is hidden: a level's counter is all the delay that it can absorb, including the time that jobs gave back by finishing early.
6. No tap finishes later than it would have under background service.
7. A set is only refused as too slow if one of its jobs really could miss a deadline.

## Other rules
- A period, a budget, a deadline and a tap's work are each from 1 to 2^32 - 1 ticks, and so is a decision.
- The clock ends at tick 2^63 - 2^34 + 3. A Run that would pass it fails with `clock_ran_out`, and names the first tap that hasn't finished.
- A job that finishes exactly at its deadline is on time.
- A job ends when it has used its budget, even if the caller doesn't say that it's finished.
- Taps that arrive in the same tick are served in the order that they're listed or added.
- A tap that runs out of slack is paused, and keeps its place in the queue.
- A tap takes whatever slack there is at once, even in the rare case where waiting would finish it sooner. So a tap can finish earlier because another came before it.
- A Run may ask `job_time` about a job that has been released but hasn't run yet, or about jobs after a bad one. A bad time for those is ignored, but a panic isn't.
- The median and the 99th percentile go by nearest rank.
