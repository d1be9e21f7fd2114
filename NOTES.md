# Notes

## Open questions
- **Must a caller's pattern that names every field of a Tap or a Run still build?** Each type gains a field with a default, so code that makes, reads, compares or prints one is unchanged. But Stet makes a pattern such as `Tap { arrival, work } = tap` add `..`. No caller in this folder has one. The alternative is a second Tap, Run and Comparison, just for limits.

## Rules that must always hold
1. Serving taps never makes a periodic job in an accepted set miss its deadline.
2. A waiting tap runs immediately whenever every level has slack left.
3. Admitted taps finish in the order that they arrived.
4. No slack counter ever goes below zero.
5. No slack is hidden: a level's counter is all the delay that it can absorb, including the time that jobs gave back by finishing early.
6. No tap finishes later than it would have under background service of the same admitted taps.
7. A set is only refused as too slow if one of its jobs really could miss a deadline.
8. An admitted tap finishes by its promise, however early jobs and taps finish, and whatever arrives later.
9. A tap that's turned away changes nothing for any other tap or job.

## Other rules
- Every task releases its first job at tick 0, and a set with a deadline later than its period is refused.
- The caller sets the priorities, by the order of the list. The package doesn't look for an order that would work.
- A tap's delay leaves out its own work. A tap that's served at once, without a break, has a delay of 0.
- A Run refuses a bad time for any job that's in a tap's cycle and runs before that tap finishes, even if it can't affect a tap, and however long those checks take. A tap that's turned away counts as finishing on arrival.
- If the budgets fill the whole processor, a Run fails with `starved` once a waiting tap has had no time for two cycles, even if a later job would have finished early. The caller can't change that.
- A period, a budget, a deadline, a tap's work and its limit are each from 1 to 2^32 - 1 ticks, and so is a decision.
- The clock ends at tick 2^63 - 2^34 + 3. A Run that would pass it fails with `clock_ran_out`, and names the first tap that hasn't finished. No later tick can be promised, so a tap that would need one is turned away.
- A tap with a limit is admitted exactly if its promise is at most its arrival plus its limit. The promise doesn't depend on the limit, and is never later than background service would promise from the same state.
- The promise is the tap's whole-budget time under background service, if every counter covers all the waiting work, or if each deadline is its period and each period is a multiple of those above.
- A tap with no limit is always admitted, and gets no promise. While a tap of unstated work is unfinished, every tap with a limit is turned away.
- A job that finishes exactly at its deadline is on time.
- A job ends when it has used its budget, and an offered tap when it has had its work, even if the caller doesn't say that it's finished.
- Taps that arrive in the same tick are admitted and served in the order that they're listed, added or offered.
- A tap that runs out of slack is paused, and keeps its place in the queue.
- A tap takes whatever slack there is at once, even in the rare case where waiting would finish it sooner. So a tap can finish earlier because another came before it.
- A Run may ask `job_time` about a job that has been released but hasn't run yet, or about jobs after a bad one. A bad time for those is ignored, but a panic isn't.
- The median and the 99th percentile go by nearest rank.
