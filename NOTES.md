# Notes

## Rules that must always hold
1. Serving taps never makes a periodic job in an accepted set miss its deadline.
2. A waiting tap runs immediately whenever every level has slack left.
3. Admitted taps finish in the order that they arrived.
4. No slack counter ever goes below zero.
5. No slack is hidden: a level's counter is all the delay that it can absorb, including the time that jobs gave back by finishing early.
6. No tap finishes later than it would have under background service of the same admitted taps, with the same work.
7. A set is only refused as too slow if one of its jobs really could miss a deadline.
8. An admitted tap finishes by its promise, however early jobs and taps finish, and whatever arrives later or is granted to another tap. Only its own granted request replaces its promise.
9. A tap that's turned away changes nothing for any other tap or job.
10. An offered tap never gets more than its stated work plus what it was granted.
11. A refused request for more work changes nothing.
12. A tap's answer never rests on a bad job time.
13. For the same admitted taps and good job times, slack stealing starves one exactly if background service does, and names the same tap.

## Other rules
- Every task releases its first job at tick 0, and a set with a deadline later than its period is refused.
- The caller sets the priorities, by the order of the list. The package doesn't look for an order that would work.
- A tap's delay leaves out its own work. A tap that's served at once, without a break, has a delay of 0.
- A Run refuses a bad time if its job runs while a tap is waiting, or if another time within its budget could change a tap's answer. It may also refuse one for another job that runs near a tap, so of several bad jobs it needn't name the earliest.
- A period, a budget, a deadline, a tap's work, its limit and a request for more work are each from 1 to 2^32 - 1 ticks, and so is a decision.
- The clock ends at tick 2^63 - 2^34 + 3. A Run that would pass it fails with `clock_ran_out`, and names the first tap that hasn't finished. No later tick can be promised, so a tap that would need one is turned away, and a request that would is refused.
- A tap with a limit is admitted exactly if its promise is at most its arrival plus its limit. The promise doesn't depend on the limit, and is never later than background service would promise from the same state.
- The promise is the tap's whole-budget time under background service, if every counter covers all the waiting work, or if each deadline is its period and each period is a multiple of those above.
- A tap with no limit is always admitted, and gets no promise. While a tap of unstated work is unfinished, every tap with a limit is turned away.
- Only the oldest unfinished tap can get more work, running or paused, and only if it was offered with its work. A request for any other number is refused, even a negative one, and so is one that would leave the tap more than 2^32 - 1 ticks to go.
- A tap with a limit is only granted more if a tap that arrived now at an empty queue, with its remaining work plus the amount, would be promised at most its original arrival plus its limit. That promise replaces its old one, even if it's earlier. A tap with no limit still gets none.
- A request is also refused if a tap behind has a promise, and working that out again with the added work gives a later tick than it was told, or none. Where slack stealing's promises aren't exact, that can refuse a request that would have done no harm. Any other request is granted.
- A granted tap keeps its number and its place, and may ask again or finish early. The next decision and later offers allow for its added work.
- A job that finishes exactly at its deadline is on time.
- A job ends when it has used its budget, and an offered tap when it has had its work and all that it was granted, even if the caller doesn't say that it's finished.
- Taps that arrive in the same tick are admitted and served in the order that they're listed, added or offered.
- A tap that runs out of slack is paused, and keeps its place in the queue.
- A tap takes whatever slack there is at once, even in the rare case where waiting would finish it sooner. So a tap can finish earlier because another came before it.
- A Run may ask `job_time` about a job that has been released but hasn't run yet, or about jobs after a bad one. A bad time for those is ignored, but a panic isn't.
- The median and the 99th percentile go by nearest rank.
