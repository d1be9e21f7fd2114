# Notes

## Rules that must always hold
1. Serving taps never makes a periodic job in an accepted set miss its deadline.
2. Under slack stealing, a waiting tap runs immediately whenever every level has slack left.
3. Admitted taps finish in the order that they arrived.
4. A level's slack counter never goes below zero, and hides no slack. It's all the delay that the level can absorb, including the time that jobs gave back by finishing early.
5. No tap finishes later than it would have under background service of the same admitted taps, with the same work.
6. For the same admitted taps and good job times, slack stealing starves one exactly if background service does, and names the same tap.
7. A set is only refused as too slow if one of its jobs really could miss a deadline.
8. An admitted tap finishes by its promise, however early jobs and taps finish, and whatever arrives later or is granted to another tap. Only its own granted request replaces its promise.
9. A tap that's turned away, or a request for more work that's refused, changes nothing.
10. An offered tap never gets more than its stated work plus what it was granted.
11. A tap's answer never rests on a bad job time.

## Other rules
- The package doesn't look for an order of priorities that would make a set fit.
- A job that finishes exactly at its deadline is on time.
- A decision lasts from 1 to 2^32 - 1 ticks.
- Taps that arrive in the same tick are admitted and served in the order that they're listed, added or offered.
- A tap that runs out of slack is paused, and keeps its place in the queue.
- A tap takes whatever slack there is at once, even in the rare case where waiting would finish it sooner. So a tap can finish earlier because another came before it.
- A request for a number that no waiting tap has is refused, and doesn't panic, even if the number is negative.
- A granted request's promise replaces the old one even if it's earlier.
- A Run may refuse a bad time for any job that runs near a tap, so of several bad jobs it needn't name the earliest.
- A Run may ask `job_time` about a job that has been released but hasn't run yet, or about jobs after a bad one. A bad time for those is ignored, but a panic isn't.
- The median and the 99th percentile go by nearest rank.
