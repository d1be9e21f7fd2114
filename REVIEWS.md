# Reviews

## 2027-01-08, at 0abbfc2
**No bug found.**

### What I tried
Everything ran from a separate program that added the package.
- README.md's four examples print what it shows.
- 400,000 driven kernels of up to 12 tasks, under both policies, mixing added taps, offers, limits, requests and early finishes. Each tick matched a new model that finds slack by trial. No deadline or promise was broken in 7.6 million grants, and promises and refusals were exact under background service and for periods that divide each other.
- About 300,000 lists of up to 200 taps, with many ties, periods up to 2^32 - 1 and full processors. Both Runs and the Comparison matched a driven Kernel. With a bad job time planted, they failed or succeeded as it did. Without one, `job_time` was never asked about a job after the last tap, or in a cycle with no tap.
- No tasks, no taps, 1,000 levels, a million taps at tick 2^56, a day in microseconds since 1970, and offers and requests in the clock's last five ticks.

### For the owner to decide
Each of these was seen, and follows from a documented rule or a public type.
1. **A card usually can't be read again if a promised tap is behind it,** however loose the limits are. With one task of period 10, budget 6 and deadline 10, offer work 2 and then work 1, each with limit 1,000. One more tick for the first is refused, though the ticket's rules would grant it. This is the open question in NOTES.md. At the benchmark's fifth gate, with ten taps a second and limits of 200 ms, 16 of the 22 requests for 2 ms that had a tap behind were refused. At one tap a second, none of 350 had one behind.
2. **Requests make a long queue slow,** since each goes through all of it. At that gate, 40,000 taps at 20 a second, each with limit 2^32 - 1, build a queue of over 5,000. They take 2 s, or 166 s if one in ten asks for 2 ms more. With limits of 200 ms the queue stays short, and that takes 0.4 s. It also happens with no promises: 140,000 taps that are queued at once without limits take 25 s if each asks once, while a million that never ask take 0.1 s.
3. **Slack stealing can refuse work that fits with whole budgets,** if periods don't divide each other or deadlines are short. In such random sets it refused 0.6% of the requests that fitted. An early finish might have made some of those late.
4. **A Run's tap can't arrive after tick 2^56,** though the clock runs to nearly 2^63. Arrivals in nanoseconds since 1970 panic as the Tap is made. README.md didn't give that limit.

I also saw three documented costs. A full processor fails with `starved` though its third job would have left time. Adding an hourly task to the second gate makes its day's Comparison take 0.6 s with a budget of 10 s, and 7 s with one of 20 s. A bad job time at the end of the fifth gate's day takes 10 s to report.

## 2027-01-08, at 8631703
**No bug found.** This looked where the review above didn't.

### What I tried
Everything ran from separate programs that added the package.
- `stet release` of three of README.md's examples, and of a caller whose `job_time` reads the tasks, a recording or a Map, or has a loop that isn't proved to end. Each was released and ran.
- 13,500 sets of up to 115 tasks, with 6.9 million taps in lists of up to 3,000, in a release build. They had short deadlines, priorities out of the order of their periods, and budgets raised to the most that's accepted. About 800 had a busy spell of over 65,536 jobs. With limits and without, both Runs and the Comparison matched a driven Kernel. Leaving out the taps that stealing turned away changed no finish time, and stealing never finished a tap later than background service.
- The same sets with every length multiplied up to the 32-bit limit, and the taps moved by whole cycles to just before tick 2^56. Every finish time and promise scaled and moved exactly.
- The benchmark's six gates compared at once on threads, and one compared again after `job_time` had panicked. The answers were the same.
- A table of 200 million entries, 10,000 levels, job times at both ends of an Int, and printing a Run of 100,000 taps. 3,000 summaries of delays up to 2^62 matched a count.

### For the owner to decide
Each of these was seen. The first two follow from rules in NOTES.md that the owner has confirmed, so I don't call them bugs.
1. **One tap can take minutes, if its arrival is a time since 1970.** To the benchmark's fifth gate, add a last task with a period and deadline of 60,000,000 (once a minute) and a budget of 1,000. A Run of one tap of work 5,000 at tick 1,799,366,400,000,000, which is this review's date in microseconds, took 289 s on four cores. At tick 28,800,000,000, which is 8:00 counted from midnight, it took 0.2 s. The cycle is 674 days, and a Run checks all 185 billion of its jobs before the tap. README.md could tell callers to count from the start of their own day.
2. **Slack stealing can fail with `starved` where background service succeeds,** which sits badly with rule 6 in NOTES.md. Take two tasks of period 10, budget 5 and deadline 10, and one tap of work 2 at tick 0. Job 0 of the first task and job 2 of the second take 4 ticks, and the rest take 5. The background Run finishes the tap at 30, and so does a driven Kernel that steals. The stealing Run fails, and so the Comparison does too. Stealing gives the tap its first tick sooner, at 4, which makes the wait for its second longer than two cycles. This needs budgets that fill the whole processor.
3. **Three ordinary rates can be too many for the default table.** Tasks at 1 kHz, 60 Hz and 30 Hz, with periods of 1,000, 16,667 and 33,333 and a tenth of the processor each, are refused as `too_large`. With 33,334 for the last, they need 1,501 entries. Neither the refusal nor README.md suggests rounding a period.

Building a table also slows with the square of its levels, to about 1 s for 10,000 and 26 s for 50,000. No gate would have so many.
