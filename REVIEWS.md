# Reviews

## 2027-01-08, at 0abbfc2
**No bug found.**

### What I tried
Everything ran from a separate program that added the package.
- README.md's four examples print what it shows.
- 400,000 driven kernels of up to 12 tasks, under both policies, mixing added taps, offers, limits, requests and early finishes. Each tick matched a new model that finds slack by trial. No deadline or promise was broken in 7.6 million grants, and promises and refusals were exact under background service and for periods that divide each other.
- About 300,000 lists of up to 200 taps, with many ties, periods up to 2^32 - 1 and full processors. Both Runs and the Comparison matched a driven Kernel. With a bad job time planted, they failed or succeeded as it did. Without one, `job_time` was never asked about a job after the last tap, or in a cycle with no tap.
- No tasks, no taps, 1,000 levels, a million taps at tick 2^56, a day in microseconds since 1970, and offers and requests in the clock's last five ticks.

### For the owner to decide
Each of these was seen, and follows from a documented rule or a public type.
1. **A card usually can't be read again if a promised tap is behind it,** however loose the limits are. With one task of period 10, budget 6 and deadline 10, offer work 2 and then work 1, each with limit 1,000. One more tick for the first is refused, though the ticket's rules would grant it. This is the open question in NOTES.md. At the benchmark's fifth gate, with ten taps a second and limits of 200 ms, 16 of the 22 requests for 2 ms that had a tap behind were refused. At one tap a second, none of 350 had one behind.
2. **Requests make a long queue slow,** since each goes through all of it. At that gate, 40,000 taps at 20 a second, each with limit 2^32 - 1, build a queue of over 5,000. They take 2 s, or 166 s if one in ten asks for 2 ms more. With limits of 200 ms the queue stays short, and that takes 0.4 s. It also happens with no promises: 140,000 taps that are queued at once without limits take 25 s if each asks once, while a million that never ask take 0.1 s.
3. **Slack stealing can refuse work that fits with whole budgets,** if periods don't divide each other or deadlines are short. In such random sets it refused 0.6% of the requests that fitted. An early finish might have made some of those late.
4. **A Run's tap can't arrive after tick 2^56,** though the clock runs to nearly 2^63. Arrivals in nanoseconds since 1970 panic as the Tap is made. README.md didn't give that limit.

I also saw three documented costs. A full processor fails with `starved` though its third job would have left time. Adding an hourly task to the second gate makes its day's Comparison take 0.6 s with a budget of 10 s, and 7 s with one of 20 s. A bad job time at the end of the fifth gate's day takes 10 s to report.
