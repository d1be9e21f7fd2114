# slackgate
A simulated fixed-priority kernel for a ticket gate. It works out how long its periodic tasks can safely be postponed, and gives that time at once to a passenger's card tap.

Add it to a program with `stet add DIR gates/slackgate`, where DIR is this folder.

## Comparing tap delays
```stet
import gates/slackgate { Comparison, SlackTable, Tap, Task }

fn main() {
  // The first task has the highest priority. Times are in ticks, of whatever length you like.
  tasks = [
    Task { period: 5, budget: 2, deadline: 5 },
    Task { period: 15, budget: 6, deadline: 15 },
  ]
  taps = [Tap { arrival: 1, work: 3 }, Tap { arrival: 16, work: 4 }]

  // The closure says how long each job really takes. The second task's jobs finish a tick early.
  Console.print("{Comparison(SlackTable(tasks), taps, job => [2, 5][job.level])}")
}
```
```text
Delay in ticks  mean  median  99%  worst  not delayed
slack stealing   5.0       0   10     10       1 of 2
background      10.0      10   10     10       0 of 2
```

| Call | What it gives | When it fails |
|-|-|-|
| `SlackTable(tasks)` | An accepted set, with its slack table | A deadline could be missed or is longer than its period, or the table needs more than `max_entries` (4,194,304 unless you pass another) |
| `Run(slack_table, policy, taps, job_time)` | The admitted taps' `finish_times` and `delays`, and each listed tap's `admission(index)`, under `:slack_stealing` or `:background` | The taps aren't in order of arrival, a job that's checked doesn't take from 1 tick up to its budget, a tap is starved, or a tap wouldn't finish before the clock's end |
| `Comparison(slack_table, taps, job_time)` | Two Runs, `slack_stealing` and `background`, which print as above | Either Run fails |
| `Summary.of(run.delays)` | One row's figures, or none if no tap was admitted | Never |

If the budgets fill the whole processor, taps only get the time that jobs give back. Under either policy, a Run fails with `starved` once two whole cycles in a row have passed with a tap waiting throughout, and no tap getting any time, even if a later job would have finished early. It names the oldest unfinished tap. A cycle is the `slack_table.cycle` ticks after which the releases repeat, and cycles are counted from tick 0. You can't change this limit.

### If the table is too large
Periods with few common factors need a huge table, and moving one by a tick can be enough. These tasks run at 1 kHz, 60 Hz and 30 Hz, in microseconds.
```stet
import gates/slackgate { SlackTable, Task }

fn main() {
  for period in [33_333, 33_334] {
    slack_table = SlackTable([
      Task { period: 1_000, budget: 100, deadline: 1_000 },
      Task { period: 16_667, budget: 1_666, deadline: 16_667 },
      Task { period, budget: 3_333, deadline: period },
    ]) catch e {
      Console.print("{period}: {e}")
      continue
    }

    Console.print("{period}: {slack_table.entry_count()} entries")
  }
}
```
```text
33333: the slack table would have more entries than max_entries (4194304); periods that are multiples of one another need far fewer
33334: 1501 entries
```

## Driving the kernel yourself
You play the processor. `decide` says what to run and for how long at most, and `advance` reports how long it ran. When a tap arrives, advance to that time unless it's already `now`, add the tap and ask again.
```stet
import gates/slackgate { Kernel, SlackTable, Task }

fn main() {
  var kernel = Kernel(SlackTable([Task { period: 10, budget: 6, deadline: 10 }]))
  kernel.add_tap()
  Console.print("{kernel.decide()}")
  kernel.advance(3, is_finished: true)
  Console.print("{kernel.decide()}, with a slack of {kernel.slack(0)}")
}
```
```text
Decision { work: tap(0), ticks: 4 }
Decision { work: job(Job { level: 0, number: 0 }), ticks: 6 }, with a slack of 1
```

## Time limits
A tap may have a `limit`, from 1 to 2^32 - 1 ticks. On arrival it gets a promise, which is a tick by which it will have finished. It's admitted if that's at most its arrival plus its limit. Otherwise, or if nothing can be promised, it's turned away, which isn't a failure and changes nothing. A tap with no limit is always admitted, and gets no promise.
```stet
import gates/slackgate { Kernel, Run, SlackTable, Tap, Task }

fn main() {
  slack_table = SlackTable([Task { period: 10, budget: 6, deadline: 10 }])
  taps = [Tap { arrival: 0, work: 5, limit: 10 }, Tap { arrival: 0, work: 5, limit: 11 }]
  run = Run(slack_table, :slack_stealing, taps, _ => 6)
  Console.print("{[run.admission(0), run.admission(1)]}, finishing at {run.finish_times}")

  var kernel = Kernel(slack_table)
  admission = kernel.offer_tap(2, limit: 2) else return Console.print("Turned away")
  Console.print("{admission}, then {kernel.decide()}")
}
```
```text
[none, some(Admission { number: 0, promise: some(11) })], finishing at [11]
Admission { number: 0, promise: some(2) }, then Decision { work: tap(0), ticks: 2 }
```
- **`kernel.offer_tap(work, limit)`** gives the tap's number and any promise, or none if it's turned away. The limit is optional. `work` is the most that the tap needs, so it may finish sooner, and it ends by itself once it has had that much, unless it's granted more. While a tap from `add_tap` is unfinished, every tap with a limit is turned away.
- **`run.admission(index)`** gives the same for a tap in your list. Its number is its place in `finish_times` and `delays`. A failure names a tap by its place in your list.
- **In a Comparison,** each policy admits for itself. If any tap has a limit, the table gains the column "turned away", and its other figures cover the admitted taps.

### How a promise is found
A tap's *whole-budget time* is when it would finish if every unfinished job took its whole budget, and it and the taps ahead took all their work. Background service promises exactly that. It's the first time by which the clock has room for that work and the budgets of all the jobs released so far.

Under slack stealing, a job that finishes early can delay a tap. So the promise is the arrival, plus the taps' work, plus the unused budget of every job that could run first. Those jobs are found a level at a time, from the lowest up:
1. A level's delay is the taps' work, plus the budgets that were counted for the levels below it.
2. A job *blocks* if its slack is less than that delay. The level's counter and its row of the table give the last job that does.
3. That job is over by the end of the last tick that the levels above leave free before its deadline. Every job that's released before then, at its level or above, is counted.

That's exactly the whole-budget time if every counter covers the taps' work, or if each deadline is its period and each period is a multiple of those above. Elsewhere it may be later, but never later than background service would promise. The limit only ends the search early. Nothing can be promised past the clock's end, or on a fully budgeted processor beyond the time that jobs have already given back.

## Asking for more work
If a card has to be read again, its tap can ask for more work and keep its place. `kernel.extend_tap(number, work)` asks for 1 to 2^32 - 1 more ticks. It gives the tap's number and any new promise, or none if it's refused, which isn't a failure and changes nothing.
```stet
import gates/slackgate { Kernel, SlackTable, Task }

fn main() {
  var kernel = Kernel(SlackTable([Task { period: 10, budget: 6, deadline: 10 }]))
  tap = kernel.offer_tap(2, limit: 4) else return Console.print("Turned away")
  kernel.advance(1)
  for work in [2, 1] {
    if kernel.extend_tap(tap.number, work) is some(admission) {
      Console.print("{work} more: {admission}, then {kernel.decide()}")
    } else {
      Console.print("{work} more: refused")
    }
  }
}
```
```text
2 more: Admission { number: 0, promise: some(4) }, then Decision { work: tap(0), ticks: 3 }
1 more: refused
```
Under either policy, a request is granted if all of these hold:
- **It's for the oldest unfinished tap,** running or paused, which was offered with its work. A tap ends as soon as it has had its work, so ask before you advance through its last tick.
- **The tap would have at most 2^32 - 1 ticks to go.**
- **It still meets any limit.** Its promise is worked out again, as for a tap that arrives now at an empty queue with its remaining work plus the amount. That has to be at most its original arrival plus its limit, and replaces the old promise. A tap with no limit still has none.
- **Every tap behind it keeps its promise.** Each of those is worked out again with the added work, and can't be later than the tap was told, whatever its limit. So there's usually only room if a job or a tap has finished early since that promise was made. Where slack stealing's promises aren't exact, this can refuse a request that would have done no harm.

A granted tap may ask again or finish early. Call `decide` again, since the decision allows for the added work, as later offers do.

## The demo
demo/main.stet draws a schedule, simulates a rush hour and gives taps limits. Build it with `stet build demo/main.stet -o tmp/demo`, and `tmp/demo` prints:
```text
A tap (T) arrives at tick 1, among sensor (s) and door (d) jobs.
slack stealing  sTTTsTssddssdddssdddssdd.ss...
background      ssdddssddTssTTTssdddssdd.ss...

A rush hour, in microseconds, from a table of 7 entries.
Delay in ticks     mean  median    99%  worst  not delayed
slack stealing    710.3     385   2237   2493  922 of 3600
background      19028.1    8798  75201  87512   19 of 3600

The same, with a limit of 10 ms on each tap.
Delay in ticks    mean  median   99%  worst  not delayed   turned away
slack stealing   710.3     385  2237   2493  922 of 3600     0 of 3600
background      2182.5    1823  6769   7572   19 of 1107  2493 of 3600

Three slow cards arrive at tick 0, each with a limit of 200 ms.
20000 ticks of work: promised by tick 65200
15000 ticks of work: turned away
5000 ticks of work: promised by tick 97200
```

## How it works
This is Lehoczky and Ramos-Thuel's slack stealing, with a table of differences. Each level has a counter of the delay that it can absorb. The counter falls while the processor serves a tap, runs a lower level or idles. It rises by the unused budget when a job at that level or above finishes early, and by the table's next entry when one of the level's own jobs ends. An entry is four bytes, and a level's row only covers the cycle of that task and those above it, so a period that's a multiple of all those above needs just one.

A counter is kept in parts, so that a step only changes the level that ran. `advance`, and an `add_tap` that starts a queue, make at most one pass over the levels, which adds up the counters only if a tap could spend them. `slack` adds up one counter, and `decide` takes constant time. None of them allocates. `offer_tap` may, since it stores the tap's work, and with a limit it searches as described above. `extend_tap` searches once for each waiting tap that has a promise, and only goes through the queue if one of those is behind the oldest. A Kernel owns its table, so it gets a copy if you use the table afterward. Copies of a Kernel share one.

A Run works out the schedule at each burst of taps from the recent jobs' times, and plays only the burst. It looks back no further than the set's longest *busy spell*, which is the longest that the lowest task's job can take from its release to its end. So its time doesn't grow with the quiet time before or between the taps, and arrivals can be in microseconds since 1970. A Run plays those recent jobs one decision at a time instead, on one core, if the budgets fill the whole processor, if a busy spell can hold more than 65,536 jobs, or to find why it fails.

A bad job time is refused if its job runs while a tap is waiting, or could change any tap's answer. Any other job may go unchecked. The same input always gives the same answer or the same failure, on any number of cores. Your `job_time` is called in no set order, on all cores. It's only asked about jobs that are released before the last tap finishes, and never about a cycle that has no taps.

If any tap has a limit, a Run drives a Kernel through each burst instead, and jumps it from one to the next. For which jobs are asked about, a tap that's turned away counts as finishing on arrival.

## Speed
bench/day.stet is a day at six gates, with 70,000 taps. On four cores it takes about 2.8 s and 16 MB, and on one, 3.8 s.

| Part | Time | What it's mostly spent on |
|-|-|-|
| Six tables, of up to 2.4 million entries | 0.06 s | The two large ones |
| Six Comparisons | 0.26 s | The jobs of one busy spell before each tap |
| Six hours of driving the kernel | 2.4 s | 123 million decisions, at 20 ns each with the caller's own work |

bench/limits.stet gives every tap of that day a limit of 50 ms, and then 200 ms. The six Comparisons take about twice as long as without, and none over three times as long. With 50 ms, slack stealing turns away 75 taps (0.1%) whose whole-budget time meets their limit, and with 200 ms, none.

With a tap always waiting, bench/main.stet measured about 20 ns a decision with 8 levels, and 100 ns with 64. A table of four million entries took 0.02 s to build, and no memory beyond its own 16 MB.

Some extreme sets are slow. If the tasks above leave almost no time free, `SlackTable` and `Task.fits_below` can take 20 s over a task with a deadline near 2^32 ticks. A tap that could arrive during a busy spell costs a Run up to about 40 ns for each job of that spell, and a spell can hold billions. A Run takes a minute or two to fail with `starved` if a cycle has a billion jobs, and about a minute to fail with `clock_ran_out`, which slow/clock.stet checks. A promise usually takes a few microseconds. One that spans millions of jobs can take a few milliseconds, and 0.3 s was measured below tasks that leave one tick free in three million. A granted request costs one promise for each promised tap in the queue, which came to 0.1 s for a million of them with three levels.

## What's proved
**A SlackTable**
- A set is only accepted if each task's deadline is within its period, and the tasks above leave a whole budget free before it. A task that's blamed in a refusal is the first that breaks one of those.
- Every entry is right, in the first cycle and all later ones, and there are at most `max_entries`.

**A Kernel,** whenever taps arrive and however early jobs finish
- **No job misses its deadline.** Each task's next job always has time for the rest of its budget before then. A job only ends when the caller says that it has finished, or it has used its budget.
- **No counter goes below zero,** and none hides any slack. With one more tick of delay, whole budgets wouldn't fit before that level's deadline.
- **Under slack stealing, a waiting tap runs whenever every counter is above zero,** and for no longer than any of them holds. Otherwise it only runs while no job is ready.
- **Taps finish in the order that they were added or admitted.**
- A job only runs once it's released, and while no more urgent one is ready. The processor never idles while a job is ready or a tap is waiting.

**A Kernel's promises**
- **A tap that's given a promise finishes by then,** however early it and the taps ahead finish and whatever they're granted. The promise meets its limit, and only its own granted request replaces it.
- **A tap that's turned away leaves the kernel exactly as it was.** A tap with no limit is never turned away. While a tap of unstated work is unfinished, every tap with a limit is.
- When all the waiting work is stated, background service promises the first tick with room for that work and every budget released by then. It only turns the tap away if that's past its limit or the clock's end.
- From the same state, slack stealing admits every tap that background service would, and promises no later. If every counter covers the waiting work, it promises no delay beyond that work.

**A Kernel's requests for more work**
- **An offered tap never gets more than its stated work plus what it was granted,** and it ends exactly when it has had that much or the caller says that it has finished.
- **A refused request leaves the kernel exactly as it was.**
- A granted request is for the oldest unfinished tap, adds just the amount to its stated work, and changes no other tap or job. Any new promise follows the rules above for a tap at an empty queue, within its original limit.
- If the oldest tap's work was stated, its request is only refused for leaving too many ticks to go, or for lack of time. It isn't refused for lack of time if background service could still meet its limit and every promise behind it. Slack stealing also counts a tap as on time if every counter covers the work up to its own, and that work alone ends in time.

It isn't proved that a tap would really have been late when slack stealing turns it away or refuses a request. Its promises can be cautious, as "How a promise is found" explains.

Neither a SlackTable nor a Kernel can panic, except at the checks of a caller that are listed below.

**A Run or a Comparison**
- **No tap's finish time is after its promise,** which meets its limit. Only taps with limits are turned away or promised anything.
- Each admitted tap has one finish time, and its delay is that time less its arrival and its work.
- It fails with `out_of_order` exactly if its taps aren't in order of arrival, and `bad_job_time` only blames a job whose time is out of range.

A Run usually skips from one burst of taps to the next. Within a burst, under slack stealing:
- No job is late and no counter is below zero.
- A job only runs ahead of a waiting tap while some counter is zero. A tap gets all of its work that every counter allows, and no more.
- Each tap finishes at least its own work after it arrived, and after the one ahead of it finished. Over a whole Run, with limits or without, that order is checked on every call and not proved.

**It isn't proved that a Run gives the same answers as a Kernel that's driven through every decision.** The state that a burst starts from is proved safe, but only tested to be the right one. So a Run's exact finish times and promises, and which taps it turns away, are only tested, under either policy.

Stet proves a Run's claims for the `job_time` functions that this folder passes, and a caller's `stet prove` proves any that it relies on.

Every loop in the package ends, if your `job_time` does, and nothing overflows or reads out of range. The claims are beside the code, and the lemmas are in proofs/, where safety.stet has the main argument, and quotas.stet the one for promises.

## What's checked at run time
Each of these panics.
- A number is outside its type's range, such as 0 ticks for `advance`, a budget, a tap's work or limit, or a request for more. `Ticks.of(n)` tests one first. A Tap's `arrival` is from 0 to 2^56.
- A Kernel's caller advances further than a decision allows, asks for the slack of a level that doesn't exist, or adds or offers more than 2^56 taps.
- A caller asks a Run for the admission of a tap that wasn't in its list.
- A Kernel's caller advances it past the clock's end, which is just short of tick 2^63.
- The taps of a Run finish out of order. That's checked on every call that plays bursts, since it isn't proved from one burst to the next, or for background service. With limits, it's only unproved between the parts of the list that go to different cores.
- A burst finds the processor idle, or a Run resumes a job that had finished.

The last two would be bugs in this package. Working out a burst's state also recurses, at most once for each level, and the stack is checked.

## What's only tested
- **A Run's finish times are the right ones.** They match a model that has no table and finds the slack by trying each delay. Skipping the quiet time gives the same times as playing every decision.
- **Stealing never makes a tap finish later than background service of the same admitted taps would.**
- **For the same admitted taps and good job times, both policies starve the same tap or none.**
- Promises match the whole-budget times of a model that plays every tick, under background service, and under slack stealing with periods that divide each other. Slack stealing's promise doesn't depend on the limit.
- A granted tap's promise is the very one that a new tap with that work would get. Under background service, and under slack stealing with periods that divide each other, a request is refused for lack of time exactly if whole budgets would then make a tap late.
- While no tap behind it has a promise, a request takes no longer in a long queue.
- A Run with limits admits, promises and finishes as a driven Kernel does, and gives the same results without the taps that it turned away.
- In the benchmark's day, at most 1% of each gate's taps are turned away although their whole-budget time meets their limit. test/day_with_limits.stet checks that.
- When a Run fails with `starved` or `clock_ran_out` and which tap it names, and which jobs it asks `job_time` about. None of those is released more than the longest period before a tap arrives, or twice that after it ends. test/late_day.stet runs the last day that a tap can name.
- **No tap's answer rests on a bad job time,** and no tap waits for a job that has one.
- A set is only refused as too large if its table would be.
- A decision lasts for as long as it could. With up to a dozen levels and periods of any length, the kernel makes the same decisions as a plain one that updates every counter at each step.
- The summaries' figures are right.

That a decision takes one pass over the levels is neither proved nor tested. bench/main.stet measures its time, and bench/limits.stet what limits cost.

The claims about refusals, entries and hidden slack measure free time by a formula, `free_before` in task.stet. The tests check it against the model, which plays every tick. They cover every pattern of taps and early finishes for every accepted set of up to three tasks with periods up to 6, and for random sets of up to five.
