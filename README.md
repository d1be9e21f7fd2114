# slackgate
A ticket gate has to run its sensors and doors on time, yet passengers want their card taps answered at once. This package simulates the gate's kernel. It works out how long the periodic tasks can safely be postponed, and gives that time to the taps. You can use it to find how long passengers would wait, or drive the kernel from a simulation of your own.

## Terms
- Time is counted in **ticks**, which can be of any length that you like.
- A **task** releases a **job** at tick 0, and then once every **period**. The job runs for at most the task's **budget**, and has to finish within its **deadline**, which is counted from its release.
- You list the tasks in order of priority. A task's **level** is its place in that list, and level 0 is the most urgent.
- A **cycle** is the time after which the releases of all the tasks repeat.
- A **tap** arrives at some tick, and needs some ticks of **work**. Its **delay** is the time that it spends waiting, which leaves out its own work.
- A level's **slack** is how long it could be held up without missing a deadline. The kernel keeps a counter of it for each level.
- There are two **policies**. Under **slack stealing**, a waiting tap runs ahead of the jobs whenever every level has slack. Under **background service**, it only runs when no job is ready.

## Comparing tap delays
Create a program and add the package to it. Here DIR is the path of this folder.
```sh
stet new my_gate tool empty
cd my_gate
stet add DIR gates/slackgate
```
Then put this in src/main.stet, and run it with `stet run`.
```stet
import gates/slackgate { Comparison, Job, SlackTable, Tap, Task }

// How long each job really takes. The second task's jobs finish a tick early.
fn job_time(job: Job) -> Int { [2, 5][job.level] }

fn main() {
  tasks = [
    Task { period: 5, budget: 2, deadline: 5 },
    Task { period: 15, budget: 6, deadline: 15 },
  ]
  taps = [Tap { arrival: 1, work: 3 }, Tap { arrival: 16, work: 4 }]
  Console.print("{Comparison(SlackTable(tasks), taps, job_time)}")
}
```
```text
Delay in ticks  mean  median  99%  worst  not delayed
slack stealing   5.0       0   10     10       1 of 2
background      10.0      10   10     10       0 of 2
```
- `SlackTable(tasks)` checks that the tasks can meet their deadlines, and works out their slack in advance.
- `Run(slack_table, policy, taps, job_time)` gives the taps' `finish_times` and `delays` under `:slack_stealing` or `:background`.
- `Comparison(slack_table, taps, job_time)` holds both Runs, as `slack_stealing` and `background`, and prints as above.
- `Summary.of(run.delays)` gives the figures of one row, or none if there are no delays.

"Limits and failures" says when these calls fail. For a longer example, run `stet run demo/main.stet` in this folder. It draws a schedule and simulates a rush hour.

**Put the logic of your `job_time` in a named function.** Pass that function, or a closure that only calls it, such as `job => job_time(tasks, job)`. Your program's proof includes some of this package's claims, which are proved again for your `job_time`. An `if` or a panic that's written in the closure can make that proof fail, or make a release take minutes in place of seconds.

## Driving the kernel yourself
Your program plays the processor. `decide` says what to run and for how long at most, and `advance` reports how long it ran. When a tap arrives, advance to that time unless it's already `kernel.now`, add the tap and ask again. A Kernel steals slack unless you pass it `:background`.
```stet
import gates/slackgate { Kernel, SlackTable, Task }

fn main() {
  var kernel = Kernel(SlackTable([Task { period: 10, budget: 6, deadline: 10 }]))
  kernel.add_tap()
  Console.print("{kernel.decide()}")
  kernel.advance(3, is_finished: true)
  Console.print("{kernel.decide()}, with a slack of {kernel.slack(0)}")
}
```
```text
Decision { work: tap(0), ticks: 4 }
Decision { work: job(Job { level: 0, number: 0 }), ticks: 6 }, with a slack of 1
```

## Promising when a tap will finish
A tap may have a `limit` on the ticks from its arrival to its end. On arrival it gets a **promise**, which is a tick by which it will have finished, and it's admitted if that meets its limit. Otherwise, or if nothing can be promised, it's turned away, which isn't a failure and changes nothing. A tap with no limit is always admitted, and gets no promise.
```stet
import gates/slackgate { Kernel, Run, SlackTable, Tap, Task }

fn main() {
  slack_table = SlackTable([Task { period: 10, budget: 6, deadline: 10 }])
  taps = [Tap { arrival: 0, work: 5, limit: 10 }, Tap { arrival: 0, work: 5, limit: 11 }]
  run = Run(slack_table, :slack_stealing, taps, _ => 6)
  Console.print("{[run.admission(0), run.admission(1)]}, finishing at {run.finish_times}")

  var kernel = Kernel(slack_table)
  admission = kernel.offer_tap(2, limit: 4) else return Console.print("Turned away")
  Console.print("{admission}")

  // The tap asks for 2 more ticks, and then for 1 that would take it past its limit.
  Console.print("{[kernel.extend_tap(admission.number, 2), kernel.extend_tap(admission.number, 1)]}")
}
```
```text
[none, some(Admission { number: 0, promise: some(11) })], finishing at [11]
Admission { number: 0, promise: some(2) }
[some(Admission { number: 0, promise: some(4) }), none]
```
- `kernel.offer_tap(work, limit)` gives the tap's number and any promise, or none if it's turned away. The limit is optional. The tap may finish early, and otherwise ends by itself once it has had its work. While a tap from `add_tap` is unfinished, every tap with a limit is turned away.
- `run.admission(index)` gives the same for a tap in your list. Its number is its place in `finish_times` and `delays`, which only cover the admitted taps.
- In a Comparison, each policy admits taps for itself, and if any tap has a limit, the table gains the column "turned away".

Background service promises the tap's **whole-budget time**. That's when it would finish if every job took its whole budget, and it and the taps ahead took all their work. Slack stealing promises its own whole-budget time if every level has the slack for all that work, or if each deadline is its period and each period is a multiple of those above. Elsewhere its promise may be later, since a job that finishes early can delay a tap. So it can turn away a tap, or refuse more work, that would have fitted. If the budgets fill the processor, only the time that jobs have already given back can be promised.

### Asking for more work
If a card has to be read again, `kernel.extend_tap(number, work)` asks for more ticks for its tap. It gives the tap's number and any new promise, or none if it's refused, which changes nothing. A request is granted exactly if all of these hold:
- It's for the oldest unfinished tap, running or paused, and that tap came from `offer_tap`. A tap ends as soon as it has had its work, so ask before you advance through its last tick.
- The tap would have at most 2^32 - 1 ticks to go.
- The tap still meets any limit, counted from its original arrival. Its promise is worked out again, as for a tap that arrives now at an empty queue with its remaining work plus the amount, and replaces the old one. A tap with no limit still has none.
- Every tap behind it keeps its promise. Each of those is worked out again with the added work, and can't be later than the tap was told, whatever its limit. So there's usually only room if a job or a tap has finished early since then.

A granted tap keeps its number and its place, and may ask again or finish early. Call `decide` again, since the decision allows for the added work, as later offers do.

## What's proved
**A SlackTable** only accepts a set if each deadline is within its period, and the tasks above leave a whole budget free before it. A refusal that blames a task names the first that breaks one of those rules. Every entry of the table is right, in every cycle, and there are at most `max_entries`.

**A Kernel** keeps these rules, whenever taps arrive and however early jobs and taps finish.
- **No job misses its deadline.** A job ends exactly when you say that it has finished, or it has used its budget.
- **No slack counter goes below zero,** and none hides any slack.
- **Under slack stealing, a waiting tap runs whenever every counter is above zero,** and for no longer than any of them holds. Otherwise it only runs while no job is ready.
- **Taps finish in the order that they were added or admitted.**
- A job only runs once it's released, and while no more urgent one is ready. The processor never idles while a job is ready or a tap is waiting.
- **A tap finishes by its promise,** which meets its limit. Only its own granted request replaces that promise.
- An offered tap never gets more than its stated work plus what it was granted. It ends exactly when it has had that much, or you say that it has finished.
- Turning a tap away or refusing a request leaves the kernel exactly as it was. A tap with no limit is never turned away, and one with a limit always is while a tap from `add_tap` is unfinished.
- Otherwise, background service promises the first tick with room for the waiting work and every budget released by then. It only turns the tap away if that's past its limit or the clock's end.
- From the same state, slack stealing admits every tap that background service would, and promises no later. If every counter covers the waiting work, it promises no delay beyond that work.
- A granted request adds just that amount to the oldest tap's work, and changes no other tap or job. Any new promise follows the same rules as a first one.
- A request that meets the first two conditions above isn't refused if background service could still meet the tap's limit and every promise behind it. Slack stealing also counts a tap as on time if every counter covers the work up to its own, and that work alone ends in time.

**A Run or a Comparison** keeps these rules. They're proved for the `job_time` functions in this folder, and not for every one that you could pass.
- **No tap's finish time is after its promise,** which meets its limit. Only taps with limits are turned away or promised anything.
- Each admitted tap has one finish time, and its delay is that time less its arrival and its work.
- It fails with `out_of_order` exactly if its taps aren't in order of arrival, and `bad_job_time` only blames a job whose time is out of range.
- While it steals slack for a tap, no job is late and no counter is below zero. A job only runs ahead of that tap while some counter is zero.

That a Run's taps finish in order is checked on every call, and isn't proved for the whole Run. It also checks that it never idles while it serves a burst of taps or resumes a finished job, and panics if any of those checks fails, which would be a bug here. It recurses at most once for each level.

Every loop in the package ends, if your `job_time` does, and nothing overflows or reads out of range. A SlackTable or a Kernel only panics at a caller's mistake that "Limits and failures" lists.

## What's only tested
- **A Run's exact finish times and promises, and which taps it turns away, are only tested.** A Run jumps over the time between taps, to a state that's proved to be safe but not to be the right one. Its answers match those of a Kernel that's driven through every decision. The times also match a model that plays every tick, and finds the slack by trying each delay.
- **Stealing never makes a tap finish later than background service of the same admitted taps would.**
- For the same admitted taps and good job times, both policies starve the same tap or none.
- No tap's answer rests on a bad job time, and no tap waits for a job that has one.
- Promises match the model's whole-budget times where this page says that they do. Under background service, or with periods that divide each other and equal their deadlines, a request is only refused for lack of time if whole budgets would make a tap late. A promise doesn't depend on the limit, and a granted tap's is the very one that a new tap with that work would get.
- A Run gives the same results without the taps that it turned away.
- In the benchmark's day, at most 1% of each gate's taps are turned away although their whole-budget time meets their limit.
- A Run fails with `starved` or `clock_ran_out`, and asks `job_time` about jobs, as the next section says.
- A set is only refused as too large if its table would be.
- A decision lasts for as long as it could.
- While no tap behind it has a promise, a request takes no longer in a long queue.
- A Summary's figures are right.
- The proofs measure free time by a formula, `free_before` in task.stet, which is tested against the model. Those tests cover every pattern of taps and early finishes for every accepted set of up to three tasks with periods up to 6, and for random sets of up to five.

That a decision takes one pass over the levels is neither proved nor tested, though bench/main.stet measures its time.

## Limits and failures
**A caller's mistake panics** if it breaks one of these limits.
- A period, a budget, a deadline, a tap's work or limit, a request and an `advance` are each from 1 to 2^32 - 1 ticks. `Ticks.of(n)` tests a number first.
- A Tap's `arrival` is from 0 to 2^56, so it can be in microseconds since 1970. A Kernel takes up to 2^56 taps.
- You can't advance further than the decision allows, or past the clock's end at tick 2^63 - 2^34 + 3. No later tick is ever promised.
- You can't ask for the slack of a level that doesn't exist, or the admission of a tap that wasn't listed.

**A SlackTable fails** if a deadline is longer than its period or could be missed. It also fails if it would need more than `max_entries` entries of four bytes, which is 4,194,304 unless you pass another number, up to 2^30. Periods with few common factors need a huge table, and moving one by a tick can be enough. Periods of 1,000, 16,667 and 33,333 are refused, but with 33,334 for the last they need only 1,501 entries.

**A Run fails** for one of these reasons, and a Comparison fails if either of its Runs does. A failure names a tap by its place in your list.
- `out_of_order` means that the taps aren't in order of arrival.
- `bad_job_time` means that a job doesn't take from 1 tick up to its budget. That's refused if the job runs while a tap is waiting, or if another time within its budget could change a tap's answer. Any other job may go unchecked.
- `starved` can only happen if the budgets fill the whole processor, so that taps only get the time that jobs give back. It names the oldest unfinished tap once two whole cycles in a row have passed with a tap waiting throughout and none getting any time, even if a later job would have finished early. Cycles last for `slack_table.cycle` ticks, and are counted from tick 0. You can't change this limit.
- `clock_ran_out` names the first tap that wouldn't finish by the clock's end.

**Your `job_time` is called in no set order, on all cores.** The same input still gives the same answer or failure on any number of cores. It's only asked about jobs that are released before the last tap finishes, and never about a cycle that has no taps. None of those jobs is released more than the longest period before a tap arrives, or twice that after it ends. A tap that's turned away counts as finishing on arrival.

**Some extreme inputs are slow.**
- If the tasks above leave almost no time free, `SlackTable` and `Task.fits_below` can take 20 s over a task with a deadline near 2^32 ticks.
- A Run's time doesn't grow with the quiet time before or between its taps, but it does with the set's longest **busy spell**. That's the longest that the lowest task's job can take from its release to its end. A tap that could arrive during one costs up to about 40 ns for each of its jobs, and a spell can hold billions.
- A Run takes a minute or two to fail with `starved` if a cycle has a billion jobs, and as long to fail with `clock_ran_out`.
- A promise usually takes a few microseconds. One that spans millions of jobs can take a few milliseconds, and 0.3 s was measured below tasks that leave one tick free in three million. A granted request costs one promise for each promised tap in the queue.

## Speed
bench/day.stet is a day at six gates, with 70,000 taps. On four cores it takes about 3 s and 16 MB. The six tables, of up to 2.4 million entries, take 0.06 s of that, and the six Comparisons take 0.3 s. The rest goes on driving each kernel for an hour, at 20 ns a decision.

bench/limits.stet gives every tap of that day a limit, which makes the Comparisons take about twice as long. In bench/main.stet a tap is always waiting, and a decision takes about 20 ns with 8 levels and 100 ns with 64.

`decide` takes constant time. `advance` and `add_tap` make at most one pass over the levels, and none of the three allocates. A Kernel owns its table, so it gets a copy if you use the table afterward. Copies of a Kernel share one.

## How it works
This is Lehoczky and Ramos-Thuel's slack stealing, with a table of differences. A level's counter falls while the processor serves a tap, runs a lower level or idles. It rises by the unused budget when a job at that level or above finishes early, and by the table's next entry when one of the level's own jobs ends. A level's row only covers the cycle of that task and those above it, so a period that's a multiple of all those above needs just one entry.

Under slack stealing, a promise is the arrival, plus the taps' work, plus the unused budget of every job that could run first. Those jobs are found a level at a time, from the lowest up. A job blocks the taps if its slack is less than their work plus the budgets counted so far. Every job at its level or above is counted if it's released before the last blocking job is sure to be over.

A Run doesn't play the whole schedule. It works out the state at each burst of taps from the jobs of one busy spell, and jumps there.

| To read about | Start with | Then |
|-|-|-|
| Accepting a set and building its table | slack_table.stet | task.stet |
| The kernel | kernel.stet | decisions.stet, levels.stet |
| Promises and requests | kernel_promises.stet | promises.stet, offers.stet |
| What a Run holds and claims | run.stet | run_rules.stet, comparison.stet |
| The three ways to make a Run | simulation.stet | bursts.stet, limited_bursts.stet, replay.stet, player.stet |
| Jumping to a later time | jumper.stet | workload.stet, row_totals.stet, kernel_runs.stet |
| Why deadlines and promises are kept | proofs/safety.stet | proofs/quotas.stet |

The claims are beside the code. model.tests and the three plain_*.tests files hold the slow versions that the tests compare it with. Keep those and the spec functions apart from the code that they check, so that one slip can't change both.
