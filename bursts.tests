import random
import ./kernel { Policy }
import ./model { random_wide_tasks }
import ./simulation { Run, RunError }
import ./task { Task }

// Taps of every length, in bursts, in quiet stretches of the same cycle and in later cycles. Some
// arrive just as a job is released.
fn random_taps(edit rng: random.Rng, tasks: [Task], count: Size) -> List<Tap> {
  var arrival = if rng.chance(0.1) { rng.below(1 << 55) } else { 0 }
  List.filled_by(count, _ => {
    period = rng.choice(tasks)?.period else 10
    arrival += rng.below([1, period, period, 3 * period, 30 * period][rng.below(5)])
    if rng.chance(0.2) { arrival = arrival.round_up(period) }
    Tap { arrival, work: rng.between(1, period.ceil_div([1, 4, 40][rng.below(3)])) }
  })
}

// By the seed, jobs take their whole budgets, most of them or any part.
fn random_job_time(tasks: [Task], seed: u32, job: Job) -> Int {
  budget = tasks[job.level].budget
  var rng = random.stream(seed, job.number * tasks.size + job.level)
  rng.between([budget, budget - budget / 4, 1][seed % 3], budget)
}

test "bursts end as they do when they're played step by step" (seed: u32) {
  var rng = random.new(seed)
  tasks = random_wide_tasks(edit rng)
  slack_table = SlackTable(tasks)
  taps = random_taps(edit rng, tasks, rng.below(12))
  times = background_finish_times(slack_table, taps, job => random_job_time(tasks, seed, job))
  expect (times is none) == slack_table.is_full()
  if times is none { return }
  played =
    Run.step_by_step(slack_table, :background, taps, job => random_job_time(tasks, seed, job))
  expect times == played.finish_times
}

// The finish times, or the reason why there are none.
fn outcome(run: fn() -> Run fails RunError) -> Text {
  "{run().finish_times}" catch e { "{e}" }
}

test "one bad job is refused exactly if playing step by step would reach it" (
  seed: u32,
  policy: Policy,
) {
  var rng = random.new(seed)
  tasks = random_wide_tasks(edit rng)
  slack_table = SlackTable(tasks)
  taps = random_taps(edit rng, tasks, rng.between(1, 6))
  level = rng.below(tasks.size)
  near = taps[rng.below(taps.size)].arrival / tasks[level].period
  bad = Job { level, number: max(0, near + rng.between(-rng.below(50), 3)) }
  bad_time = if rng.chance(0.5) { 0 } else { tasks[level].budget + 1 }
  expect outcome(() => Run(slack_table, policy, taps, job => if job == bad {
    bad_time
  } else {
    random_job_time(tasks, seed, job)
  }))
    == outcome(() => Run.step_by_step(slack_table, policy, taps, job => if job == bad {
      bad_time
    } else {
      random_job_time(tasks, seed, job)
    }))
}

test "a busy spell of a billion jobs is played step by step" {
  slack_table = SlackTable([
    Task { period: 2, budget: 1, deadline: 2 },
    Task { period: 1 << 31, budget: 1 << 29, deadline: 1 << 31 },
  ])
  expect response_times(slack_table.tasks) is none
  taps = [Tap { arrival: 0, work: 1 }]
  expect Run(slack_table, :slack_stealing, taps, job => [1, 1 << 29][job.level]).delays == [0]
  expect Run(slack_table, :background, taps, _ => 1).delays == [3]
}
