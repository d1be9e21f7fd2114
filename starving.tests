// Runs of sets whose budgets fill the whole processor.
import random
import ./comparison { Comparison }
import ./decisions { Job, Policy }
import ./model { model_finish_times }
import ./run { Run, RunError, Tap }
import ./samples { door, limited, outcome, tap }
import ./slack_table { SlackTable }
import ./task { Task }

test "on a full processor, a tap only runs if a job finishes early" {
  full = SlackTable([door, Task { period: 10, budget: 4, deadline: 10 }])
  expect Run(full, each(Policy.all), [tap(3, 1)], job => [6, 4][job.level]) fails :starved(0)
  expect Run(full, :slack_stealing, [tap(3, 9)], job => [5, 4][job.level]).finish_times == [86]
}

test "a tap is starved after exactly two whole cycles with no time, counted from tick 0" {
  // The only free tick is 29, and then 39.
  full = SlackTable([Task { period: 10, budget: 10, deadline: 10 }])
  policy = each(Policy.all)
  expect Run(full, policy, [tap(10, 1)], job => 10 - Int(job.number == 2)).finish_times == [30]
  expect Run(full, policy, [tap(9, 1)], job => 10 - Int(job.number == 2)).finish_times == [30]
  expect Run(full, policy, [tap(11, 1)], job => 10 - Int(job.number == 3)).finish_times == [40]
  expect Run(full, policy, [tap(10, 1)], job => 10 - Int(job.number == 3)) fails :starved(0)
}

test "stealing a tick sooner doesn't starve a tap that background service finishes" {
  half = Task { period: 10, budget: 5, deadline: 10 }
  full = SlackTable([half, half])
  first = Job { level: 0, number: 0 }
  comparison = Comparison(full, [tap(0, 2)], job => {
    5 - Int(job == first or job == Job { level: 1, number: 2 })
  })

  expect comparison.slack_stealing.finish_times == [30]
  expect comparison.background.finish_times == [30]
  expect Run(full, each(Policy.all), [tap(0, 2)], job => {
    5 - Int(job == first or job == Job { level: 1, number: 3 })
  }) fails :starved(0)
}

test "a task that runs in every tick starves a tap, even at the last tick that a tap can name" {
  full = SlackTable([Task { period: 1, budget: 1, deadline: 1 }])
  expect Run(full, each(Policy.all), [tap(1 << 56, 1)], _ => 1) fails :starved(0)
}

test "a tap that's turned away doesn't save another from starving" {
  full = SlackTable([Task { period: 10, budget: 10, deadline: 10 }])
  taps = [tap(9, 1), limited(15, 1, 100)]
  expect Run(full, each(Policy.all), taps, job => 10 - Int(job.number == 3)) fails :starved(0)
}

// Tasks whose budgets fill the whole processor, in a cycle of 12 ticks.
fn random_full_tasks(edit rng: random.Rng) -> List<Task> {
  var tasks = List<Task>()
  for _ in 0..rng.between(1, 3) {
    period = [2, 3, 4, 6, 12][rng.below(5)]
    deadline = rng.between(1, period)
    task = Task { period, budget: rng.between(1, deadline.ceil_div(2)), deadline }
    if task.fits_below(tasks) { tasks.push(task) }
  }

  free = 12 - tasks.sum(task => 12 / task.period * task.budget)
  if free > 0 { tasks.push(Task { period: 12, budget: free, deadline: 12 }) }
  tasks
}

fn expect_same_starving(tasks: [Task], taps: [Tap], job_time: pure fn(Job) -> Int) {
  slack_table = SlackTable(tasks)
  var failures = List<RunError>()
  for policy in Policy.all {
    _ = Run(slack_table, policy, taps, job_time) catch e { failures.push(e) }
  }

  expect failures.is_empty() or failures == [failures[0], failures[0]]

  for policy in Policy.all {
    expect outcome(() => Run(slack_table, policy, taps, job_time).finish_times)
      == outcome(() => model_finish_times(tasks, policy, taps, job_time))
  }
}

test "both policies starve the same tap or none, just when the model does" (seed: u32) {
  var rng = random.new(seed)
  tasks = random_full_tasks(edit rng)
  var arrival = 0
  taps = List.filled_by(rng.between(1, 4), _ => {
    arrival += rng.below(30)
    tap(arrival, rng.between(1, 3))
  })

  // Few jobs finish early, so that a tap often waits for about two cycles.
  early_chance = rng.float() / 2.0
  expect_same_starving(tasks, taps, job => {
    var dice = random.stream(seed, job.number * tasks.size + job.level)
    max(1, tasks[job.level].budget - Int(dice.chance(early_chance)))
  })
}
