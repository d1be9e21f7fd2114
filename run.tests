import random
import ./comparison { Comparison }
import ./model { model_finish_times }
import ./samples { door, limited, periodic, random_short_taps, random_tasks, tap, uniform_job_time }
import ./task { Task }

test "taps that arrive together finish in the order that they're listed" {
  // The first tap leaves one tick of slack, so the second has to wait for the door's next period.
  taps = [tap(0, 3), tap(0, 2)]
  run = Run(SlackTable([door]), :slack_stealing, taps, _ => 6)
  expect run == Run { finish_times: [3, 11], delays: [0, 9] }
  expect Run(SlackTable([door]), :background, taps, _ => 6).finish_times == [9, 17]
}

test "under slack stealing, a tap can finish sooner because another came first" {
  tasks = [periodic(8, 1), periodic(12, 4), periodic(9, 1), periodic(12, 1)]
  alone = Comparison(SlackTable(tasks), [tap(9, 4)], job => tasks[job.level].budget)
  expect alone.slack_stealing.finish_times == [19] and alone.background.finish_times == [21]
  second = Comparison(SlackTable(tasks), [tap(3, 3), tap(9, 4)], job => tasks[job.level].budget)
  expect second.slack_stealing.finish_times == [9, 16]
  expect second.background.finish_times == [12, 23]
}

test "a tap far in the future is reached at once" {
  arrival = 70_000_000_000_000_001
  expect Run(SlackTable([door]), :background, [tap(arrival, 1)], _ => 6).delays == [5]
}

test "a job that a tap interrupted doesn't shorten one in a later cycle" {
  run = Run(SlackTable([door]), :slack_stealing, [tap(3, 1), tap(100, 5)], _ => 6)
  expect run.finish_times == [4, 111]
}

test "a recording of the jobs' times only has to last until the last tap finishes" {
  tasks = [
    Task { period: 8, budget: 1, deadline: 8 },
    Task { period: 12, budget: 4, deadline: 12 },
    Task { period: 9, budget: 1, deadline: 9 },
    Task { period: 12, budget: 1, deadline: 12 },
  ]

  // The 65th tap goes to another core. Without the one before it, it would finish 3 ticks later.
  start = 63 * 72
  taps = List.filled_by(63, cycle => tap(cycle * 72, 1)) + [tap(start + 3, 3), tap(start + 9, 4)]
  end = start + 16
  recording = tasks.map(task => List.filled(end.ceil_div(task.period), task.budget))
  run = Run(SlackTable(tasks), :slack_stealing, taps, job => recording[job.level][job.number])
  expect run.finish_times.last() == end
}

expect Run(SlackTable([door]), :slack_stealing, [], _ => 6) == Run {}
expect Run(SlackTable([]), :background, [tap(9, 50), tap(20, 1)], _ => 1).finish_times == [59, 60]

test "runs agree with the model, and stealing never makes a tap later" (seed: u32) {
  var rng = random.new(seed)
  tasks = random_tasks(edit rng)
  taps = random_short_taps(edit rng)
  var runs = List<Run>()
  for policy in [Policy.slack_stealing, :background] {
    run = Run(SlackTable(tasks), policy, taps, job => uniform_job_time(tasks, seed, job)) catch e {
      // Only a set whose budgets fill the whole processor may starve a tap.
      expect e is :starved(_) and tasks.sum(task => 120 / task.period * task.budget) == 120
      return
    }

    expect run.finish_times
      == model_finish_times(tasks, policy, taps, job => uniform_job_time(tasks, seed, job))
    expect run.finish_times.is_sorted()
    runs.push(run)
  }

  for index in 0..taps.size { expect 0 <= runs[0].delays[index] <= runs[1].delays[index] }
}

test "without limits, every tap is admitted with no promise, and nothing prints them" {
  run = Run(SlackTable([door]), :slack_stealing, [tap(0, 3), tap(0, 2)], _ => 6)
  expect run.admission(1) == Admission { number: 1 }
  expect "{run}" == `Run { finish_times: [3, 11], delays: [0, 9] }`
  expect "{[tap(0, 3)]}" == `[Tap { arrival: 0, work: 3 }]`
}

expect "{limited(0, 3, 9)}" == `Tap { arrival: 0, work: 3, limit: 9 }`
expect "{Run { admissions: [none] }}" == `Run { finish_times: [], delays: [], admissions: [none] }`
