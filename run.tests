import random
import ./comparison { Comparison }
import ./model { Model }
import ./samples {
  door, limited, outcome, periodic, random_short_taps, random_tasks, tap, uniform_job_time,
}
import ./task { Task }

test "taps that arrive together finish in the order that they're listed" {
  // The first tap leaves one tick of slack, so the second has to wait for the door's next period.
  taps = [tap(0, 3), tap(0, 2)]
  run = Run(SlackTable([door]), :slack_stealing, taps, _ => 6)
  expect run == Run { finish_times: [3, 11], delays: [0, 9] }
  expect Run(SlackTable([door]), :background, taps, _ => 6).finish_times == [9, 17]
}

test "under slack stealing, a tap can finish sooner because another came first" {
  tasks = [periodic(8, 1), periodic(12, 4), periodic(9, 1), periodic(12, 1)]
  alone = Comparison(SlackTable(tasks), [tap(9, 4)], job => tasks[job.level].budget)
  expect alone.slack_stealing.finish_times == [19] and alone.background.finish_times == [21]
  second = Comparison(SlackTable(tasks), [tap(3, 3), tap(9, 4)], job => tasks[job.level].budget)
  expect second.slack_stealing.finish_times == [9, 16]
  expect second.background.finish_times == [12, 23]
}

test "a tap far in the future is reached at once" {
  arrival = 70_000_000_000_000_001
  expect Run(SlackTable([door]), :background, [tap(arrival, 1)], _ => 6).delays == [5]
}

test "a job that a tap interrupted doesn't shorten one in a later cycle" {
  run = Run(SlackTable([door]), :slack_stealing, [tap(3, 1), tap(100, 5)], _ => 6)
  expect run.finish_times == [4, 111]
}

test "on a full processor, a tap only runs if a job finishes early" {
  full = SlackTable([door, Task { period: 10, budget: 4, deadline: 10 }])
  expect Run(full, each(Policy.all), [tap(3, 1)], job => [6, 4][job.level]) fails :starved(0)
  expect Run(full, :slack_stealing, [tap(3, 9)], job => [5, 4][job.level]).finish_times == [86]
}

test "a tap is starved after exactly two whole cycles with no time, counted from tick 0" {
  // The only free tick is 29, and then 39.
  full = SlackTable([Task { period: 10, budget: 10, deadline: 10 }])
  policy = each(Policy.all)
  expect Run(full, policy, [tap(10, 1)], job => 10 - Int(job.number == 2)).finish_times == [30]
  expect Run(full, policy, [tap(9, 1)], job => 10 - Int(job.number == 2)).finish_times == [30]
  expect Run(full, policy, [tap(11, 1)], job => 10 - Int(job.number == 3)).finish_times == [40]
  expect Run(full, policy, [tap(10, 1)], job => 10 - Int(job.number == 3)) fails :starved(0)
}

test "stealing a tick sooner doesn't starve a tap that background service finishes" {
  half = Task { period: 10, budget: 5, deadline: 10 }
  full = SlackTable([half, half])
  first = Job { level: 0, number: 0 }
  comparison = Comparison(full, [tap(0, 2)], job => {
    5 - Int(job == first or job == Job { level: 1, number: 2 })
  })

  expect comparison.slack_stealing.finish_times == [30]
  expect comparison.background.finish_times == [30]
  expect Run(full, each(Policy.all), [tap(0, 2)], job => {
    5 - Int(job == first or job == Job { level: 1, number: 3 })
  }) fails :starved(0)
}

test "a task that runs in every tick starves a tap, even at the last tick that a tap can name" {
  full = SlackTable([Task { period: 1, budget: 1, deadline: 1 }])
  expect Run(full, each(Policy.all), [tap(1 << 56, 1)], _ => 1) fails :starved(0)
}

test "a recording of the jobs' times only has to last until the last tap finishes" {
  tasks = [
    Task { period: 8, budget: 1, deadline: 8 },
    Task { period: 12, budget: 4, deadline: 12 },
    Task { period: 9, budget: 1, deadline: 9 },
    Task { period: 12, budget: 1, deadline: 12 },
  ]

  // The 65th tap goes to another core. Without the one before it, it would finish 3 ticks later.
  start = 63 * 72
  taps = List.filled_by(63, cycle => tap(cycle * 72, 1)) + [tap(start + 3, 3), tap(start + 9, 4)]
  end = start + 16
  recording = tasks.map(task => List.filled(end.ceil_div(task.period), task.budget))
  run = Run(SlackTable(tasks), :slack_stealing, taps, job => recording[job.level][job.number])
  expect run.finish_times.last() == end
}

expect Run(SlackTable([door]), :slack_stealing, [], _ => 6) == Run {}
expect Run(SlackTable([]), :background, [tap(9, 50), tap(20, 1)], _ => 1).finish_times == [59, 60]

// Goes through every tick, and skips nothing.
fn played_finish_times(
  tasks: [Task],
  policy: Policy,
  taps: [Tap],
  job_time: pure fn(Job) -> Int,
) -> List<Int> fails RunError {
  var plain = Model(tasks), finish_times = List<Int>(), served = 0

  // The cycles in a row in which a tap has waited throughout, and none has had any time.
  var stalled_cycles = 0, is_stalled = true
  while taps.get(finish_times.size) is some(oldest) {
    if stalled_cycles == 2 { fail :starved(finish_times.size) }
    if oldest.arrival > plain.now { is_stalled = false }
    if oldest.arrival <= plain.now and plain.lets_tap_run(policy) {
      is_stalled = false
      plain.now += 1
      served += 1
      if served == oldest.work {
        finish_times.push(plain.now)
        served = 0
      }
    } else if plain.ready_level() is some(level) {
      plain.run_job(level, job_time(Job { level, number: plain.ended[level] }))
    } else {
      plain.now += 1
    }

    if tasks.all(task => plain.now % task.period == 0) {
      stalled_cycles = if is_stalled { stalled_cycles + 1 } else { 0 }
      is_stalled = true
    }
  }

  finish_times
}

fn plain_finish_times(tasks: [Task], policy: Policy, taps: [Tap], seed: u32) -> List<Int> {
  played_finish_times(tasks, policy, taps, job => uniform_job_time(tasks, seed, job))
}

// Tasks whose budgets fill the whole processor, in a cycle of 12 ticks.
fn random_full_tasks(edit rng: random.Rng) -> List<Task> {
  var tasks = List<Task>()
  for _ in 0..rng.between(1, 3) {
    period = [2, 3, 4, 6, 12][rng.below(5)]
    deadline = rng.between(1, period)
    task = Task { period, budget: rng.between(1, deadline.ceil_div(2)), deadline }
    if task.fits_below(tasks) { tasks.push(task) }
  }

  free = 12 - tasks.sum(task => 12 / task.period * task.budget)
  if free > 0 { tasks.push(Task { period: 12, budget: free, deadline: 12 }) }
  tasks
}

fn expect_same_starving(tasks: [Task], taps: [Tap], job_time: pure fn(Job) -> Int) {
  slack_table = SlackTable(tasks)
  var failures = List<RunError>()
  for policy in Policy.all {
    _ = Run(slack_table, policy, taps, job_time) catch e { failures.push(e) }
  }

  expect failures.is_empty() or failures == [failures[0], failures[0]]

  for policy in Policy.all {
    expect outcome(() => Run(slack_table, policy, taps, job_time).finish_times)
      == outcome(() => played_finish_times(tasks, policy, taps, job_time))
  }
}

test "both policies starve the same tap or none, just when the model does" (seed: u32) {
  var rng = random.new(seed)
  tasks = random_full_tasks(edit rng)
  var arrival = 0
  taps = List.filled_by(rng.between(1, 4), _ => {
    arrival += rng.below(30)
    tap(arrival, rng.between(1, 3))
  })

  // Few jobs finish early, so that a tap often waits for about two cycles.
  early_chance = rng.float() / 2.0
  expect_same_starving(tasks, taps, job => {
    var dice = random.stream(seed, job.number * tasks.size + job.level)
    max(1, tasks[job.level].budget - Int(dice.chance(early_chance)))
  })
}

test "runs agree with the model, and stealing never makes a tap later" (seed: u32) {
  var rng = random.new(seed)
  tasks = random_tasks(edit rng)
  taps = random_short_taps(edit rng)
  var runs = List<Run>()
  for policy in [Policy.slack_stealing, :background] {
    run = Run(SlackTable(tasks), policy, taps, job => uniform_job_time(tasks, seed, job)) catch e {
      // Only a set whose budgets fill the whole processor may starve a tap.
      expect e is :starved(_) and tasks.sum(task => 120 / task.period * task.budget) == 120
      return
    }

    expect run.finish_times == plain_finish_times(tasks, policy, taps, seed)
    expect run.finish_times.is_sorted()
    runs.push(run)
  }

  for index in 0..taps.size { expect 0 <= runs[0].delays[index] <= runs[1].delays[index] }
}

fn promised(number: Size, promise: Size) -> Admission? { Admission { number, promise } }

test "a tap is admitted exactly if its promise meets its limit" {
  slack_table = SlackTable([door])
  expect Run(slack_table, :slack_stealing, [limited(0, 4, 4)], _ => 6)
    == Run { finish_times: [4], delays: [0], admissions: [promised(0, 4)] }
  expect Run(slack_table, :background, [limited(0, 4, 4)], _ => 6) == Run { admissions: [none] }
  expect Run(slack_table, :background, [limited(0, 4, 10)], _ => 6)
    == Run { finish_times: [10], delays: [6], admissions: [promised(0, 10)] }
}

test "the times cover the admitted taps, and each policy admits its own" {
  taps = [limited(0, 5, 10), limited(0, 5, 11), limited(1, 3, 13), limited(2, 1, 18), tap(2, 1)]
  expect Run(SlackTable([door]), :slack_stealing, taps, _ => 6) == Run {
    finish_times: [11, 14, 21],
    delays: [6, 10, 18],
    admissions: [none, promised(0, 11), promised(1, 14), none, Admission { number: 2 }],
  }

  background = Run(SlackTable([door]), :background, taps, _ => 6)
  expect background.finish_times == [9, 10, 17]
  expect List.filled_by(5, index => background.admission(index))
    == [none, none, promised(0, 9), promised(1, 10), Admission { number: 2 }]
}

test "below a short deadline, stealing admits a tap that background service turns away" {
  slack_table = SlackTable([Task { period: 10, budget: 2, deadline: 3 }])
  taps = [limited(0, 2, 3), limited(0, 2, 4), limited(9, 2, 2)]
  Comparison { slack_stealing, background } = Comparison(slack_table, taps, _ => 2)
  expect slack_stealing.admissions == [none, promised(0, 4), promised(1, 11)]
  expect slack_stealing.finish_times == [4, 11]
  expect background.admissions == [none, promised(0, 4), none] and background.finish_times == [4]
}

test "a promise counts time that's given back at the very tick of arrival, and none after" {
  slack_table = SlackTable([door])
  expect Run(slack_table, :slack_stealing, [limited(2, 12, 12)], _ => 2)
    == Run { finish_times: [14], delays: [0], admissions: [promised(0, 14)] }
  expect Run(slack_table, :slack_stealing, [limited(2, 12, 22)], _ => 3)
    == Run { finish_times: [18], delays: [4], admissions: [promised(0, 24)] }
  expect Run(slack_table, :slack_stealing, [limited(2, 12, 21)], _ => 3).admission(0) is none
}

test "a full processor promises only the time that it has been given back" {
  full = SlackTable([Task { period: 10, budget: 10, deadline: 10 }])
  policy = each(Policy.all)
  patient = limited(5, 1, 4_294_967_295)
  expect Run(full, policy, [patient], _ => 10) == Run { admissions: [none] }
  expect Run(full, policy, [patient, tap(6, 1)], _ => 10) fails :starved(1)
  expect Run(full, policy, [limited(7, 4, 100), limited(7, 3, 3)], _ => 7)
    == Run { finish_times: [10], delays: [0], admissions: [none, promised(0, 10)] }
}

test "a tap that's turned away doesn't save another from starving" {
  full = SlackTable([Task { period: 10, budget: 10, deadline: 10 }])
  taps = [tap(9, 1), limited(15, 1, 100)]
  expect Run(full, each(Policy.all), taps, job => 10 - Int(job.number == 3)) fails :starved(0)
}

test "a tap is turned away if an early finish could make it late" {
  slack_table = SlackTable([periodic(20, 5), periodic(15, 3), periodic(20, 3)])
  (third, end) = each((3, 28), (1, 31))
  times = [5, 3, third]
  expect Run(slack_table, :slack_stealing, [tap(0, 14)], job => times[job.level]).finish_times
    == [end]
  expect Run(slack_table, :slack_stealing, [limited(0, 14, 30)], job => times[job.level])
    == Run { admissions: [none] }

  taps = [limited(0, 14, 39)]
  stealing = Run(slack_table, :slack_stealing, taps, job => times[job.level])
  expect stealing.finish_times == [end] and stealing.admission(0)?.promise is some(31..=39)
  expect Run(slack_table, :background, taps, job => times[job.level]).admission(0)
    == promised(0, 39)
}

test "without limits, every tap is admitted with no promise, and nothing prints them" {
  run = Run(SlackTable([door]), :slack_stealing, [tap(0, 3), tap(0, 2)], _ => 6)
  expect run.admission(1) == Admission { number: 1 }
  expect "{run}" == `Run { finish_times: [3, 11], delays: [0, 9] }`
  expect "{[tap(0, 3)]}" == `[Tap { arrival: 0, work: 3 }]`
}

expect "{limited(0, 3, 9)}" == `Tap { arrival: 0, work: 3, limit: 9 }`
expect "{Run { admissions: [none] }}" == `Run { finish_times: [], delays: [], admissions: [none] }`

test "admitted taps keep their promises, and finish as if the others had never come" (
  seed: u32,
  policy: Policy,
) {
  var rng = random.new(seed)
  tasks = random_tasks(edit rng)
  taps = random_short_taps(edit rng).map(plain => {
    if rng.chance(0.8) { Tap { ..plain, limit: rng.between(1, 40) } } else { plain }
  })

  run = Run(SlackTable(tasks), policy, taps, job => uniform_job_time(tasks, seed, job)) catch e {
    expect e is :starved(index) and taps[index].limit is none and SlackTable(tasks).is_full()
    return
  }

  var admitted = List<Tap>(), admissions = List<Admission>()
  for index, listed in taps {
    admission = run.admission(index) else {
      expect listed.limit is not none
      continue
    }

    expect admission.number == admitted.size
      and (admission.promise is none) == (listed.limit is none)
    if admission.promise is some(promise) and listed.limit is some(limit) {
      expect run.finish_times[admission.number] <= promise <= listed.arrival + limit
    }

    admitted.push(listed)
    admissions.push(admission)
  }

  expect run.finish_times == plain_finish_times(tasks, policy, admitted, seed)
  again = Run(SlackTable(tasks), policy, admitted, job => uniform_job_time(tasks, seed, job))
  for number, end in plain_finish_times(tasks, :background, admitted, seed) {
    expect run.finish_times[number] <= end and again.admission(number) == admissions[number]
  }
}
