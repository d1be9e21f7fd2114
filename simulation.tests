import random
import ./model { Model, random_tasks }
import ./task { Task }

const door = Task { period: 10, budget: 6, deadline: 10 }

fn tap(arrival: Size, work: Ticks) -> Tap { Tap { arrival, work } }

test "taps that arrive together finish in the order that they're listed" {
  // The first tap leaves one tick of slack, so the second has to wait for the door's next period.
  taps = [tap(0, 3), tap(0, 2)]
  run = Run(SlackTable([door]), :slack_stealing, taps, _ => 6)
  expect run == Run { finish_times: [3, 11], delays: [0, 9] }
  expect Run(SlackTable([door]), :background, taps, _ => 6).finish_times == [9, 17]
}

test "a tap far in the future is reached at once" {
  arrival = 70_000_000_000_000_001
  expect Run(SlackTable([door]), :background, [tap(arrival, 1)], _ => 6).delays == [5]
}

test "a job that a tap interrupted doesn't shorten one in a later cycle" {
  run = Run(SlackTable([door]), :slack_stealing, [tap(3, 1), tap(100, 5)], _ => 6)
  expect run.finish_times == [4, 111]
}

test "on a full processor, a tap only runs if a job finishes early" {
  full = SlackTable([door, Task { period: 10, budget: 4, deadline: 10 }])
  expect Run(full, each(Policy.all), [tap(3, 1)], job => [6, 4][job.level]) fails :starved(0)
  expect Run(full, :slack_stealing, [tap(3, 9)], job => [5, 4][job.level]).finish_times == [86]
}

test "a tap is starved after exactly two cycles with no time" {
  // The only free tick is 29.
  full = SlackTable([Task { period: 10, budget: 10, deadline: 10 }])
  policy = each(Policy.all)
  expect Run(full, policy, [tap(10, 1)], job => 10 - Int(job.number == 2)).finish_times == [30]
  expect Run(full, policy, [tap(9, 1)], job => 10 - Int(job.number == 2)) fails :starved(0)
}

test "a task that runs in every tick starves a tap, even at the last tick that a tap can name" {
  full = SlackTable([Task { period: 1, budget: 1, deadline: 1 }])
  expect Run(full, each(Policy.all), [tap(1 << 56, 1)], _ => 1) fails :starved(0)
}

test "a recording of the jobs' times only has to last until the last tap finishes" {
  tasks = [
    Task { period: 8, budget: 1, deadline: 8 },
    Task { period: 12, budget: 4, deadline: 12 },
    Task { period: 9, budget: 1, deadline: 9 },
    Task { period: 12, budget: 1, deadline: 12 },
  ]

  // The 65th tap goes to another core. Without the one before it, it would finish 3 ticks later.
  start = 63 * 72
  taps = List.filled_by(63, cycle => tap(cycle * 72, 1)) + [tap(start + 3, 3), tap(start + 9, 4)]
  end = start + 16
  recording = tasks.map(task => List.filled(end.ceil_div(task.period), task.budget))
  run = Run(SlackTable(tasks), :slack_stealing, taps, job => recording[job.level][job.number])
  expect run.finish_times.last() == end
}

test "bad input is refused" {
  slack_table = SlackTable([door])
  expect Run(slack_table, :background, [tap(5, 1), tap(4, 1)], _ => 6) fails :out_of_order(1)
  job_time = each(-1, 0, 7)
  expect Run(slack_table, :background, [tap(25, 1)], _ => job_time) fails :bad_job_time(Job {
    level: 0,
    number: 2,
  })
}

expect Run(SlackTable([door]), :slack_stealing, [], _ => 6) == Run {}
expect Run(SlackTable([]), :background, [tap(9, 50), tap(20, 1)], _ => 1).finish_times == [59, 60]

// A mix of bursts and quiet stretches, some of which last for several cycles.
fn random_taps(edit rng: random.Rng) -> List<Tap> {
  var taps = List<Tap>(), arrival = 0
  for _ in 0..rng.between(1, 20) {
    arrival += if rng.chance(0.2) { rng.below(400) } else { rng.below(6) }
    taps.push(tap(arrival, rng.between(1, 8)))
  }

  taps
}

fn random_job_time(tasks: [Task], seed: u32, job: Job) -> Int {
  var rng = random.stream(seed, job.number * tasks.size + job.level)
  rng.between(1, tasks[job.level].budget)
}

// Goes through every tick, and skips nothing.
fn plain_finish_times(tasks: [Task], policy: Policy, taps: [Tap], seed: u32) -> List<Int> {
  var plain = Model(tasks), finish_times = List<Int>(), served = 0
  while taps.get(finish_times.size) is some(oldest) {
    if oldest.arrival <= plain.now and plain.lets_tap_run(policy) {
      plain.now += 1
      served += 1
      if served == oldest.work {
        finish_times.push(plain.now)
        served = 0
      }
    } else if plain.ready_level() is some(level) {
      plain.run_job(level, random_job_time(tasks, seed, Job { level, number: plain.ended[level] }))
    } else {
      plain.now += 1
    }
  }

  finish_times
}

test "runs agree with the model, and stealing never makes a tap later" (seed: u32) {
  var rng = random.new(seed)
  tasks = random_tasks(edit rng)
  taps = random_taps(edit rng)
  var runs = List<Run>()
  for policy in [Policy.slack_stealing, :background] {
    run = Run(SlackTable(tasks), policy, taps, job => random_job_time(tasks, seed, job)) catch e {
      // Only a set whose budgets fill the whole processor may starve a tap.
      expect e is :starved(_) and tasks.sum(task => 120 / task.period * task.budget) == 120
      return
    }

    expect run.finish_times == plain_finish_times(tasks, policy, taps, seed)
    expect run.finish_times.is_sorted()
    runs.push(run)
  }

  for index in 0..taps.size { expect 0 <= runs[0].delays[index] <= runs[1].delays[index] }
}
