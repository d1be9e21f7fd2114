// The inputs and helpers that several files of tests share. Inputs that are called `wide` are too
// long for the model.
import random
import ./decisions { Job }
import ./model { Model }
import ./run { RunError, Tap }
import ./slack_table { SlackTable }
import ./task { Task, Ticks, max_ticks }

pub const door = Task { period: 10, budget: 6, deadline: 10 }

pub fn periodic(period: Ticks, budget: Ticks) -> Task { Task { period, budget, deadline: period } }

pub fn tap(arrival: Size, work: Ticks) -> Tap { Tap { arrival, work } }

pub fn limited(arrival: Size, work: Ticks, limit: Ticks) -> Tap { Tap { arrival, work, limit } }

// Every task that has one of these periods.
pub fn tasks_with_periods(periods: [Int]) -> List<Task> {
  var tasks = List<Task>()
  for period in periods {
    for deadline in 1..=period {
      for budget in 1..=deadline { tasks.push(Task { period, budget, deadline }) }
    }
  }

  tasks
}

// Up to five tasks that meet their deadlines, in no particular order. They repeat within 120 ticks.
pub fn random_tasks(edit rng: random.Rng) -> List<Task> {
  periods = [2, 3, 4, 5, 6, 8, 10, 12, 15, 20, 24]
  var tasks = List<Task>()
  for _ in 0..5 {
    period = periods[rng.below(periods.size)]
    deadline = if rng.chance(0.5) { period } else { rng.between(1, period) }
    tasks.push(Task { period, budget: rng.between(1, deadline.ceil_div(3)), deadline })
    if not Model(tasks).survives(tasks.size - 1, 0, 120) { _ = tasks.pop() }
  }

  tasks
}

// Up to a dozen tasks that meet their deadlines, usually with the shortest periods first. Their
// periods are small multiples of a unit, which can be as long as the timer allows. These sets are
// too long for the model, so they're chosen by the package's own test, and given to the plain
// versions.
pub fn random_wide_tasks(edit rng: random.Rng) -> List<Task> {
  multiples = [2, 3, 4, 5, 6, 7, 8, 10, 12, 14, 15, 20, 21, 24, 30, 35, 40, 42, 60, 70, 105, 120]
  unit = [1, 7, 100, 1_000_003, max_ticks / 120][rng.below(5)]
  var periods = List.filled_by(rng.between(1, 12), _ => multiples[rng.below(multiples.size)] * unit)
  if rng.chance(0.7) { periods.sort() }

  var tasks = List<Task>()
  for period in periods {
    deadline = if rng.chance(0.7) { period } else { rng.between(1, period) }
    budget = rng.between(1, min(deadline, (2 * period).ceil_div(periods.size)))
    task = Task { period, budget, deadline }
    if task.fits_below(tasks) { tasks.push(task) }
  }

  tasks
}

pub fn is_harmonic(tasks: [Task]) -> Bool {
  every level, task in tasks {
    task.deadline == task.period and tasks[..level].all(above => task.period % above.period == 0)
  }
}

pub fn random_harmonic_tasks(edit rng: random.Rng) -> List<Task> {
  var tasks = List<Task>(), period = rng.between(1, 6)
  while period <= 36 and tasks.size < 5 {
    task = periodic(period, rng.between(1, period.ceil_div(3)))
    if task.fits_below(tasks) { tasks.push(task) }
    period *= rng.between(1, 3)
  }

  tasks
}

// A mix of bursts and quiet stretches, some of which last for several cycles.
pub fn random_short_taps(edit rng: random.Rng) -> List<Tap> {
  var taps = List<Tap>(), arrival = 0
  for _ in 0..rng.between(1, 20) {
    arrival += if rng.chance(0.2) { rng.below(400) } else { rng.below(6) }
    taps.push(tap(arrival, rng.between(1, 8)))
  }

  taps
}

// Taps of every length, in bursts, in quiet stretches of the same cycle and in later cycles. Some
// arrive just as a job is released.
pub fn random_wide_taps(edit rng: random.Rng, tasks: [Task], count: Size) -> List<Tap> {
  var arrival = if rng.chance(0.1) { rng.below(1 << 55) } else { 0 }
  List.filled_by(count, _ => {
    period = rng.choice(tasks)?.period else 10
    arrival += rng.below([1, period, period, 3 * period, 30 * period][rng.below(5)])
    if rng.chance(0.2) { arrival = arrival.round_up(period) }
    Tap { arrival, work: rng.between(1, period.ceil_div([1, 4, 40][rng.below(3)])) }
  })
}

// Gives most of the taps a limit, and always the first. Many of them will be turned away.
pub fn with_limits(edit rng: random.Rng, taps: [Tap]) -> List<Tap> {
  List.filled_by(taps.size, at => {
    limit = min(rng.between(1, taps[at].work * [2, 5, 50][rng.below(3)]), max_ticks)
    if at == 0 or rng.chance(0.8) { Tap { ..taps[at], limit } } else { taps[at] }
  })
}

// Some taps, with limits or without, in a set that leaves them time.
pub fn random_traffic(edit rng: random.Rng) -> (SlackTable, List<Tap>) {
  var slack_table = SlackTable(random_wide_tasks(edit rng))
  while slack_table.is_full() { slack_table = SlackTable(random_wide_tasks(edit rng)) }
  taps = random_wide_taps(edit rng, slack_table.tasks, rng.between(1, 6))
  (slack_table, if rng.chance(0.5) { with_limits(edit rng, taps) } else { taps })
}

// Every job takes any part of its budget.
pub fn uniform_job_time(tasks: [Task], seed: u32, job: Job) -> Int {
  var rng = random.stream(seed, job.number * tasks.size + job.level)
  rng.between(1, tasks[job.level].budget)
}

// By the seed, jobs take their whole budgets, most of them or any part.
pub fn mixed_job_time(tasks: [Task], seed: u32, job: Job) -> Int {
  budget = tasks[job.level].budget
  var rng = random.stream(seed, job.number * tasks.size + job.level)
  rng.between([budget, budget - budget / 4, 1][seed % 3], budget)
}

// A level's job that's released near one of the taps. Counting from the latest when that tap
// arrives, it's fewer than `back` jobs before, or at most `ahead` after.
pub fn random_job_near(
  edit rng: random.Rng,
  tasks: [Task],
  level: Size,
  taps: [Tap],
  back: Size,
  ahead: Size = 1,
) -> Job {
  near = taps[rng.below(taps.size)].arrival / tasks[level].period
  Job { level, number: max(0, near + rng.between(-rng.below(back), ahead)) }
}

// The finish times, or the reason why there are none.
pub fn outcome(finish_times: fn() -> List<Int> fails RunError) -> Text {
  "{finish_times()}" catch e { "{e}" }
}
