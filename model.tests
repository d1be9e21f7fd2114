// A slow, plain model of the schedule, which goes one tick at a time. It has no table and no
// counters, and calls none of the package's code. The tests' sets of tasks are made here too.
import random
import ./decisions { Policy }
import ./task { Task, max_ticks }

// A set of tasks at the start of a tick. For each task, `ended` counts the jobs that are over, and
// `used` is the time that the next one has had.
pub data Model { tasks: List<Task>, now: Int = 0, ended: List<Int>, used: List<Int> }

pub fn Model.new(tasks: [Task]) -> Model {
  Model { tasks, ended: List.filled(tasks.size, 0), used: List.filled(tasks.size, 0) }
}

// The level with the highest priority that has a job to run.
pub fn Model.ready_level(self) -> Int? {
  for level, task in @tasks {
    if @ended[level] * task.period <= @now { return level }
  }

  none
}

// Gives one tick to a level's job, which needs `needed` ticks in all.
pub fn Model.run_job(edit self, level: Int, needed: Int) {
  @now += 1
  @used[level] += 1
  if @used[level] == needed {
    @ended[level] += 1
    @used[level] = 0
  }
}

// Whether a level has a job that has reached its deadline unfinished.
pub fn Model.is_late(self, level: Int) -> Bool {
  @now >= @ended[level] * @tasks[level].period + @tasks[level].deadline
}

// Whether a level would meet its deadlines for the next `horizon` ticks, if every task were first
// held up for `delay` ticks, and every job then took its whole budget.
pub fn Model.survives(self, level: Int, delay: Int, horizon: Int) -> Bool {
  var future = Model { ..self, now: @now + delay }
  while not future.is_late(level) {
    if future.now >= @now + horizon { return true }
    if future.ready_level() is some(ready) {
      future.run_job(ready, @tasks[ready].budget)
    } else {
      future.now += 1
    }
  }

  false
}

// The longest delay that a level can absorb now. Its next unfinished job is due within two periods,
// and the model looks twice as far, in case a later job were the tighter one.
pub fn Model.slack(self, level: Int) -> Int {
  var delay = 0
  while @survives(level, delay, 4 * @tasks[level].period) { delay += 1 }
  delay - 1
}

pub fn Model.lets_tap_run(self, policy: Policy) -> Bool {
  match policy {
    :slack_stealing => every level in 0..@tasks.size { @slack(level) > 0 }
    :background => @ready_level() is none
  }
}

// When each of the next `work` ticks of taps would end, if every job took its whole budget. The
// list stops short if the taps get nothing in two cycles.
pub fn Model.whole_budget_times(take self, policy: Policy, work: Int) -> List<Int> {
  var cycle = 1, times = List<Int>(), waiting_since = @now
  for task in @tasks { cycle = cycle / cycle.gcd(task.period) * task.period }

  while times.size < work and @now < waiting_since + 2 * cycle {
    if @lets_tap_run(policy) {
      @now += 1
      times.push(@now)
      waiting_since = @now
    } else {
      level = @ready_level() else panic("a tap was held up by no job")
      @run_job(level, @tasks[level].budget)
    }
  }

  times
}

// Up to five tasks that meet their deadlines, in no particular order. They repeat within 120 ticks.
pub fn random_tasks(edit rng: random.Rng) -> List<Task> {
  periods = [2, 3, 4, 5, 6, 8, 10, 12, 15, 20, 24]
  var tasks = List<Task>()
  for _ in 0..5 {
    period = periods[rng.below(periods.size)]
    deadline = if rng.chance(0.5) { period } else { rng.between(1, period) }
    tasks.push(Task { period, budget: rng.between(1, deadline.ceil_div(3)), deadline })
    if not Model(tasks).survives(tasks.size - 1, 0, 120) { _ = tasks.pop() }
  }

  tasks
}

// Up to a dozen tasks that meet their deadlines, usually with the shortest periods first. Their
// periods are small multiples of a unit, which can be as long as the timer allows. These sets are
// too long for the model, so they're chosen by the package's own test, and given to the plain
// versions.
pub fn random_wide_tasks(edit rng: random.Rng) -> List<Task> {
  multiples = [2, 3, 4, 5, 6, 7, 8, 10, 12, 14, 15, 20, 21, 24, 30, 35, 40, 42, 60, 70, 105, 120]
  unit = [1, 7, 100, 1_000_003, max_ticks / 120][rng.below(5)]
  var periods = List.filled_by(rng.between(1, 12), _ => multiples[rng.below(multiples.size)] * unit)
  if rng.chance(0.7) { periods.sort() }

  var tasks = List<Task>()
  for period in periods {
    deadline = if rng.chance(0.7) { period } else { rng.between(1, period) }
    budget = rng.between(1, min(deadline, (2 * period).ceil_div(periods.size)))
    task = Task { period, budget, deadline }
    if task.fits_below(tasks) { tasks.push(task) }
  }

  tasks
}

// Every task that has one of these periods.
pub fn tasks_with_periods(periods: [Int]) -> List<Task> {
  var tasks = List<Task>()
  for period in periods {
    for deadline in 1..=period {
      for budget in 1..=deadline { tasks.push(Task { period, budget, deadline }) }
    }
  }

  tasks
}
