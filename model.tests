// A slow, plain model of the schedule, which goes one tick at a time. It has no table and no
// counters, and calls none of the package's code.
import ./decisions { Job, Policy, Work }
import ./run { RunError, Tap }
import ./task { Task }

// A set of tasks at the start of a tick. For each task, `ended` counts the jobs that are over, and
// `used` is the time that the next one has had.
pub data Model { tasks: List<Task>, now: Int = 0, ended: List<Int>, used: List<Int> }

pub fn Model.new(tasks: [Task]) -> Model {
  Model { tasks, ended: List.filled(tasks.size, 0), used: List.filled(tasks.size, 0) }
}

// The level with the highest priority that has a job to run.
pub fn Model.ready_level(self) -> Int? {
  for level, task in @tasks {
    if @ended[level] * task.period <= @now { return level }
  }

  none
}

// Gives one tick to a level's job, which needs `needed` ticks in all.
pub fn Model.run_job(edit self, level: Int, needed: Int) {
  @now += 1
  @used[level] += 1
  if @used[level] == needed {
    @ended[level] += 1
    @used[level] = 0
  }
}

// Does a tick of some work. A job takes its whole budget, unless `is_finished` ends it here.
pub fn Model.follow(edit self, work: Work, is_finished: Bool) {
  if work is :job(Job { level, .. }) {
    @run_job(level, if is_finished { @used[level] + 1 } else { @tasks[level].budget })
  } else {
    @now += 1
  }
}

// Whether a level has a job that has reached its deadline unfinished.
pub fn Model.is_late(self, level: Int) -> Bool {
  @now >= @ended[level] * @tasks[level].period + @tasks[level].deadline
}

// Whether a level would meet its deadlines for the next `horizon` ticks, if every task were first
// held up for `delay` ticks, and every job then took its whole budget.
pub fn Model.survives(self, level: Int, delay: Int, horizon: Int) -> Bool {
  var future = Model { ..self, now: @now + delay }
  while not future.is_late(level) {
    if future.now >= @now + horizon { return true }
    if future.ready_level() is some(ready) {
      future.run_job(ready, @tasks[ready].budget)
    } else {
      future.now += 1
    }
  }

  false
}

// The longest delay that a level can absorb now. Its next unfinished job is due within two periods,
// and the model looks twice as far, in case a later job were the tighter one.
pub fn Model.slack(self, level: Int) -> Int {
  var delay = 0
  while @survives(level, delay, 4 * @tasks[level].period) { delay += 1 }
  delay - 1
}

pub fn Model.lets_tap_run(self, policy: Policy) -> Bool {
  match policy {
    :slack_stealing => every level in 0..@tasks.size { @slack(level) > 0 }
    :background => @ready_level() is none
  }
}

// When each of the next `work` ticks of taps would end, if every job took its whole budget. The
// list stops short if the taps get nothing in two cycles.
pub fn Model.whole_budget_times(take self, policy: Policy, work: Int) -> List<Int> {
  var cycle = 1, times = List<Int>(), waiting_since = @now
  for task in @tasks { cycle = cycle / cycle.gcd(task.period) * task.period }

  while times.size < work and @now < waiting_since + 2 * cycle {
    if @lets_tap_run(policy) {
      @now += 1
      times.push(@now)
      waiting_since = @now
    } else {
      level = @ready_level() else panic("a tap was held up by no job")
      @run_job(level, @tasks[level].budget)
    }
  }

  times
}

// When some admitted taps finish. This goes through every tick, and skips nothing.
pub fn model_finish_times(
  tasks: [Task],
  policy: Policy,
  taps: [Tap],
  job_time: pure fn(Job) -> Int,
) -> List<Int> fails RunError {
  var plain = Model(tasks), finish_times = List<Int>(), served = 0

  // The cycles in a row in which a tap has waited throughout, and none has had any time.
  var stalled_cycles = 0, is_stalled = true
  while taps.get(finish_times.size) is some(oldest) {
    if stalled_cycles == 2 { fail :starved(finish_times.size) }
    if oldest.arrival > plain.now { is_stalled = false }
    if oldest.arrival <= plain.now and plain.lets_tap_run(policy) {
      is_stalled = false
      plain.now += 1
      served += 1
      if served == oldest.work {
        finish_times.push(plain.now)
        served = 0
      }
    } else if plain.ready_level() is some(level) {
      plain.run_job(level, job_time(Job { level, number: plain.ended[level] }))
    } else {
      plain.now += 1
    }

    if tasks.all(task => plain.now % task.period == 0) {
      stalled_cycles = if is_stalled { stalled_cycles + 1 } else { 0 }
      is_stalled = true
    }
  }

  finish_times
}
