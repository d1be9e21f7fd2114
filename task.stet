// Periodic tasks, and whether they meet their deadlines if every job takes its whole budget.
part proofs/free_time

must not panic

// The range of a 32-bit timer, which is what lets a slack table keep each entry in four bytes.
pub const max_ticks = 0xffff_ffff

// A length of time. The caller chooses how long a tick is.
pub type Ticks = Int where 1 <= it <= max_ticks

// The clock stops far enough short of the largest Int for each task's next deadline to fit in one.
pub const max_time = Int.max_value() - 4 * max_ticks

pub type Time = Int where 0 <= it <= max_time

// A task releases a job at tick 0, and then once every period. Each job runs for at most `budget`
// ticks, and has to finish within `deadline` ticks of its release.
pub data Task { period: Ticks, budget: Ticks, deadline: Ticks }

// The number of jobs that the task releases before `time`.
pub spec fn Task.jobs_before(self, time: Int) -> Int {
  claim if time >= 0 {
    result >= 0 and (result - 1) * @period < time <= result * @period
  }

  (time + @period - 1) / @period
}

// The total budget of those jobs.
pub spec fn Task.demand_before(self, time: Int) -> Int { @jobs_before(time) * @budget }

pub spec fn demand(tasks: [Task], time: Int) -> Int { tasks.sum(task => task.demand_before(time)) }

// The ticks that some tasks leave free before `time`, if every job takes its whole budget. That's
// the furthest that the clock has ever been ahead of their demand.
pub spec fn free_before(tasks: [Task], time: Int) -> Int {
  claim 0 <= result <= max(time, 0)

  if time <= 0 {
    0
  } else {
    max(free_before(tasks, time - 1), time - demand(tasks, time))
  }
}

// The tasks above leave a job enough time before its deadline, which is within its period.
pub spec fn Task.is_schedulable_below(self, above: [Task]) -> Bool {
  @deadline <= @period and free_before(above, @deadline) >= @budget
}

pub spec fn is_schedulable(tasks: [Task]) -> Bool {
  every level in 0..tasks.size { tasks[level].is_schedulable_below(tasks[..level]) }
}

// Whether all the tasks release a job at this time, as they do at tick 0.
pub spec fn starts_cycle(tasks: [Task], time: Int) -> Bool {
  time >= 0 and every task in tasks { time % task.period == 0 }
}

// Whether a task's first job meets its deadline, below the tasks that have a higher priority. If
// that deadline is within its period, so do all its later jobs.
pub fn Task.fits_below(self, above: [Task]) -> Bool {
  claim result == (free_before(above, @deadline) >= @budget)

  @response_time(above) is not none
}

// The first moment by which the tasks above have left a whole budget free.
pub spec fn Task.responds_in(self, above: [Task], time: Int) -> Bool {
  free_before(above, time - 1) < @budget <= free_before(above, time)
}

pub spec fn are_response_times(times: [Int], tasks: [Task]) -> Bool {
  times.size == tasks.size
    and every level in 0..tasks.size { tasks[level].responds_in(tasks[..level], times[level]) }
}

// The longest that a job can take from its release to its end when there are no taps, or none if
// that's past its deadline. The first job takes that long, since it's released together with all of
// those above, which is the worst case.
internal fn Task.response_time(self, above: [Task]) -> Size? {
  claim (result is not none) == (free_before(above, @deadline) >= @budget)
  claim if result is some(time) { @responds_in(above, time) and time <= @deadline }

  try time_to_free(above, @budget, 0, @deadline)
}

// The first time from `start` on at which the clock is `wanted` ticks ahead of the tasks' demand,
// or none if that's after `limit`.
internal fn time_to_free(tasks: [Task], wanted: Int, start: Time, limit: Time) -> Time? {
  proved require wanted >= -4 * max_ticks
  claim if result is some(end) { start <= end <= limit and wanted + demand(tasks, end) <= end }
  claim every time in start..(result else limit + 1) { wanted + demand(tasks, time) > time }

  var time: Int = start
  while time <= limit {
    invariant time >= start and every early in start..time { wanted + demand(tasks, early) > early }
    decreases limit - time

    needed = try wanted.checked_add(try total_demand(tasks, time))
    if needed <= time { return time }
    time = needed
  }

  none
}

// The budgets of the jobs that are released before `time`, or none if that's too much for an Int.
internal fn total_demand(tasks: [Task], time: Time) -> Int? {
  spec exact = demand(tasks, time)

  claim if result is some(work) { work == exact } else { exact > Int.max_value() }

  var total = 0
  for at, task in tasks {
    invariant total == demand(tasks[..at], time) and total >= 0

    total = try total.checked_add(try time.ceil_div(task.period).checked_mul(task.budget))
  }

  total
}
