// Periodic tasks, and how much time a set of them leaves free if every job takes its whole budget.

// The range of a 32-bit timer, which is what lets a slack table keep each entry in four bytes.
pub const max_ticks = 0xffff_ffff

// A length of time. The caller chooses how long a tick is.
pub type Ticks = Int where 1 <= it <= max_ticks

// A task releases a job at tick 0, and then once every period. Each job runs for at most `budget`
// ticks, and has to finish within `deadline` ticks of its release.
pub data Task { period: Ticks, budget: Ticks, deadline: Ticks }

// Whether every job of a task meets its deadline, below the tasks that have a higher priority. Its
// first job decides, since that's released together with all of theirs, which is the worst case.
pub fn Task.fits_below(self, above: [Task]) -> Bool {
  time_to_free(above, @budget, 0, @deadline) is not none
}

// Measures the free time that some tasks leave, up to each of a rising series of times. `free` is
// the answer for `time`, which is the latest of them.
pub type FreeTime { tasks: [Task], time: Int = 0, free: Int = 0 }

// The tasks have to meet their deadlines.
pub fn FreeTime.new(tasks: [Task]) -> FreeTime { FreeTime { tasks } }

// The number of ticks before `time` in which none of the tasks runs. This is a binary search and
// not a walk over the jobs, since a fast task may release billions in one period of a slow one.
pub fn FreeTime.up_to(edit self, time: Int) -> Int {
  var at_most = @free + (time - @time)
  while @free < at_most {
    decreases at_most - @free

    guess = at_most - (at_most - @free) / 2
    if time_to_free(@tasks, guess, @time, time) is some(reached_at) {
      (@time, @free) = (reached_at, guess)
    } else {
      at_most = guess - 1
    }
  }

  @time = time
  @free
}

// The total budget of the jobs that are released before `time`.
fn demand(tasks: [Task], time: Int) -> Int {
  tasks.sum(task => time.ceil_div(task.period) * task.budget)
}

// The earliest time by which the tasks have left `wanted` ticks free, or none if that's after
// `limit`. The search begins at `start`, which mustn't be later than the answer.
fn time_to_free(tasks: [Task], wanted: Int, start: Int, limit: Int) -> Int? {
  var time = start
  while time <= limit {
    needed = wanted + demand(tasks, time)
    if needed <= time { return time }
    time = needed
  }

  none
}
