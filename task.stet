// Periodic tasks, and whether they meet their deadlines if every job takes its whole budget.

// The range of a 32-bit timer, which is what lets a slack table keep each entry in four bytes.
pub const max_ticks = 0xffff_ffff

// A length of time. The caller chooses how long a tick is.
pub type Ticks = Int where 1 <= it <= max_ticks

// A task releases a job at tick 0, and then once every period. Each job runs for at most `budget`
// ticks, and has to finish within `deadline` ticks of its release.
pub data Task { period: Ticks, budget: Ticks, deadline: Ticks }

// Whether every job of a task meets its deadline, below the tasks that have a higher priority.
pub fn Task.fits_below(self, above: [Task]) -> Bool { @response_time(above, @deadline) is not none }

// The longest that a job can take from its release to its end when there are no taps, or none if
// that's more than `limit`. The first job takes that long, since it's released together with all of
// those above, which is the worst case.
internal fn Task.response_time(self, above: [Task], limit: Int) -> Int? {
  var time = 0
  while time <= limit {
    needed = @budget + above.sum(task => time.ceil_div(task.period) * task.budget)
    if needed <= time { return time }
    time = needed
  }

  none
}
