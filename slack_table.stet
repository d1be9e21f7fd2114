// Accepts or refuses a set of tasks, and precomputes the slack of each of its priority levels.
//
// A level's slack is set by its next unfinished job. It's the time that the higher levels leave
// free before that job's deadline, less the work that the level itself has to do by then. The
// table holds only how much that grows from each job to the next, which is less than a period and
// is the same in every cycle.
import ./task { FreeTime, Task }

// The upper limit keeps the length of a cycle within an Int.
pub type EntryLimit = Int where 0 <= it <= 1 << 30

// This many entries take 16 MiB, and up to five times that while they're being built.
const default_max_entries = 1 << 22

// Why a set of tasks wasn't accepted. The first two cases hold the level of the task at fault, and
// the last holds the limit.
pub type Refusal = deadline_after_period(Size) | misses_deadline(Size) | too_large(EntryLimit)

pub Refusal is Shown {
  fn text(self) -> LogLine {
    match self {
      :deadline_after_period(level) => "task {level} has a deadline that's longer than its period"
      :misses_deadline(level) => "task {level} can miss its deadline, even with no taps"
      :too_large(limit) => "the slack table would have more entries than max_entries ({limit})"
    }
  }
}

// One level's slack at tick 0, and what it gains as each of its jobs ends. Lower levels don't
// affect it, so `gains` only covers the cycle of this task and those above it, and then repeats.
pub data Row { initial: u32, gains: List<u32> }

// An accepted set of tasks. A task's level is its index, and level 0 has the highest priority.
pub type SlackTable {
  pub readonly tasks: List<Task>,
  pub readonly rows: List<Row>,
  // The number of ticks after which the releases of all the tasks repeat.
  pub readonly cycle: Int,
}

// Takes the tasks in order of priority, highest first. Periods with few common factors need a huge
// table, which `max_entries` refuses before any of it is built.
pub fn SlackTable.new(tasks: [Task], max_entries: EntryLimit = default_max_entries) -> SlackTable
    fails Refusal {
  // `cycles[level]` is the cycle of the tasks above that level.
  var cycles: List<Cycle> = [Cycle { ticks: 1, free: 1 }], entry_count = 0
  for level, task in tasks {
    if task.deadline > task.period { fail :deadline_after_period(level) }

    // With no time free, `fits_below` would creep all the way to the deadline to say no.
    cycle = cycles[level]
    if cycle.free == 0 or not task.fits_below(tasks[..level]) { fail :misses_deadline(level) }

    entry_count += cycle.row_size(task)
    if entry_count > max_entries { fail :too_large(max_entries) }
    cycles.push(cycle.including(task))
  }

  rows = List.filled_by(tasks.size, level => row_for(tasks[level], tasks[..level], cycles[level]))
  SlackTable { tasks, rows, cycle: cycles[tasks.size].ticks }
}

// The number of gains in all the rows. Each takes four bytes.
pub fn SlackTable.entry_count(self) -> Int { @rows.sum(row => row.gains.size) }

// The time after which some tasks repeat, and how much of it they leave free.
type Cycle { ticks: Int, free: Int }

// The number of jobs that one more task releases before it's in step with the cycle again.
fn Cycle.row_size(self, task: Task) -> Int { @ticks / @ticks.gcd(task.period) }

fn Cycle.including(self, task: Task) -> Cycle {
  job_count = @row_size(task)
  ticks = job_count * task.period
  Cycle { ticks, free: ticks / @ticks * @free - job_count * task.budget }
}

fn row_for(task: Task, above: [Task], cycle: Cycle) -> Row {
  // The deadlines fall at evenly spaced points of the higher tasks' cycle, though not in order. So
  // that cycle is measured just once, even if the row spans millions of them.
  size = cycle.row_size(task)
  spacing = cycle.ticks / size
  var free_time = FreeTime(above)
  measured = List.filled_by(size, at => free_time.up_to(at * spacing + task.deadline % spacing))

  idle_times = List.filled_by(size + 1, job => {
    deadline = job * task.period + task.deadline
    free = deadline / cycle.ticks * cycle.free + measured[deadline % cycle.ticks / spacing]
    free - (job + 1) * task.budget
  })

  gains = List.filled_by(size, job => u32(idle_times[job + 1] - idle_times[job]))
  Row { initial: u32(idle_times[0]), gains }
}
