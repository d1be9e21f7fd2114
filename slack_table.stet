// Accepts or refuses a set of tasks, and precomputes the slack of each of its priority levels.
//
// A level's slack is set by its next unfinished job. It's the time that the higher levels leave
// free before that job's deadline, less the work that the level itself has to do by then. The
// table holds only how much that grows from each job to the next, which is less than a period and
// is the same in every cycle.
import ./task { FreeTime, Task }

// The upper limit keeps the length of a cycle within an Int.
pub type EntryLimit = Int where 0 <= it <= 1 << 30

// This many entries take 16 MiB.
const default_max_entries = 1 << 22

// Why a set of tasks wasn't accepted. The first two cases hold the level of the task at fault, and
// the last holds the limit.
pub type Refusal = deadline_after_period(Size) | misses_deadline(Size) | too_large(EntryLimit)

pub Refusal is Shown {
  fn text(self) -> LogLine {
    match self {
      :deadline_after_period(level) => "task {level} has a deadline that's longer than its period"
      :misses_deadline(level) => "task {level} can miss its deadline, even with no taps"
      :too_large(limit) => "the slack table would have more entries than max_entries ({limit})"
    }
  }
}

// One level's slack at tick 0, and what it gains as each of its jobs ends. Lower levels don't
// affect it, so `gains` only covers the cycle of this task and those above it, and then repeats.
pub data Row { initial: u32, gains: List<u32> }

// An accepted set of tasks. A task's level is its index, and level 0 has the highest priority.
pub type SlackTable {
  pub readonly tasks: List<Task>,
  pub readonly rows: List<Row>,
  // The number of ticks after which the releases of all the tasks repeat.
  pub readonly cycle: Int,
}

// Takes the tasks in order of priority, highest first. Periods with few common factors need a huge
// table, which `max_entries` refuses before any of it is built.
pub fn SlackTable.new(tasks: [Task], max_entries: EntryLimit = default_max_entries) -> SlackTable
    fails Refusal {
  // `spare` is the free time in one cycle of the tasks so far.
  var row_sizes = List<Size>(), entry_count = 0, cycle = 1, spare = 1
  for level, task in tasks {
    if task.deadline > task.period { fail :deadline_after_period(level) }

    // With no time to spare, `fits_below` would creep all the way to the deadline to say no.
    if spare == 0 or not task.fits_below(tasks[..level]) { fail :misses_deadline(level) }

    common = cycle.gcd(task.period)
    row_size = cycle / common
    entry_count += row_size
    if entry_count > max_entries { fail :too_large(max_entries) }
    row_sizes.push(row_size)
    cycle = row_size * task.period
    spare = spare * (task.period / common) - row_size * task.budget
  }

  rows =
    List.filled_by(tasks.size, level => row_for(tasks[level], tasks[..level], row_sizes[level]))
  SlackTable { tasks, rows, cycle }
}

// The number of gains in all the rows. Each takes four bytes.
pub fn SlackTable.entry_count(self) -> Int { @rows.sum(row => row.gains.size) }

fn row_for(task: Task, above: [Task], size: Size) -> Row {
  var free_time = FreeTime(above), gains = List<u32>()
  var free = free_time.up_to(task.deadline)
  initial = u32(free - task.budget)
  gains.reserve(size)
  for job in 1..=size {
    next_free = free_time.up_to(job * task.period + task.deadline)
    gains.push(u32(next_free - free - task.budget))
    free = next_free
  }

  Row { initial, gains }
}
