// The plain way to build a slack table, which searches for the free time before each deadline.
// Unlike the model, it's quick enough for periods of any length.
import ./slack_table { Row }
import ./task { Task }

// The tasks have to be a set that's accepted.
pub fn plain_rows(tasks: [Task]) -> List<Row> {
  var rows = List<Row>(), cycle = 1
  for level, task in tasks {
    size = cycle / cycle.gcd(task.period)
    cycle = size * task.period
    var free_time = FreeTime { tasks: tasks[..level] }
    idle_times = List.filled_by(size + 1, job => {
      free_time.up_to(job * task.period + task.deadline) - (job + 1) * task.budget
    })

    gains = List.filled_by(size, job => u32(idle_times[job + 1] - idle_times[job]))
    rows.push(Row { initial: u32(idle_times[0]), gains })
  }

  rows
}

// Measures the free time that some tasks leave, up to each of a rising series of times. `free` is
// the answer for `time`, which is the latest of them.
type FreeTime { tasks: [Task], time: Int = 0, free: Int = 0 }

// The number of ticks before `time` in which none of the tasks runs. This is a binary search and
// not a walk over the jobs, since a fast task may release billions in one period of a slow one.
fn FreeTime.up_to(edit self, time: Int) -> Int {
  var at_most = @free + (time - @time)
  while @free < at_most {
    decreases at_most - @free

    guess = at_most - (at_most - @free) / 2
    if time_to_free(@tasks, guess, @time, time) is some(reached_at) {
      (@time, @free) = (reached_at, guess)
    } else {
      at_most = guess - 1
    }
  }

  @time = time
  @free
}

// The total budget of the jobs that are released before `time`.
fn demand(tasks: [Task], time: Int) -> Int {
  tasks.sum(task => time.ceil_div(task.period) * task.budget)
}

// The earliest time by which the tasks have left `wanted` ticks free, or none if that's after
// `limit`. The search begins at `start`, which mustn't be later than the answer.
fn time_to_free(tasks: [Task], wanted: Int, start: Int, limit: Int) -> Int? {
  var time = start
  while time <= limit {
    needed = wanted + demand(tasks, time)
    if needed <= time { return time }
    time = needed
  }

  none
}
