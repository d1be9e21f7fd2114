// Accepts or refuses a set of tasks, and precomputes the slack of each of its priority levels.
//
// A level's slack is set by its next unfinished job. It's the time that the higher levels leave
// free before that job's deadline, less the work that the level itself has to do by then. The
// table holds only how much that grows from each job to the next, which is less than a period and
// is the same in every cycle.
part proofs/rows

import ./task {
  Task, Ticks, Time, are_response_times, free_before, free_time_after_cycles, free_time_below,
  free_time_is_worst_at_first, free_time_rises, is_schedulable, max_ticks, multiple_of_multiple,
  starts_cycle,
}

must not panic

// This keeps the length of a cycle within an Int.
const largest_limit = 1 << 30

pub type EntryLimit = Int where 0 <= it <= largest_limit
internal type CycleLength = Int where 1 <= it <= largest_limit * max_ticks

// This many entries take 16 MiB, and building them takes no more.
const default_max_entries = 1 << 22

// Why a set of tasks wasn't accepted. The first two cases hold the level of the task at fault, and
// the last holds the limit.
pub type Refusal = deadline_after_period(Size) | misses_deadline(Size) | too_large(EntryLimit)

pub Refusal is Shown {
  fn text(self) -> LogLine {
    match self {
      :deadline_after_period(level) => "task {level} has a deadline that's longer than its period"
      :misses_deadline(level) => "task {level} can miss its deadline, even with no taps"
      :too_large(limit) => {
        hint: LogLine = "periods that are multiples of one another need far fewer"
        "the slack table would have more entries than max_entries ({limit}); {hint}"
      }
    }
  }
}

// One level's slack at tick 0, and what it gains as each of its jobs ends. Lower levels don't
// affect it, so `gains` only covers the cycle of this task and those above it, and then repeats.
pub data Row { initial: u32, gains: List<u32> } where 0 < gains.size <= largest_limit

// The time that the tasks above leave free before a job's deadline, less the budgets of that job
// and those before it.
pub spec fn allowance(above: [Task], task: Task, job: Int) -> Int {
  free_before(above, job * task.period + task.deadline) - (job + 1) * task.budget
}

// A row covers a whole cycle, and adds up to the allowance of each job in it.
internal spec fn Row.is_of(self, above: [Task], task: Task) -> Bool {
  starts_cycle(above, @gains.size * task.period)
    and @initial == allowance(above, task, 0)
    and every job in 0..@gains.size {
      @gains[job] == allowance(above, task, job + 1) - allowance(above, task, job)
    }
}

// An accepted set of tasks. A task's level is its index, and level 0 has the highest priority.
pub type SlackTable {
  pub readonly tasks: List<Task>,
  pub readonly rows: List<Row>,
  // The number of ticks after which the releases of all the tasks repeat.
  pub readonly cycle: CycleLength,
  free_per_cycle: Int,
  // Each level's longest time from a release to the job's end, when there are no taps.
  internal readonly response_times: List<Size>,
} where rows.size == tasks.size and response_times.size == tasks.size
  claim is_schedulable(@tasks) and are_response_times(@response_times, @tasks)
  claim starts_cycle(@tasks, @cycle) and @free_per_cycle == free_before(@tasks, @cycle)
  claim @rows.sum(row => row.gains.size) <= largest_limit
  claim every level in 0..@tasks.size { @rows[level].is_of(@tasks[..level], @tasks[level]) }
  claim every level, row in @rows { @cycle % (row.gains.size * @tasks[level].period) == 0 }

// Takes the tasks in order of priority, highest first. Periods with few common factors need a huge
// table, which `max_entries` refuses before any of it is built.
pub fn SlackTable.new(tasks: [Task], max_entries: EntryLimit = default_max_entries) -> SlackTable
    fails Refusal {
  claim if succeeds {
    result.tasks == tasks and result.entry_count() <= max_entries
  }

  // A task is only blamed if it's at fault, and those above it aren't.
  claim if fails :deadline_after_period(level) {
    level < tasks.size
      and is_schedulable(tasks[..level])
      and tasks[level].deadline > tasks[level].period
  }

  claim if fails :misses_deadline(level) {
    level < tasks.size
      and is_schedulable(tasks[..level])
      and free_before(tasks[..level], tasks[level].deadline) < tasks[level].budget
  }

  // `cycles[level]` is the cycle of the tasks above that level.
  var cycles: List<Cycle> = [Cycle { ticks: 1, free: 1 }], entry_count = 0
  var response_times = List<Size>()
  for level, task in tasks {
    invariant is_schedulable(tasks[..level]) and 0 <= entry_count <= max_entries
    invariant are_cycles_of(cycles, tasks, level)
    invariant entry_count == range_list(0, level).sum(at => cycles[at + 1].ticks / tasks[at].period)
    invariant every earlier in cycles { cycles[level].ticks % earlier.ticks == 0 }

    if task.deadline > task.period { fail :deadline_after_period(level) }

    // With no time free, `response_time` would creep all the way to the deadline to say no.
    cycle = cycles[level]
    proof cycle.none_is_free_if_full(tasks[..level], task.deadline)
    if cycle.free == 0 { fail :misses_deadline(level) }
    response_time = task.response_time(tasks[..level]) else fail :misses_deadline(level)
    response_times.push(response_time)

    entry_count += cycle.row_size(task)
    if entry_count > max_entries { fail :too_large(max_entries) }
    prove tasks[..level + 1] == tasks[..level] + [task]
    cycles.push(cycle.including(task, proof_only(tasks[..level])))
    prove every index in 0..=level { cycles[level + 1].ticks % cycles[index].ticks == 0 } by {
      multiple_of_multiple(cycles[level + 1].ticks, cycle.ticks, cycles[index].ticks)
    }
  }

  rows = rows_for(tasks, cycles)
  prove every at, row in rows { row.gains.size == cycles[at + 1].ticks / tasks[at].period }
  prove rows.sum(row => row.gains.size) == entry_count
  whole = cycles[tasks.size]
  SlackTable { tasks, rows, cycle: whole.ticks, free_per_cycle: whole.free, response_times }
}

// The number of gains in all the rows. Each takes four bytes.
pub fn SlackTable.entry_count(self) -> Int { @rows.sum(row => row.gains.size) }

// Whether the budgets fill the whole processor.
internal fn SlackTable.is_full(self) -> Bool { @free_per_cycle == 0 }

// The longest that the jobs can keep the processor busy without once catching up.
internal fn SlackTable.longest_spell(self) -> Size { @response_times.last() else 0 }

// The time that the budgets leave free in a stretch of this length, on average and rounded down.
internal fn SlackTable.free_share(self, length: Size) -> Size {
  Size(i128(length) * @free_per_cycle / @cycle)
}

// The time after which some tasks repeat, and how much of it they leave free.
type Cycle { ticks: CycleLength, free: Int } where 0 <= free <= ticks

spec fn Cycle.is_of(self, tasks: [Task]) -> Bool {
  starts_cycle(tasks, @ticks) and @free == free_before(tasks, @ticks)
}

// There's a cycle for the tasks above each of the first `count` levels, and one for them all.
spec fn are_cycles_of(cycles: [Cycle], tasks: [Task], count: Int) -> Bool {
  cycles.size == count + 1
    and count <= tasks.size
    and (every level in 0..=count { cycles[level].is_of(tasks[..level]) })
    and every level in 0..count {
      cycles[level].row_size(tasks[level]) <= largest_limit
        and cycles[level + 1].ticks == cycles[level].row_size(tasks[level]) * tasks[level].period
    }
}

// The number of jobs that one more task releases before it's in step with the cycle again.
fn Cycle.row_size(self, task: Task) -> CycleLength {
  claim result * task.period % @ticks == 0

  @ticks / @ticks.gcd(task.period)
}

fn Cycle.including(self, task: Task, above: ProofOnly<List<Task>>) -> Cycle {
  proved require @is_of(above), is_schedulable(above), task.is_schedulable_below(above)
  proved require @row_size(task) <= largest_limit
  claim result.is_of(above + [task])
  claim result.ticks == @row_size(task) * task.period

  job_count = @row_size(task)
  ticks = job_count * task.period
  proof @repeats_until(above, ticks)
  proof free_time_below(above, task, job_count, ticks)
  Cycle { ticks, free: ticks / @ticks * @free - job_count * task.budget }
}

// A reading of a 32-bit timer that runs only while some levels leave the processor free. It wraps,
// but two readings that are at most a period apart give the exact free time between them.
type Reading = u32

// The readings of the timer for the levels above a task, at the end of each of its periods. After
// the last they repeat, higher by `per_cycle` each time.
type Timeline { task: Task, readings: List<Reading>, per_cycle: Reading }
  where 0 < readings.size <= largest_limit

spec fn reading_at(tasks: [Task], time: Int) -> Int { free_before(tasks, time) % (1 << 32) }

spec fn are_readings(readings: [Reading], tasks: [Task], start: Int, step: Int) -> Bool {
  every at in 0..readings.size { readings[at] == reading_at(tasks, start + at * step) }
}

spec fn Timeline.is_of(self, above: [Task], task: Task) -> Bool {
  @task == task
    and is_schedulable(above)
    and task.is_schedulable_below(above)
    and starts_cycle(above, @readings.size * task.period)
    and @per_cycle == reading_at(above, @readings.size * task.period)
    and are_readings(@readings, above, task.period, task.period)
}

spec fn are_timelines_of(timelines: [Timeline], tasks: [Task]) -> Bool {
  timelines.size <= tasks.size
    and every level in 0..timelines.size { timelines[level].is_of(tasks[..level], tasks[level]) }
}

// Each level's timeline follows from those above it, and then becomes its row in the same memory.
fn rows_for(tasks: [Task], cycles: [Cycle]) -> List<Row> {
  require cycles.size == tasks.size + 1
  proved require is_schedulable(tasks), are_cycles_of(cycles, tasks, tasks.size)
  claim result.size == tasks.size
  claim every level in 0..tasks.size { result[level].is_of(tasks[..level], tasks[level]) }
  claim every level, row in result { row.gains.size == cycles[level].row_size(tasks[level]) }

  var timelines = List<Timeline>()
  for level, task in tasks {
    invariant timelines.size == level and are_timelines_of(timelines, tasks)

    above = cycles[level]
    var readings = List.filled(above.row_size(task), Reading(0))
    read_timer(edit readings, timelines, task.period, task.period, proof_only(tasks))
    proof above.repeats_until(tasks[..level], cycles[level + 1].ticks)
    per_cycle = u32.wrap(cycles[level + 1].ticks / above.ticks * above.free)
    timelines.push(Timeline { task, readings, per_cycle })
  }

  var rows = List<Row>()
  while timelines.pop() is some(timeline) {
    invariant every index, each in timelines {
      each.readings.size == cycles[index].row_size(tasks[index])
    }

    invariant every level in timelines.size..tasks.size {
      rows[tasks.size - 1 - level].is_of(tasks[..level], tasks[level])
        and rows[tasks.size - 1 - level].gains.size == cycles[level].row_size(tasks[level])
    }

    rows.push(timeline.into_row(timelines, proof_only(tasks)))
  }

  rows.reverse()
  rows
}

fn Timeline.into_row(take self, above: [Timeline], tasks: ProofOnly<List<Task>>) -> Row {
  proved require are_timelines_of(above, tasks), @is_of(tasks[..above.size], @task)
  claim result.is_of(tasks[..above.size], @task) and result.gains.size == @readings.size

  spec higher = tasks[..above.size]
  Timeline { task, readings, per_cycle } = take self
  var values = take readings
  if task.deadline < task.period {
    read_timer(edit values, above, task.deadline, task.period, tasks)
  }

  // Each reading at a deadline gives way to the free time until the next, less a job's budget.
  budget = u32(task.budget)
  first = values[0]
  last = values.size - 1
  for job in 0..last {
    invariant values.size == last + 1
    invariant every at in 0..job {
      values[at] == allowance(higher, task, at + 1) - allowance(higher, task, at)
    }

    invariant every at in job..=last {
      values[at] == reading_at(higher, task.deadline + at * task.period)
    }

    proof readings_give_gain(higher, task, job, values[job], values[job + 1])
    values[job] = (values[job + 1] -% values[job]) - budget
  }

  proof free_time_after_cycles(higher, values.size * task.period, 1, task.deadline)
  proof readings_give_gain(higher, task, last, values[last], first +% per_cycle)
  values[last] = (first +% per_cycle -% values[last]) - budget
  Row { initial: first - budget, gains: values }
}

// This many readings stay in the fastest cache while each level in turn is taken out of them.
const block_size = 4_096

// Reads the timer for the levels `above` at evenly spaced times, from `start` on.
fn read_timer(
  edit readings: [Reading],
  above: [Timeline],
  start: Ticks,
  step: Ticks,
  tasks: ProofOnly<List<Task>>,
) {
  require readings.size <= largest_limit
  proved require are_timelines_of(above, tasks)
  claim are_readings(readings, tasks[..above.size], start, step)

  readings.parallel_chunks(block_size, (offset, edit block) => {
    read_block(edit block, above, start + offset * step, step, tasks)
  })
}

inline fn read_block(
  edit block: [Reading],
  above: [Timeline],
  start: CycleLength,
  step: Ticks,
  tasks: ProofOnly<List<Task>>,
) {
  require block.size <= block_size
  proved require are_timelines_of(above, tasks)
  claim are_readings(block, tasks[..above.size], start, step)

  for at, edit reading in block { reading = u32.wrap(start + at * step) }

  for level, timeline in above {
    // The block has the readings for the levels that have been taken out so far.
    invariant are_readings(block, tasks[..level], start, step)

    timeline.take_out_of(edit block, start, step, proof_only(tasks[..level]))
  }
}

// Takes the time that this level's jobs use out of readings for the levels above it. At any time,
// its earlier jobs are over, and the latest has had all that was free since its release, up to its
// budget. The loop keeps each quotient and remainder up to date, so that it needn't divide.
fn Timeline.take_out_of(
  self,
  edit block: [Reading],
  start: CycleLength,
  step: Ticks,
  above: ProofOnly<List<Task>>,
) {
  require block.size <= block_size
  proved require @is_of(above, @task), are_readings(block, above, start, step)
  claim are_readings(block, above + [@task], start, step)

  Task { period, budget, .. } = @task
  size = @readings.size
  job_step = step / period
  phase_step = step % period
  index_step = job_step % size
  base_step = u32.wrap(job_step / size) *% @per_cycle

  // A job is released as the period before it ends, so that's the reading to start from.
  var job = start / period, phase = start % period
  var index = (job - 1).floor_mod(size), base = u32.wrap((job - 1).floor_div(size)) *% @per_cycle
  spec var laps = (job - 1).floor_div(size)
  for at, edit reading in block {
    invariant 0 <= phase < period and job >= 0 and job * period + phase == start + at * step

    // The reading at the job's release is the one at `index`, after `laps` whole cycles.
    invariant 0 <= index < size and laps * size + index == job - 1
    invariant base == u32.wrap(laps * @per_cycle)

    proof @reading_at_release(above, job, laps, index)
    proof reading_below(above, @task, job, start + at * step, base +% @readings[index], reading)
    free_since_release = reading -% (base +% @readings[index])
    reading -%= u32.wrap(job * budget) +% min(free_since_release, u32(budget))

    phase += phase_step
    carry = Int(phase >= period)
    phase -= carry * period
    job += job_step + carry
    index += index_step + carry
    lap = Int(index >= size)
    index -= lap * size
    base +%= base_step +% u32(lap) *% @per_cycle
    spec laps += job_step / size + lap
  }
}
