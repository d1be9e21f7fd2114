// Accepts or refuses a set of tasks, and precomputes the slack of each of its priority levels.
//
// A level's slack is set by its next unfinished job. It's the time that the higher levels leave
// free before that job's deadline, less the work that the level itself has to do by then. The
// table holds only how much that grows from each job to the next, which is less than a period and
// is the same in every cycle.
part proofs/rows

import ./task {
  Task, Ticks, cycles_repeat, free_before, free_time_after_cycles, free_time_below, free_time_rises,
  is_schedulable, max_ticks, starts_cycle,
}

// The upper limit keeps the length of a cycle within an Int.
pub type EntryLimit = Int where 0 <= it <= 1 << 30

type CycleLength = Int where 1 <= it <= (1 << 30) * max_ticks

// This many entries take 16 MiB, and building them takes no more.
const default_max_entries = 1 << 22

// Why a set of tasks wasn't accepted. The first two cases hold the level of the task at fault, and
// the last holds the limit.
pub type Refusal = deadline_after_period(Size) | misses_deadline(Size) | too_large(EntryLimit)

pub Refusal is Shown {
  fn text(self) -> LogLine {
    match self {
      :deadline_after_period(level) => "task {level} has a deadline that's longer than its period"
      :misses_deadline(level) => "task {level} can miss its deadline, even with no taps"
      :too_large(limit) => "the slack table would have more entries than max_entries ({limit})"
    }
  }
}

// One level's slack at tick 0, and what it gains as each of its jobs ends. Lower levels don't
// affect it, so `gains` only covers the cycle of this task and those above it, and then repeats.
pub data Row { initial: u32, gains: List<u32> }

// An accepted set of tasks. A task's level is its index, and level 0 has the highest priority.
pub type SlackTable {
  pub readonly tasks: List<Task>,
  pub readonly rows: List<Row>,
  // The number of ticks after which the releases of all the tasks repeat.
  pub readonly cycle: CycleLength,
} where rows.size == tasks.size
  claim is_schedulable(@tasks)
  claim starts_cycle(@tasks, @cycle)

// Takes the tasks in order of priority, highest first. Periods with few common factors need a huge
// table, which `max_entries` refuses before any of it is built.
pub fn SlackTable.new(tasks: [Task], max_entries: EntryLimit = default_max_entries) -> SlackTable
    fails Refusal {
  claim if succeeds { result.tasks == tasks }

  // A task is only blamed if it's at fault, and those above it aren't.
  claim if fails :deadline_after_period(level) {
    level < tasks.size
      and is_schedulable(tasks[..level])
      and tasks[level].deadline > tasks[level].period
  }

  claim if fails :misses_deadline(level) {
    level < tasks.size
      and is_schedulable(tasks[..level])
      and free_before(tasks[..level], tasks[level].deadline) < tasks[level].budget
  }

  // `cycles[level]` is the cycle of the tasks above that level.
  var cycles: List<Cycle> = [Cycle { ticks: 1, free: 1 }], entry_count = 0
  for level, task in tasks {
    invariant is_schedulable(tasks[..level]) and 0 <= entry_count <= max_entries
    invariant cycles.size == level + 1
    invariant every index in 0..=level { cycles[index].is_of(tasks[..index]) }

    if task.deadline > task.period { fail :deadline_after_period(level) }

    // With no time free, `fits_below` would creep all the way to the deadline to say no.
    cycle = cycles[level]
    proof cycle.none_is_free_if_full(tasks[..level], task.deadline)
    if cycle.free == 0 or not task.fits_below(tasks[..level]) { fail :misses_deadline(level) }

    entry_count += cycle.row_size(task)
    if entry_count > max_entries { fail :too_large(max_entries) }
    prove tasks[..level + 1] == tasks[..level] + [task]
    cycles.push(cycle.including(task, proof_only(tasks[..level])))
  }

  SlackTable { tasks, rows: rows_for(tasks, cycles), cycle: cycles[tasks.size].ticks }
}

// The number of gains in all the rows. Each takes four bytes.
pub fn SlackTable.entry_count(self) -> Int { @rows.sum(row => row.gains.size) }

// Whether the budgets fill the whole processor.
internal fn SlackTable.is_full(self) -> Bool {
  @tasks.sum(task => @cycle / task.period * task.budget) == @cycle
}

// Finds the total of a row up to any job. It keeps the total before every so many of the gains.
internal type RowTotals { checkpoints: List<Int>, per_cycle: Int }

const checkpoint_spacing = 256

internal fn RowTotals.new(row: Row) -> RowTotals {
  var total = 0
  checkpoints = row.gains.chunks(checkpoint_spacing)
    .map(gains => { replace(edit total, total + gains.sum(gain => Int(gain))) })

  RowTotals { checkpoints, per_cycle: total }
}

// The row's initial slack, plus the gains of all the jobs before this one.
internal fn RowTotals.before(self, row: Row, job: Size) -> Int {
  index = job % row.gains.size
  checkpoint = index / checkpoint_spacing
  rest = row.gains[checkpoint * checkpoint_spacing..index].sum(gain => Int(gain))
  job / row.gains.size * @per_cycle + @checkpoints[checkpoint] + rest + row.initial
}

// The time after which some tasks repeat, and how much of it they leave free.
type Cycle { ticks: CycleLength, free: Int } where 0 <= free <= ticks

spec fn Cycle.is_of(self, tasks: [Task]) -> Bool {
  starts_cycle(tasks, @ticks) and @free == free_before(tasks, @ticks)
}

// The number of jobs that one more task releases before it's in step with the cycle again.
fn Cycle.row_size(self, task: Task) -> CycleLength {
  claim result * task.period % @ticks == 0

  divisor = @ticks.gcd(task.period)
  proof quotient_bound(@ticks / divisor * task.period, @ticks, task.period / divisor)
  @ticks / divisor
}

fn Cycle.including(self, task: Task, above: ProofOnly<List<Task>>) -> Cycle {
  proved require @is_of(above), is_schedulable(above), task.is_schedulable_below(above)
  proved require @row_size(task) <= 1 << 30
  claim result.is_of(above + [task])
  claim result.ticks == @row_size(task) * task.period

  job_count = @row_size(task)
  ticks = job_count * task.period
  proof @repeats_until(above, ticks)
  proof free_time_below(above, task, job_count, ticks)
  Cycle { ticks, free: ticks / @ticks * @free - job_count * task.budget }
}

// A reading of a 32-bit timer that runs only while some levels leave the processor free. It wraps,
// but two readings that are at most a period apart give the exact free time between them.
type Reading = u32

// The readings of the timer for the levels above a task, at the end of each of its periods. After
// the last they repeat, higher by `per_cycle` each time.
type Timeline { task: Task, readings: List<Reading>, per_cycle: Reading }

// Each level's timeline follows from those above it, and then becomes its row in the same memory.
fn rows_for(tasks: [Task], cycles: [Cycle]) -> List<Row> {
  var timelines = List<Timeline>()
  for level, task in tasks {
    above = cycles[level]
    var readings = List.filled(above.row_size(task), Reading(0))
    read_timer(edit readings, timelines, task.period, task.period)
    per_cycle = u32.wrap(cycles[level + 1].ticks / above.ticks * above.free)
    timelines.push(Timeline { task, readings, per_cycle })
  }

  var rows = List<Row>()
  while timelines.pop() is some(timeline) { rows.push(timeline.into_row(timelines)) }
  rows.reverse()
  rows
}

fn Timeline.into_row(take self, above: [Timeline]) -> Row {
  var values = take @readings
  if @task.deadline < @task.period { read_timer(edit values, above, @task.deadline, @task.period) }

  // Each reading at a deadline gives way to the free time until the next, less a job's budget.
  budget = u32(@task.budget)
  first = values[0]
  last = values.size - 1
  for job in 0..last { values[job] = (values[job + 1] -% values[job]) - budget }
  values[last] = (first +% @per_cycle -% values[last]) - budget
  Row { initial: first - budget, gains: values }
}

// This many readings stay in the fastest cache while each level in turn is taken out of them.
const block_size = 4_096

// Reads the timer for the levels `above` at evenly spaced times, from `start` on.
fn read_timer(edit readings: [Reading], above: [Timeline], start: Ticks, step: Ticks) {
  readings.parallel_chunks(block_size, (offset, edit block) => {
    block_start = start + offset * step
    for at, edit reading in block { reading = u32.wrap(block_start + at * step) }
    for timeline in above { timeline.take_out_of(edit block, block_start, step) }
  })
}

// Takes the time that this level's jobs use out of readings for the levels above it. At any time,
// its earlier jobs are over, and the latest has had all that was free since its release, up to its
// budget. The loop keeps each quotient and remainder up to date, so that it needn't divide.
fn Timeline.take_out_of(self, edit block: [Reading], start: Int, step: Ticks) {
  Task { period, budget, .. } = @task
  size = @readings.size
  job_step = step / period
  phase_step = step % period
  index_step = job_step % size
  base_step = u32.wrap(job_step / size) *% @per_cycle

  // A job is released as the period before it ends, so that's the reading to start from.
  var job = start / period, phase = start % period
  var index = (job - 1).floor_mod(size), base = u32.wrap((job - 1).floor_div(size)) *% @per_cycle
  for edit reading in block {
    free_since_release = reading -% (base +% @readings[index])
    reading -%= u32.wrap(job * budget) +% min(free_since_release, u32(budget))

    phase += phase_step
    carry = Int(phase >= period)
    phase -= carry * period
    job += job_step + carry
    index += index_step + carry
    lap = Int(index >= size)
    index -= lap * size
    base +%= base_step +% u32(lap) *% @per_cycle
  }
}
