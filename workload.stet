// The work that the jobs really bring, from which the schedule at any time can be worked out
// without playing it from the start.
//
// The time that some levels leave free before `time` is the largest value, at any moment up to
// then, of that moment less the work that's been released before it. The moment that matters is the
// start of their current busy spell, so only recent jobs have to be remembered.
import parallel
import ./kernel { Job }
import ./slack_table { SlackTable }
import ./task { Task, Ticks }

// Some job's time isn't from 1 up to its budget.
pub data BadJobTime {}

pub inline fn checked_time(job: Job, budget: Ticks, job_time: pure fn(Job) -> Int) -> Ticks
    fails BadJobTime {
  needed = job_time(job)
  if needed < 1 or needed > budget { fail BadJobTime {} }
  needed
}

// A Workload keeps up to 16 bytes for each job that's released in the longest busy spell. A set
// with more than this many is played step by step instead.
const max_recent_jobs = 1 << 16

// Each level's longest time from a release to the job's end. The last is the longest busy spell.
// Returns none if that holds too many jobs for a Workload.
pub fn response_times(tasks: [Task]) -> List<Int>? {
  var times = List<Int>(), limit = Int.max_value()
  for level, task in tasks {
    limit = min(limit, task.period * max_recent_jobs)
    times.push(try task.response_time(tasks[..level], limit))
  }

  longest = times.last() else 0
  if tasks.sum(task => longest / task.period) > max_recent_jobs { return none }
  times
}

// One level's recent jobs. `totals` is a ring, which has the time that they take up to each job.
type History {
  task: Task,
  response_time: Int,
  totals: List<Int>,
  next_job: Size = 0,
  // The time that the higher levels left free before the release of one job, the latest that's been
  // needed. Jobs are only ever needed in order, so none is worked out twice.
  measured_job: Int = -1,
  free_at_release: Int = 0,
}

// The time that the jobs before this one take. Only the differences between totals have a meaning.
fn History.total_before(self, job: Int) -> Int { @totals[job & (@totals.size - 1)] }

// Records the jobs that are released before `time`, and returns the level's total.
inline fn History.record_until(
  edit self,
  level: Size,
  time: Int,
  job_time: pure fn(Job) -> Int,
) -> Int fails BadJobTime {
  Task { period, budget, .. } = @task
  var job = @next_job, total = @total_before(job)
  edit totals = @totals[..]
  while job * period < time {
    total += checked_time(Job { level, number: job }, budget, job_time)
    job += 1
    totals[job & (totals.size - 1)] = total
  }

  @next_job = job
  total
}

fn History.skip_until(edit self, time: Size) {
  job = time.ceil_div(@task.period)
  if job <= @next_job { return }
  @totals[job & (@totals.size - 1)] = @total_before(@next_job)
  @next_job = job
}

// Moves forward through a run, and checks every job's time on the way.
pub type Workload {
  histories: List<History>,
  cycle: Int,
  longest_spell: Int,
  // Every job that's released before this time has been recorded or passed over.
  reached: Int = 0,
  check_from: Size,
}

// Jobs that are released before `check_from` are only asked about if they could affect an answer.
pub fn Workload.new(slack_table: SlackTable, response_times: [Int], check_from: Size) -> Workload {
  longest_spell = response_times.last() else 0
  histories = List.filled_by(response_times.size, level => {
    task = slack_table.tasks[level]
    ring_size = 1 << (longest_spell / task.period + 1).bit_width()
    History { task, response_time: response_times[level], totals: List.filled(ring_size, 0) }
  })

  Workload { histories, cycle: slack_table.cycle, longest_spell, check_from }
}

// Moves on to `time`, and returns the time that the jobs leave free before it. That's counted from
// no particular start. Jobs of earlier cycles that haven't been reached yet are never asked about.
pub fn Workload.jump_to(edit self, time: Size, job_time: pure fn(Job) -> Int) -> Int
    fails BadJobTime {
  require time >= @reached

  cycle_start = time - time % @cycle
  earliest = max(cycle_start, time - @longest_spell)
  if earliest > @reached {
    check_jobs(@histories, max(cycle_start, max(@reached, @check_from)), earliest, job_time)
    for edit history in @histories { history.skip_until(earliest) }
  }

  _ = @record_until(time, job_time)
  free_time(edit @histories, time, earliest)
}

// Gives each level's next unfinished job and the ticks that it's had, in a schedule with no taps.
// This has to come straight after `jump_to`, which measures each job that could be unfinished.
pub fn Workload.visit_progress(self, visit: fn(Size, Size, Size)) {
  var free = @reached
  for level, history in @histories {
    job = history.next_job - 1
    is_recent = @reached - job * history.task.period < history.response_time
    used = free - history.free_at_release
    if is_recent and history.total_before(job) + used < history.total_before(job + 1) {
      visit(level, job, used)
      free -= history.total_before(job) + used
    } else {
      visit(level, job + 1, 0)
      free -= history.total_before(job + 1)
    }
  }
}

// Moves on to the first time by which the jobs have left `wanted` ticks free, and returns it. That
// mustn't be before `start`. If it's after `limit`, this stops there and returns some later time.
pub fn Workload.run_until_free(
  edit self,
  wanted: Int,
  start: Int,
  limit: Int,
  job_time: pure fn(Job) -> Int,
) -> Int fails BadJobTime {
  var time = start
  while time <= limit {
    needed = wanted + @record_until(time, job_time)
    if needed <= time { break }
    time = needed
  }

  time
}

// Returns the total time of the jobs that are released before `time`.
fn Workload.record_until(edit self, time: Int, job_time: pure fn(Job) -> Int) -> Int
    fails BadJobTime {
  var total = 0
  for level, edit history in @histories { total += history.record_until(level, time, job_time) }
  @reached = time
  total
}

// The time that these levels leave free before `time`, if their busy spell didn't begin before
// `earliest`. Either they're idle at `time`, or the lowest one with work to do has left none free
// since it released that job.
// allow(deep-input): each call is for fewer levels and an earlier time in one busy spell.
fn free_time(edit histories: [History], time: Int, earliest: Int) -> Int {
  claim terminates

  var most = Int.min_value(), work_below = 0
  for level in reverse 0..histories.size {
    job = time.ceil_div(histories[level].task.period) - 1
    release = job * histories[level].task.period
    if release >= earliest and time - release < histories[level].response_time {
      if histories[level].measured_job != job {
        free = free_time(edit histories[..level], release, earliest)
        (histories[level].measured_job, histories[level].free_at_release) = (job, free)
      }

      history = histories[level]
      most = max(most, history.free_at_release - history.total_before(job) - work_below)
    }

    work_below += histories[level].total_before(job + 1)
  }

  max(most, time - work_below)
}

// Checks the times of the jobs that are released from `start` up to `end`. They can't affect a tap,
// but a Run refuses a bad time anywhere in a cycle, up to its last tap.
fn check_jobs(histories: [History], start: Size, end: Size, job_time: pure fn(Job) -> Int)
    fails BadJobTime {
  shortest = histories.min_by(history => history.task.period)?.task.period else return
  length = shortest * periods_per_slice
  if end - start <= length { return check_slice(histories, start, end, job_time) }

  parallel.each_index((end - start).ceil_div(length), slice => {
    from = start + slice * length
    check_slice(histories, from, min(from + length, end), job_time)
  })
}

// A long quiet stretch is shared among the cores, in slices of this many of the shortest period.
const periods_per_slice = 1 << 16

fn check_slice(histories: [History], start: Size, end: Size, job_time: pure fn(Job) -> Int)
    fails BadJobTime {
  for level, history in histories {
    Task { period, budget, .. } = history.task
    for number in start.ceil_div(period)..end.ceil_div(period) {
      _ = checked_time(Job { level, number }, budget, job_time)
    }
  }
}
