// The work that the jobs really bring, from which the schedule at any time can be worked out
// without playing it from the start.
//
// The time that some levels leave free before `time` is the largest value, at any moment up to
// then, of that moment less the work that's been released before it. The moment that matters is the
// start of their current busy spell, so only recent jobs have to be remembered.
part proofs/histories

import ./decisions { Job }
import ./levels { JobNumber }
import ./proofs/job_times { JobTimes, are_totals_of, totals_rise }
import ./slack_table { CycleLength, SlackTable }
import ./task {
  Task, Ticks, Time, cycles_repeat, first_job_comes_first, free_before, free_time_rises, max_time,
  releases_rise, starts_cycle,
}

// Some job's time isn't from 1 up to its budget, or the clock would pass its end. A replay finds
// which comes first.
pub data Obstacle {}

pub inline fn checked_time(job: Job, budget: Ticks, job_time: pure fn(Job) -> Int) -> Ticks
    fails Obstacle {
  needed = job_time(job)
  if needed < 1 or needed > budget { fail Obstacle {} }
  needed
}

pub inline fn time_after(start: Int, length: Int) -> Time fails Obstacle {
  claim fails == not (0 <= start + length <= max_time)
  claim never panics

  Time.of(i128(start) + length) else fail Obstacle {}
}

// A Workload keeps up to 16 bytes for each job that's released in the longest busy spell. A set
// with more than this many is replayed instead.
const max_recent_jobs = 1 << 16

pub fn fits_in_workload(slack_table: SlackTable) -> Bool {
  slack_table.tasks.sum(task => i128(slack_table.longest_spell() / task.period)) <= max_recent_jobs
}

// One level's recent jobs. `totals` is a ring, which has the time that they take up to each job.
type History {
  task: Task,
  response_time: Size,
  totals: List<Int>,
  next_job: JobNumber = 0,
  // The time that the higher levels left free before the release of one job, the latest that's been
  // needed. Jobs are only ever needed in order, so none is worked out twice.
  measured_job: Int = -1,
  free_at_release: Int = 0,
  // What the ring would hold if it never forgot. A job that was skipped counts as taking no time.
  all_totals: ProofOnly<List<Int>> = proof_only([0]),
} where totals.size > 0

// The ring has room for all the jobs of the longest busy spell.
fn History.new(task: Task, response_time: Size, longest_spell: Size) -> History {
  proved require task.budget <= task.period
  claim result.remembers(0) and result.has_room_for(longest_spell)

  ring_size = 1 << (longest_spell / task.period + 1).bit_width()
  History { task, response_time, totals: List.filled(ring_size, 0) }
}

// The time that the jobs before this one take. Only the differences between totals have a meaning.
fn History.total_before(self, job: Int) -> Int {
  claim if job >= 0 and @totals.size.is_power_of_two() { result == @totals[job % @totals.size] }

  @totals[job & (@totals.size - 1)]
}

// Records the jobs that are released before `time`.
inline fn History.record_until(
  edit self,
  level: Size,
  time: Time,
  job_time: pure fn(Job) -> Int,
  earliest: ProofOnly<Size>,
) fails Obstacle {
  spec first = (old @task).jobs_before(earliest)

  proved require @remembers(first), @next_job <= @task.jobs_before(time)
  claim if succeeds {
    @continues(old self, @task.jobs_before(time)) and @remembers(first)
  }

  while @has_job_before(time) {
    decreases Int.max_value() - @next_job

    @record(checked_time(Job { level, number: @next_job }, @task.budget, job_time), earliest)
  }
}

fn History.has_job_before(self, time: Time) -> Bool {
  proved require @next_job <= @task.jobs_before(time)

  @next_job * @task.period < time
}

fn History.record(edit self, needed: Ticks, earliest: ProofOnly<Size>) {
  spec first = (old @task).jobs_before(earliest)

  proved require @remembers(first), needed <= @task.budget, @next_job * @task.period < max_time
  claim @continues(old self, old @next_job + 1) and @remembers(first)

  proof totals_rise(@all_totals, @task, 0, @next_job)
  total = @total_before(@next_job) + needed
  proof ring_takes_one_more(@totals, @all_totals, first, total)
  @next_job += 1
  @totals[@next_job & (@totals.size - 1)] = total
  @all_totals = proof_only(@all_totals + [total])
}

fn History.skip_until(edit self, time: Size) {
  proved require @remembers(@next_job), @next_job <= @task.jobs_before(time)
  claim @continues(old self, @task.jobs_before(time)) and @remembers(@next_job)

  job = time.ceil_div(@task.period)
  if job <= @next_job { return }
  total = @total_before(@next_job)
  @totals[job & (@totals.size - 1)] = total
  @all_totals = proof_only(@all_totals + range_list(@next_job, job).map(_ => total))
  @next_job = job
}

// Moves forward through a run, and checks the time of every job that it records.
pub type Workload {
  histories: List<History>,
  cycle: CycleLength,
  longest_spell: Size,
  // Every job that's released before this time has been recorded or passed over.
  pub readonly reached: Time = 0,
  // The jobs so far, and the time before which they no longer matter.
  known: ProofOnly<JobTimes>,
  earliest: ProofOnly<Size> = proof_only(0),
}

pub spec fn Workload.tasks(self) -> [Task] { @known.tasks }

// What each method keeps true, unless it fails.
pub spec fn Workload.is_of(self, tasks: [Task]) -> Bool {
  @tasks() == tasks and @is_consistent() and @earliest <= @earliest_spell(@reached)
}

// Every job that could be unfinished has been measured, from as far back as matters.
pub spec fn Workload.has_just_jumped(self) -> Bool {
  @reached <= 1 << 56 and @earliest == @earliest_spell(@reached) and every history in @histories {
    history.reaches_back_to(@earliest) and history.is_measured_at(@earliest, @reached)
  }
}

pub fn Workload.new(slack_table: SlackTable) -> Workload {
  claim result.is_of(slack_table.tasks) and result.reached == 0

  longest_spell = slack_table.longest_spell()
  histories = List.filled_by(slack_table.tasks.size, level => {
    History(slack_table.tasks[level], slack_table.response_times[level], longest_spell)
  })

  Workload {
    histories,
    cycle: slack_table.cycle,
    longest_spell,
    known: proof_only(JobTimes.new(slack_table.tasks, slack_table.tasks.map(_ => [0][..]), 0)),
  }
}

// Moves on to `time`, and returns the time that the jobs leave free before it. That's counted from
// no particular start. It only asks about the jobs of one busy spell, in the same cycle.
pub fn Workload.jump_to(edit self, time: Size, job_time: pure fn(Job) -> Int) -> Int
    fails Obstacle {
  proved require @is_of(@tasks()), time >= @reached
  claim if succeeds {
    @is_of((old self).tasks()) and @reached == time and @has_just_jumped()
  }

  earliest = max(time - time % @cycle, time - @longest_spell)
  if earliest > @reached { @skip_until(earliest) }

  proof histories_forget(@histories, @known, @earliest, earliest)
  @earliest = proof_only(earliest)
  @record_until(time, job_time)
  proof @rings_reach_back()
  free_time(edit @histories, time, earliest, @known)
}

fn Workload.skip_until(edit self, time: Size) {
  proved require @is_consistent(), time > @reached
  claim @follows(old self) and @reached == time and @earliest == time

  for level, edit history in @histories {
    invariant every done in 0..level {
      @histories[done].continues((old @histories)[done], @tasks()[done].jobs_before(time))
        and @histories[done].remembers(@histories[done].next_job)
    }

    invariant every rest in level..@histories.size { @histories[rest] == (old @histories)[rest] }

    proof releases_rise(history.task, @reached, time)
    history.skip_until(time)
  }

  @known = proof_only(JobTimes.new(@tasks(), @histories.map(history => history.all_totals), time))
  (@reached, @earliest) = (time, proof_only(time))
}

// A level's next unfinished job, and the ticks that it's had.
pub data Progress { job: Size, used: Size }

// A level is at least as far on as it would be with no taps, if every job took its whole budget.
pub spec fn Progress.keeps_up(self, above: [Task], task: Task, now: Int) -> Bool {
  if @job == task.jobs_before(now) { return @used == 0 }
  @job == task.jobs_before(now) - 1
    and free_before(above, now) - free_before(above, @job * task.period) <= @used < task.budget
}

// Gives each level's progress, in a schedule with no taps.
pub fn Workload.list_progress(self, edit progress: List<Progress>) {
  spec tasks = @tasks()

  proved require @is_of(tasks), @has_just_jumped()
  claim progress.size == tasks.size
  claim every level, task in tasks { progress[level].keeps_up(tasks[..level], task, @reached) }

  progress.clear()
  var free = @reached
  for level, history in @histories {
    invariant progress.size == level and @known.is_estimate(level, @earliest, @reached, free)
    invariant every done in 0..level {
      progress[done].keeps_up(tasks[..done], tasks[done], @reached)
    }

    proof @looks_back_far_enough(level)
    job = history.next_job - 1
    is_recent = @reached - job * history.task.period < history.response_time
    proof @known.is_bounded(level, @earliest, @reached)
    proof @known.is_bounded(level + 1, @earliest, @reached)
    proof if is_recent {
      @known.is_bounded(level, @earliest, job * history.task.period)
    }

    used = if is_recent { free - history.free_at_release } else { 0 }
    proof history.gives_free_time_below(@known, level, @earliest, @reached)
    proof if is_recent {
      @known.beats_worst_case(level, 0, job * history.task.period, @reached)
    }

    if is_recent and history.total_before(job) + used < history.total_before(job + 1) {
      progress.push(Progress { job, used })
      free -= history.total_before(job) + used
    } else {
      progress.push(Progress { job: job + 1, used: 0 })
      free -= history.total_before(job + 1)
    }
  }
}

// Moves on to the first time by which the jobs have left `wanted` ticks free, and returns it. That
// mustn't be before `start`. If it's after `limit`, this stops there and returns some later time.
pub fn Workload.run_until_free(
  edit self,
  wanted: Int,
  start: Time,
  limit: Int,
  job_time: pure fn(Job) -> Int,
) -> Time fails Obstacle {
  proved require @is_of(@tasks()), start >= @reached
  claim if succeeds {
    @is_of((old self).tasks()) and result >= start and result >= @reached
  }

  var time: Time = start
  while time <= limit {
    invariant @is_of((old self).tasks()) and time >= start and time >= @reached

    @record_until(time, job_time)
    needed = time_after(wanted, @total())
    if needed <= time { break }
    time = needed
  }

  time
}

fn Workload.record_until(edit self, time: Time, job_time: pure fn(Job) -> Int) fails Obstacle {
  proved require @is_consistent(), time >= @reached
  claim if succeeds {
    @follows(old self) and @reached == time and @earliest == old @earliest
  }

  for level, edit history in @histories {
    invariant every done in 0..level {
      @histories[done].continues((old @histories)[done], @tasks()[done].jobs_before(time))
        and @histories[done].remembers(@histories[done].task.jobs_before(@earliest))
    }

    invariant every rest in level..@histories.size { @histories[rest] == (old @histories)[rest] }

    proof releases_rise(history.task, @reached, time)
    history.record_until(level, time, job_time, @earliest)
  }

  @known = proof_only(JobTimes.new(@tasks(), @histories.map(history => history.all_totals), time))
  prove every level, history in @histories { history.is_of(@known, level, @earliest) } by {
    history.keeps_its_measure((old @histories)[level], old @known, @known, level, @earliest)
  }

  @reached = time
}

// The total time of the jobs that have been recorded.
fn Workload.total(self) -> Int {
  proved require @is_consistent()
  claim result == @known.work(@histories.size, @reached)

  var total = 0
  for level, history in @histories {
    invariant total == @known.work(level, @reached)

    proof @known.is_bounded(level + 1, 0, @reached)
    prove history.total_before(history.next_job) == @known.total(level, history.next_job)
    total += history.total_before(history.next_job)
  }

  total
}

// The time that these levels leave free before `time`, if their busy spell didn't begin before
// `earliest`. Either they're idle at `time`, or the lowest one with work to do has left none free
// since it released that job.
// allow(deep-input): each call is for fewer levels and an earlier time in one busy spell.
fn free_time(
  edit histories: [History],
  time: Size,
  earliest: Size,
  known: ProofOnly<JobTimes>,
) -> Int {
  proved require are_ready(histories, known, earliest), earliest <= time <= known.until
  claim known.is_estimate(histories.size, earliest, time, result)
  claim are_ready(histories, known, earliest)
  claim every level, history in histories { history.totals == (old histories)[level].totals }
  claim every history in histories { history.is_measured_at(earliest, time) }
  claim terminates

  spec count = histories.size
  proof known.is_bounded(count, earliest, time)
  var most = Int.min_value(), work_below = 0
  for level in reverse 0..histories.size {
    invariant are_ready(histories, known, earliest)
    invariant every index, history in histories { history.totals == (old histories)[index].totals }
    invariant every done in level..count { histories[done].is_measured_at(earliest, time) }
    invariant max(most, known.free(level, earliest, time) - work_below)
      >= known.free(count, earliest, time)
    invariant known.free(level, 0, time) - work_below <= known.free(count, 0, time)
    invariant work_below == known.work(count, time) - known.work(level, time) and work_below >= 0
    invariant most == Int.min_value() or most <= known.free(count, 0, time)

    proof histories[level].gives_free_time_below(known, level, earliest, time)
    proof known.is_bounded(level, earliest, time)
    job = time.ceil_div(histories[level].task.period) - 1
    prove job == known.tasks[level].jobs_before(time) - 1
    release = job * histories[level].task.period
    if release >= earliest and time - release < histories[level].response_time {
      if histories[level].measured_job != job {
        free = free_time(edit histories[..level], release, earliest, known)
        (histories[level].measured_job, histories[level].free_at_release) = (job, free)
      }

      history = histories[level]
      prove known.is_estimate(level, earliest, release, history.free_at_release)
      prove history.total_before(job) == known.total(level, job)
      proof known.is_bounded(level, earliest, release)
      most = max(most, history.free_at_release - history.total_before(job) - work_below)
    }

    prove histories[level].totals[(job + 1) % histories[level].totals.size]
      == known.total(level, job + 1)
    prove histories[level].totals.size.is_power_of_two()
    prove histories[level].total_before(job + 1) == known.total(level, job + 1)
    work_below += histories[level].total_before(job + 1)
  }

  max(most, time - work_below)
}
