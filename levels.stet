// The state of the priority levels: which job is next at each, and how much slack each has.
//
// A level's slack counter isn't stored as one number, since every tick would then change them all.
// It's the level's `allowance`, plus what it and the levels above have `spent`, less the time. So a
// step only changes the level that ran.
import ./proofs/safety { allowance_at_cycle_start, allowance_from_totals }
import ./row_totals { RowTotals }
import ./slack_table { SlackTable, allowance }
import ./task { Task, Ticks, Time, free_before, max_ticks, max_time }

// A task with a short period can release more jobs than a Size could count.
internal type JobNumber = Int where it >= 0

// A level's next unfinished job. That job is ready from the time `release`, so there's nothing to
// do when a job is released.
pub data Level {
  task: Task,
  job: JobNumber,
  release: Int,
  budget_left: Ticks,
  // The budget that the level's jobs have used, or given back by finishing early.
  spent: Int,
  // The total of the level's row before `table_index`, through all of its cycles so far.
  allowance: Int,
  table_index: Size,
}

// A level's fields agree with its job's number and with the table.
pub spec fn Level.follows(self, slack_table: SlackTable, index: Int) -> Bool {
  @task == slack_table.tasks[index]
    and @release == @job * @task.period
    and @budget_left <= @task.budget
    and @spent == (@job + 1) * @task.budget - @budget_left
    and @allowance == allowance(slack_table.tasks[..index], @task, @job)
    and @table_index == @job % slack_table.rows[index].gains.size
}

// A level hasn't run ahead of its releases, and the tasks above it have yet to leave free all that
// its job may need before its deadline.
pub spec fn Level.is_on_track(self, above: [Task], now: Int) -> Bool {
  @spent <= @task.demand_before(now)
    and free_before(above, now) + @budget_left <= free_before(above, @release + @task.deadline)
}

// What every step of a schedule keeps true. proofs/safety.stet shows why, and that no job is then
// late.
pub spec fn are_safe(levels: [Level], slack_table: SlackTable, now: Int) -> Bool {
  now >= 0
    and levels.size == slack_table.tasks.size
    and (every index in 0..levels.size { levels[index].follows(slack_table, index) })
    and (every index in 0..levels.size {
      levels[index].is_on_track(slack_table.tasks[..index], now)
    })
    and have_slack(levels, now, 0)
}

// A level's totals are never far ahead of the clock, so they can't overflow.
pub spec fn Level.fits(self, now: Int) -> Bool {
  @job <= @spent <= now + 2 * max_ticks and 0 <= @allowance <= now + 2 * max_ticks
}

// A level at the start of a cycle. All the earlier jobs are over, and its counter is as at tick 0.
pub fn Level.new(slack_table: SlackTable, index: Size, start: Size) -> Level {
  require index < slack_table.tasks.size
  proved require start % slack_table.cycle == 0
  claim result.follows(slack_table, index)
  claim result.release == start and result.budget_left == result.task.budget

  proof allowance_at_cycle_start(slack_table, index, start)
  task = slack_table.tasks[index]
  job = start / task.period
  var free: Int = start
  for at, other in slack_table.tasks[..=index] {
    invariant free == free_before(slack_table.tasks[..at], start)

    proof allowance_at_cycle_start(slack_table, at, start)
    free -= start / other.period * other.budget
  }

  Level {
    task,
    job,
    release: start,
    budget_left: task.budget,
    spent: job * task.budget,
    allowance: slack_table.rows[index].initial + free,
    table_index: 0,
  }
}

// A level whose next unfinished job has had `used` ticks.
pub fn Level.resume(
  slack_table: SlackTable,
  index: Size,
  totals: RowTotals,
  job: Size,
  used: Size,
) -> Level {
  require index < slack_table.tasks.size
  proved require totals.is_of(slack_table.rows[index])
  proved require job * slack_table.tasks[index].period <= max_time,
    used < slack_table.tasks[index].budget
  claim result.follows(slack_table, index)
  claim result.job == job and result.budget_left == result.task.budget - used

  task = slack_table.tasks[index]
  row = slack_table.rows[index]
  proof allowance_from_totals(slack_table, index, job)
  Level {
    task,
    job,
    release: job * task.period,
    budget_left: task.budget - used,
    spent: job * task.budget + used,
    allowance: totals.before(row, job),
    table_index: job % row.gains.size,
  }
}

// Gives the level's job some ticks, which end at `now`. Returns whether the job is over.
pub inline fn Level.run(
  edit self,
  ticks: Ticks,
  is_finished: Bool,
  gains: [u32],
  now: Time,
) -> Bool {
  // No job ends after its deadline.
  proved require @release <= now <= @release + @task.deadline
  proved require ticks <= @budget_left, @table_index < gains.size, @fits(now)
  claim result == (is_finished or ticks == old @budget_left)
  claim @comes_from(old self, ticks, result, gains)

  if not is_finished and ticks != @budget_left {
    @budget_left -= ticks
    @spent += ticks
    return false
  }

  // The next job has a later deadline, which brings more slack.
  @allowance += gains[@table_index]
  @table_index = if @table_index + 1 < gains.size { @table_index + 1 } else { 0 }
  @spent += @budget_left
  @job += 1
  @release += @task.period
  @budget_left = @task.budget
  true
}

// What `run` does to a level.
pub spec fn Level.comes_from(self, was: Level, ticks: Int, is_over: Bool, gains: [u32]) -> Bool {
  if not is_over {
    return self == Level { ..was, budget_left: @budget_left, spent: @spent }
      and @budget_left == was.budget_left - ticks
      and @spent == was.spent + ticks
  }

  @task == was.task
    and @job == was.job + 1
    and @release == was.release + @task.period
    and @budget_left == @task.budget
    and @spent == was.spent + was.budget_left
    and was.table_index < gains.size
    and @allowance == was.allowance + gains[was.table_index]
    and @table_index == (was.table_index + 1) % gains.size
}

// The slack counter of the level at `index`.
pub spec fn counter(levels: [Level], index: Int, now: Int) -> Int {
  levels[index].allowance + levels[..index + 1].sum(level => level.spent) - now
}

// Every level's counter holds at least this many ticks.
pub spec fn have_slack(levels: [Level], now: Int, ticks: Int) -> Bool {
  every index in 0..levels.size { counter(levels, index, now) >= ticks }
}

pub spec fn counters_fit(levels: [Level], now: Int) -> Bool {
  every index, level in levels {
    level.fits(now) and 0 <= counter(levels, index, now) <= 2 * max_ticks
  }
}

pub fn slack_at(levels: [Level], index: Size, now: Time) -> Size {
  require index < levels.size
  proved require counters_fit(levels, now)
  claim result == counter(levels, index, now)

  var spent = 0
  for at in 0..index + 1 {
    invariant spent == levels[..at].sum(level => level.spent)

    spent += levels[at].spent
  }

  levels[index].allowance + spent - now
}

// The job at `ready_level` is the most urgent one of some levels, and no other takes its place
// before the time `changes_at`.
pub data Outlook { ready_level: Size? = none, changes_at: Int = Int.max_value() }

// Whether an outlook is right at `now`, for the levels from `first` on.
pub spec fn Outlook.describes(self, levels: [Level], first: Int, now: Int) -> Bool {
  if @changes_at <= now { return false }
  level = @ready_level else return are_quiet(levels, first, levels.size, @changes_at)
  first <= level < levels.size
    and levels[level].release <= now
    and are_quiet(levels, first, level, @changes_at)
}

// None of the levels in `first..end` has a job that's ready before the time `until`.
pub spec fn are_quiet(levels: [Level], first: Int, end: Int, until: Int) -> Bool {
  every index in first..end { levels[index].release >= until }
}

// A level's job is the most urgent one for all of the next `ticks`, and has the budget for them.
pub spec fn may_run(levels: [Level], index: Int, now: Int, ticks: Int) -> Bool {
  0 <= index < levels.size
    and levels[index].release <= now
    and 1 <= ticks <= levels[index].budget_left
    and are_quiet(levels, 0, index, now + ticks)
}

// An outlook that has already expired.
pub fn Outlook.stale() -> Outlook { Outlook { changes_at: Int.min_value() } }

// Looks down the levels from `first`, as far as one that's ready.
pub inline fn Outlook.of(levels: [Level], first: Size, now: Time) -> Outlook {
  claim result.describes(levels, first, now)

  var changes_at = Int.max_value()
  for index in first..levels.size {
    if levels[index].release <= now { return Outlook { ready_level: index, changes_at } }
    changes_at = min(changes_at, levels[index].release)
  }

  Outlook { changes_at }
}

// Gives the smallest of the counters, or `max_ticks` if they're all larger, and the outlook.
pub inline fn survey(levels: [Level], now: Time) -> (Size, Outlook) {
  proved require counters_fit(levels, now)
  claim have_slack(levels, now, result.0)
  claim result.0 == max_ticks
    or any index in 0..levels.size { result.0 == counter(levels, index, now) }
  claim result.1.describes(levels, 0, now)

  var least = max_ticks, balance = -now, outlook = Outlook {}
  for index, level in levels {
    // The balance is the part of the counter that a level shares with those below it.
    invariant balance == levels[..index].sum(above => above.spent) - now

    balance += level.spent
    least = min(least, level.allowance + balance)
    if outlook.ready_level is not none { continue }
    if level.release <= now {
      outlook.ready_level = index
    } else {
      outlook.changes_at = min(outlook.changes_at, level.release)
    }
  }

  (least, outlook)
}
