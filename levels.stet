// The state of the priority levels: which job is next at each, and how much slack each has.
//
// A level's slack counter isn't stored as one number, since every tick would then change them all.
// It's the level's `allowance`, plus what it and the levels above have `spent`, less the time. So a
// step only changes the level that ran.
import ./slack_table { Row, RowTotals, SlackTable }
import ./task { Task, Ticks, max_ticks }

// A level's next unfinished job. That job is ready from the time `release`, so there's nothing to
// do when a job is released.
pub data Level {
  task: Task,
  job: Size,
  release: Int,
  budget_left: Ticks,
  // The budget that the level's jobs have used, or given back by finishing early.
  spent: Int,
  // The total of the level's row before `table_index`, through all of its cycles so far.
  allowance: Int,
  table_index: Size,
}

// A level at the start of a cycle. All the earlier jobs are over, and its counter is as at tick 0.
pub fn Level.new(slack_table: SlackTable, index: Size, start: Size) -> Level {
  task = slack_table.tasks[index]
  job = start / task.period
  all_spent = slack_table.tasks[..=index].sum(other => start / other.period * other.budget)
  Level {
    task,
    job,
    release: start,
    budget_left: task.budget,
    spent: job * task.budget,
    allowance: slack_table.rows[index].initial + (start - all_spent),
    table_index: 0,
  }
}

// A level whose next unfinished job has had `used` ticks.
pub fn Level.resume(task: Task, row: Row, totals: RowTotals, job: Size, used: Size) -> Level {
  Level {
    task,
    job,
    release: job * task.period,
    budget_left: task.budget - used,
    spent: job * task.budget + used,
    allowance: totals.before(row, job),
    table_index: job % row.gains.size,
  }
}

// Gives the level's job some ticks, which end at `now`. Returns whether the job is over.
pub inline fn Level.run(
  edit self,
  ticks: Ticks,
  is_finished: Bool,
  gains: [u32],
  now: Int,
) -> Bool {
  if not is_finished and ticks != @budget_left {
    @budget_left -= ticks
    @spent += ticks
    return false
  }

  if now > @release + @task.deadline { panic("an accepted job missed its deadline") }

  // The next job has a later deadline, which brings more slack.
  @allowance += gains[@table_index]
  @table_index = if @table_index + 1 < gains.size { @table_index + 1 } else { 0 }
  @spent += @budget_left
  @job += 1
  @release += @task.period
  @budget_left = @task.budget
  true
}

// The slack counter of the level at `index`.
pub spec fn counter(levels: [Level], index: Int, now: Int) -> Int {
  levels[index].allowance + levels[..index + 1].sum(level => level.spent) - now
}

// Every level's counter holds at least this many ticks.
pub spec fn have_slack(levels: [Level], now: Int, ticks: Int) -> Bool {
  every index in 0..levels.size { counter(levels, index, now) >= ticks }
}

pub fn slack_at(levels: [Level], index: Size, now: Int) -> Size {
  require index < levels.size
  claim result == counter(levels, index, now)

  levels[index].allowance + levels[..=index].sum(level => level.spent) - now
}

// The job at `ready_level` is the most urgent one of some levels, and no other takes its place
// before the time `changes_at`.
pub data Outlook { ready_level: Size? = none, changes_at: Int = Int.max_value() }

// Whether an outlook is right at `now`, for the levels from `first` on.
pub spec fn Outlook.describes(self, levels: [Level], first: Int, now: Int) -> Bool {
  until = max(@changes_at, now + 1)
  level = @ready_level else return are_quiet(levels, first, levels.size, until)
  first <= level < levels.size
    and levels[level].release <= now
    and are_quiet(levels, first, level, until)
}

// None of the levels in `first..end` has a job that's ready before the time `until`.
pub spec fn are_quiet(levels: [Level], first: Int, end: Int, until: Int) -> Bool {
  every index in first..end { levels[index].release >= until }
}

// A level's job is the most urgent one for all of the next `ticks`, and has the budget for them.
pub spec fn may_run(levels: [Level], index: Int, now: Int, ticks: Int) -> Bool {
  0 <= index < levels.size
    and levels[index].release <= now
    and 1 <= ticks <= levels[index].budget_left
    and are_quiet(levels, 0, index, now + ticks)
}

// An outlook that has already expired.
pub fn Outlook.stale() -> Outlook { Outlook { changes_at: Int.min_value() } }

// Looks down the levels from `first`, as far as one that's ready.
pub inline fn Outlook.of(levels: [Level], first: Size, now: Int) -> Outlook {
  claim result.describes(levels, first, now)

  var changes_at = Int.max_value()
  for index in first..levels.size {
    if levels[index].release <= now { return Outlook { ready_level: index, changes_at } }
    changes_at = min(changes_at, levels[index].release)
  }

  Outlook { changes_at }
}

// Gives the smallest of the counters, or `max_ticks` if they're all larger, and the outlook.
pub inline fn survey(levels: [Level], now: Int) -> (Size, Outlook) {
  claim have_slack(levels, now, result.0)
  claim result.0 == max_ticks
    or any index in 0..levels.size { result.0 == counter(levels, index, now) }
  claim result.1.describes(levels, 0, now)

  var least = max_ticks, balance = -now, outlook = Outlook {}
  for index, level in levels {
    // The balance is the part of the counter that a level shares with those below it.
    invariant balance == levels[..index].sum(above => above.spent) - now

    balance += level.spent
    least = min(least, level.allowance + balance)
    if outlook.ready_level is not none { continue }
    if level.release <= now {
      outlook.ready_level = index
    } else {
      outlook.changes_at = min(outlook.changes_at, level.release)
    }
  }

  (least, outlook)
}
