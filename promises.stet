// Works out a tick by which the waiting taps will have had all their work, however early the jobs
// finish. It uses only the levels' state and the slack table.
import ./levels { JobNumber, Level }
import ./slack_table { SlackTable }
import ./task { Task, Time, Ticks, time_to_free, total_demand }

must not panic

// When `work` ticks of taps would finish in the background, if every job took its whole budget.
// Returns none if that's after `latest`, or never.
pub fn background_promise(
  levels: [Level],
  slack_table: SlackTable,
  now: Time,
  work: Ticks,
  latest: Time,
) -> Time? {
  wanted = now + work - levels.sum(level => level.spent)
  var start = now

  // The search could creep through billions of periods, so the table takes it most of the way.
  if levels.last() is some(lowest) and lowest.allowance < wanted {
    blocker = try last_blocker(lowest, slack_table, levels.size - 1, wanted, latest)
    start = max(now, blocker.job * lowest.task.period)
  }

  time_to_free(slack_table.tasks, wanted, start, latest)
}

// The same under slack stealing, where it may be later than with whole budgets.
//
// The taps only wait for a blocker, and for the jobs above it that are released before the last
// tick that it could use. So this adds up the budgets of those jobs, from the lowest level up. The
// work of the lower levels counts as delay for each level, even for a job that would be over first
// with whole budgets, since an early finish can change their order.
pub fn stealing_promise(
  levels: [Level],
  slack_table: SlackTable,
  now: Time,
  work: Ticks,
  latest: Time,
) -> Time? {
  // `wanted` is the allowance that a level needs so as not to block. Its jobs that are released
  // before the horizon may run ahead of the taps.
  var wanted = now + work - levels.sum(level => level.spent), horizon: Time = 0
  for index, level in reverse levels {
    Task { period, budget, .. } = level.task
    if level.allowance < wanted {
      blocker = try last_blocker(level, slack_table, index, wanted, latest)
      free = blocker.allowance + (blocker.job + 1) * budget
      end = try time_to_free(slack_table.tasks[..index], free, blocker.job * period, latest)
      horizon = max(horizon, end)
    }

    wanted += max(level.spent, horizon.ceil_div(period) * budget)
    if wanted > latest { return none }
  }

  if wanted <= latest { wanted } else { none }
}

// A job that allows too little delay for the taps, so that it has to end before they do.
type Blocker { job: JobNumber, allowance: Int }

// Finds the last job of a level whose allowance is less than `wanted`, as its next job's is.
// Returns none if there's no last one, or it's released after `latest`.
fn last_blocker(
  level: Level,
  slack_table: SlackTable,
  index: Size,
  wanted: Int,
  latest: Time,
) -> Blocker? {
  gains = slack_table.rows[index].gains
  cycle = gains.size * level.task.period
  gain_per_cycle = cycle - try total_demand(slack_table.tasks[..=index], cycle)
  if gain_per_cycle == 0 { return none }

  // After the whole cycles, less than one lap of the row is left to walk.
  last_job = latest / level.task.period
  cycles = (wanted - 1 - level.allowance) / gain_per_cycle
  if level.job + i128(cycles) * gains.size > last_job { return none }
  var job = level.job + cycles * gains.size, at = level.table_index
  var total = level.allowance + cycles * gain_per_cycle
  while total + gains[at] < wanted {
    if job == last_job { return none }
    total += gains[at]
    job += 1
    at = if at + 1 < gains.size { at + 1 } else { 0 }
  }

  Blocker { job, allowance: total }
}
