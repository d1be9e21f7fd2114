// Works out a tick by which the waiting taps will have had all their work, however early the jobs
// finish. It uses only the levels' state and the slack table.
import ./levels { JobNumber, Level, are_safe, have_slack }
import ./proofs/blockers {
  allowance_after_laps, allowance_limits_lead, last_tick_is_in_period, spending_fits,
}
import ./proofs/quotas {
  Quota, are_lower_quotas, is_assured, lower_quotas_assure, one_more_quota, quota_is_within_demand,
  room_assures, serving_keeps_promise,
}
import ./slack_table { SlackTable, allowance }
import ./task {
  Task, Ticks, Time, demand, demand_is_bounded, free_time_rises, max_ticks, max_time, time_to_free,
  total_demand,
}

must not panic

// By the time `end`, there's been room for the taps' work and the rest of every budget so far.
pub spec fn has_room(levels: [Level], tasks: [Task], now: Int, work: Int, end: Int) -> Bool {
  now + work + demand(tasks, end) - levels.sum(level => level.spent) <= end
}

// When `work` ticks of taps would finish in the background, if every job took its whole budget.
// Returns none if that's after `latest`, or never.
pub fn background_promise(
  levels: [Level],
  slack_table: SlackTable,
  now: Time,
  work: Ticks,
  latest: Time,
) -> Time? {
  spec tasks = slack_table.tasks

  proved require are_safe(levels, slack_table, now)
  claim if result is some(promise) {
    now <= promise <= latest
      and has_room(levels, tasks, now, work, promise)
      and is_assured(levels, tasks, :background, now + work, promise)
  }

  claim every end in now..(result else latest + 1) { not has_room(levels, tasks, now, work, end) }

  proof spending_fits(levels, slack_table, now)
  wanted = now + work - total_spent(levels)
  var start = now

  // The search could creep through billions of periods, so the table takes it most of the way.
  if levels.last() is some(lowest) and lowest.allowance < wanted {
    blocker = try last_blocker(lowest, slack_table, levels.size - 1, wanted, latest)
    proof allowance_limits_lead(slack_table, levels.size - 1, blocker.job)
    start = max(now, blocker.job * lowest.task.period)
  }

  promise = try time_to_free(slack_table.tasks, wanted, start, latest)
  proof room_assures(levels, slack_table, now, work, promise)
  promise
}

// The same under slack stealing, where it may be later than with whole budgets.
//
// The taps only wait for a blocker, and for the jobs above it that are released before the last
// tick that it could use. So this adds up the budgets of those jobs, from the lowest level up. The
// work of the lower levels counts as delay for each level, even for a job that would be over first
// with whole budgets, since an early finish can change their order.
pub fn stealing_promise(
  levels: [Level],
  slack_table: SlackTable,
  now: Time,
  work: Ticks,
  latest: Time,
) -> Time? {
  spec tasks = slack_table.tasks

  proved require are_safe(levels, slack_table, now)
  claim if result is some(promise) {
    now <= promise <= latest and is_assured(levels, tasks, :slack_stealing, now + work, promise)
  }

  // It's never later than background service's, and allows for no delay if there can't be any.
  claim every end in now..(result else latest + 1) { not has_room(levels, tasks, now, work, end) }
  claim if have_slack(levels, now, work) and now + work <= latest {
    result is some(promise) and promise == now + work
  }

  proof spending_fits(levels, slack_table, now)
  spec var quotas = levels.map(_ => Quota { spent: 0, horizon: 0, safe_job: 0 })

  // `wanted` is the allowance that a level needs so as not to block. Its jobs that are released
  // before the horizon may run ahead of the taps.
  var wanted = now + work - total_spent(levels), horizon: Time = 0
  for index, level in reverse levels {
    invariant -2 * max_ticks <= wanted <= max(latest, now + work)
    invariant are_lower_quotas(quotas, levels, tasks, index, now + work, wanted, horizon)
    invariant every end in now..=latest {
      if has_room(levels, tasks, now, work, end) {
        horizon <= end and wanted + demand(tasks[..index], end) <= end
      }
    }

    invariant if have_slack(levels, now, work) {
      horizon == 0 and wanted == now + work - levels[..index].sum(above => above.spent)
    }

    Task { period, budget, .. } = level.task
    spec lower_horizon = horizon
    spec var safe_job: Int = level.job
    if level.allowance < wanted {
      blocker = try last_blocker(level, slack_table, index, wanted, latest)
      free = blocker.allowance + (blocker.job + 1) * budget
      proof allowance_limits_lead(slack_table, index, blocker.job)
      proof last_tick_is_in_period(tasks[..index], level.task, blocker.job)
      last_tick = try time_to_free(slack_table.tasks[..index], free, blocker.job * period, latest)
      horizon = max(horizon, last_tick)
      proof free_time_rises(tasks[..index], last_tick, horizon)
      spec safe_job = blocker.job + 1
    }

    spec quota = Quota {
      spent: max(level.spent, level.task.demand_before(horizon)),
      horizon,
      safe_job,
    }

    proof one_more_quota(quotas, levels, tasks, index, now + work, wanted, lower_horizon, quota)
    proof quota_is_within_demand(levels, slack_table, now, index, horizon)
    spec quotas = quotas.with_item_at(index, quota)

    most_spent = max(level.spent, horizon.ceil_div(period) * budget)
    prove most_spent == quota.spent
    prove every end in now..=latest {
      if has_room(levels, tasks, now, work, end) { horizon <= end and wanted + most_spent <= end }
    }

    if most_spent > latest - wanted { return none }
    wanted += most_spent
  }

  // With every level counted, the promise is no later than any tick with room for the work.
  prove every end in now..=latest {
    if has_room(levels, tasks, now, work, end) { wanted <= end }
  } by {
    prove demand(tasks[..0], end) == 0
  }

  proof lower_quotas_assure(quotas, levels, tasks, now + work, wanted, horizon)
  proof serving_keeps_promise(levels, tasks, :slack_stealing, now + work, now, wanted)
  if wanted <= latest { wanted } else { none }
}

fn total_spent(levels: [Level]) -> Int {
  spec exact = levels.sum(level => level.spent)

  proved require exact <= Int.max_value(), every level in levels { level.spent >= 0 }
  claim result == exact

  var total = 0
  for index, level in levels {
    invariant total == levels[..index].sum(above => above.spent)

    total += level.spent
  }

  total
}

// A job that allows too little delay for the taps, so that it has to end before they do.
type Blocker { job: JobNumber, allowance: Int }

// Finds the last job of a level whose allowance is less than `wanted`, as its next job's is.
// Returns none if there's no last one, or it's released after `latest`.
fn last_blocker(
  level: Level,
  slack_table: SlackTable,
  index: Size,
  wanted: Int,
  latest: Time,
) -> Blocker? {
  spec above = slack_table.tasks[..index]

  proved require index < slack_table.tasks.size, level.follows(slack_table, index)
  proved require 0 <= level.allowance < wanted <= max_time + max_ticks
  claim if result is some(Blocker { job, allowance: total }) {
    job * level.task.period <= latest
      and total == allowance(above, level.task, job)
      and total < wanted <= allowance(above, level.task, job + 1)
  } else {
    every time in 0..=latest { wanted + demand(slack_table.tasks[..index + 1], time) > time }
  }

  gains = slack_table.rows[index].gains
  cycle = gains.size * level.task.period
  proof demand_is_bounded(slack_table.tasks[..index + 1], cycle)
  gain_per_cycle = cycle - try total_demand(slack_table.tasks[..=index], cycle)
  proof allowance_after_laps(slack_table, index, level.job, latest)
  proof allowance_limits_lead(slack_table, index, level.job + latest * gains.size)
  if gain_per_cycle == 0 { return none }

  // After the whole cycles, less than one lap of the row is left to walk.
  last_job = latest / level.task.period
  cycles = (wanted - 1 - level.allowance) / gain_per_cycle
  proof allowance_after_laps(slack_table, index, level.job, cycles)
  proof allowance_limits_lead(slack_table, index, level.job + cycles * gains.size)
  if level.job + i128(cycles) * gains.size > last_job { return none }
  var job = level.job + cycles * gains.size, at = level.table_index
  var total = level.allowance + cycles * gain_per_cycle
  while total + gains[at] < wanted {
    invariant 0 <= job <= last_job and at == job % gains.size
    invariant total == allowance(above, level.task, job) and total < wanted
    decreases last_job - job

    proof slack_table.rows[index].repeats(above, level.task, job)
    proof allowance_limits_lead(slack_table, index, job + 1)
    if job == last_job { return none }
    total += gains[at]
    job += 1
    at = if at + 1 < gains.size { at + 1 } else { 0 }
  }

  proof slack_table.rows[index].repeats(above, level.task, job)
  Blocker { job, allowance: total }
}
