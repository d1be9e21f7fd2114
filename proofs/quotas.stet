// Why a promise is kept. Each level has a quota, which is the most that it can have spent while the
// tap is unfinished. There's room for every quota before the promise, and no job that gets to run
// takes its level past its own. An early finish only uses up a quota sooner.
import ../decisions { Policy }
import ../levels { Level, are_safe, counter, have_slack, may_run }
import ../promises { has_room }
import ../slack_table { SlackTable, allowance }
import ../task {
  Task, demand, demand_rises, free_before, free_time_rises, max_time, task_demand_rises,
}
import ./blockers { allowance_rises }
import ./safety { compare_spent_with_demand, quiet_level_has_slack }

// It covers the jobs that are released before its horizon. None blocks from `safe_job` on.
pub spec data Quota { spent: Int, horizon: Int, safe_job: Int }

// Any job whose allowance is less than `wanted` has had its last free tick by the horizon.
pub spec fn Quota.covers_blockers(self, level: Level, above: [Task], wanted: Int) -> Bool {
  last_deadline = (@safe_job - 1) * level.task.period + level.task.deadline
  @safe_job >= 0
    and allowance(above, level.task, @safe_job) >= wanted
    and (level.job >= @safe_job
      or free_before(above, @horizon) >= free_before(above, last_deadline))
}

pub spec fn Quota.covers(self, level: Level) -> Bool {
  @horizon >= 0 and level.spent <= @spent and level.task.demand_before(@horizon) <= @spent
}

pub spec fn are_quotas(
  quotas: [Quota],
  levels: [Level],
  tasks: [Task],
  policy: Policy,
  end: Int,
) -> Bool {
  quotas.size == levels.size
    and tasks.size == levels.size
    and (every index in 0..levels.size { quotas[index].covers(levels[index]) })
    and match policy {
      :background => every index in 0..levels.size { quotas[index].horizon >= end }
      :slack_stealing => every index in 0..levels.size {
        wanted = end - quotas[..index + 1].sum(quota => quota.spent)
        quotas[index].covers_blockers(levels[index], tasks[..index], wanted)
          and every above in 0..index { quotas[above].horizon >= quotas[index].horizon }
      }
    }
}

// A tap would finish at `soonest` if no job ran, and the jobs can't take it past its promise.
pub spec fn is_assured(
  levels: [Level],
  tasks: [Task],
  policy: Policy,
  soonest: Int,
  promise: Int,
) -> Bool {
  opaque
  any quotas: List<Quota> { leave_room(quotas, levels, tasks, policy, soonest, promise) }
}

pub spec fn leave_room(
  quotas: [Quota],
  levels: [Level],
  tasks: [Task],
  policy: Policy,
  soonest: Int,
  promise: Int,
) -> Bool {
  end = soonest + quotas.sum(quota => quota.spent) - levels.sum(level => level.spent)
  are_quotas(quotas, levels, tasks, policy, end) and end <= promise
}

// There's always time for a tap's work, and it stays assured if it runs or one ahead ends early.
pub proof fn serving_keeps_promise(
  levels: [Level],
  tasks: [Task],
  policy: Policy,
  soonest: Int,
  sooner: Int,
  promise: Int,
) {
  require is_assured(levels, tasks, policy, soonest, promise), sooner <= soonest
  claim soonest <= promise and is_assured(levels, tasks, policy, sooner, promise)
}

pub proof fn later_promise_is_assured(
  levels: [Level],
  tasks: [Task],
  policy: Policy,
  soonest: Int,
  promise: Int,
  later: Int,
) {
  require is_assured(levels, tasks, policy, soonest, promise), promise <= later
  claim is_assured(levels, tasks, policy, soonest, later)
}

// The first `count` levels have no more of their quotas left than all the levels do.
proof fn quotas_hold_spending(quotas: [Quota], levels: [Level], count: Int) {
  require quotas.size == levels.size, 0 <= count <= levels.size
  require every index in 0..levels.size { levels[index].spent <= quotas[index].spent }
  claim 0
    <= quotas[..count].sum(quota => quota.spent) - levels[..count].sum(level => level.spent)
    <= quotas.sum(quota => quota.spent) - levels.sum(level => level.spent)
}

// A job that gets to run ahead of the tap was released before its level's horizon. Under slack
// stealing some counter is zero, so that level's job blocks, and it has yet to have its last tick.
proof fn running_job_has_quota(
  quotas: [Quota],
  levels: [Level],
  slack_table: SlackTable,
  policy: Policy,
  now: Int,
  running: Int,
  soonest: Int,
  promise: Int,
) {
  require are_safe(levels, slack_table, now), may_run(levels, running, now, 1), now < soonest
  require policy is :background or not have_slack(levels, now, 1)
  require leave_room(quotas, levels, slack_table.tasks, policy, soonest, promise)
  claim levels[running].spent + levels[running].budget_left <= quotas[running].spent

  quotas_hold_spending(quotas, levels, levels.size)
  prove every index in 0..levels.size {
    if policy is :slack_stealing and counter(levels, index, now) < 1 {
      running <= index and now < quotas[index].horizon
    }
  } by {
    (level, quota, above) = (levels[index], quotas[index], slack_table.tasks[..index])
    if index < running { quiet_level_has_slack(levels, slack_table, index, now + 1) }
    quotas_hold_spending(quotas, levels, index + 1)
    if quota.safe_job <= level.job {
      allowance_rises(above, level.task, quota.safe_job, level.job)
    }

    // The job blocks, since a safe one would have left the counter above zero.
    prove level.job < quota.safe_job

    last_deadline = (quota.safe_job - 1) * level.task.period + level.task.deadline
    free_time_rises(above, level.release + level.task.deadline, last_deadline)
    free_time_rises(above, min(quota.horizon, now), now)
  }

  prove now < quotas[running].horizon
}

// The most urgent job can run while the tap has to wait, and end at any time within its budget.
// Its level becomes `next`.
pub proof fn running_keeps_promise(
  levels: [Level],
  slack_table: SlackTable,
  policy: Policy,
  now: Int,
  running: Int,
  ticks: Int,
  next: Level,
  soonest: Int,
  promise: Int,
) {
  spec tasks = slack_table.tasks
  spec was = levels[running]
  spec after = levels.with_item_at(running, next)

  require are_safe(levels, slack_table, now), may_run(levels, running, now, ticks), now < soonest
  require policy is :background or not have_slack(levels, now, 1)
  require next.task == was.task, next.job >= was.job
  require ticks <= next.spent - was.spent <= was.budget_left
  require is_assured(levels, tasks, policy, soonest, promise)

  claim is_assured(after, tasks, policy, soonest + ticks, promise)

  prove every quotas: List<Quota> {
    if leave_room(quotas, levels, tasks, policy, soonest, promise) {
      is_assured(after, tasks, policy, soonest + ticks, promise)
    }
  } by {
    running_job_has_quota(quotas, levels, slack_table, policy, now, running, soonest, promise)
  }
}

// In the background, each level's quota is its demand until the promise.
pub proof fn room_assures(
  levels: [Level],
  slack_table: SlackTable,
  now: Int,
  work: Int,
  promise: Int,
) {
  spec tasks = slack_table.tasks

  require are_safe(levels, slack_table, now), now <= promise
  require has_room(levels, tasks, now, work, promise)

  claim is_assured(levels, tasks, :background, now + work, promise)

  quotas =
    tasks.map(task => Quota { spent: task.demand_before(promise), horizon: promise, safe_job: 0 })
  prove every index in 0..levels.size { quotas[index].covers(levels[index]) } by {
    task_demand_rises(tasks[index], now, promise)
  }
}

// Slack stealing's quotas have been chosen for the levels from `first` on. They leave the level
// above needing an allowance of `wanted`.
pub spec fn are_lower_quotas(
  quotas: [Quota],
  levels: [Level],
  tasks: [Task],
  first: Int,
  soonest: Int,
  wanted: Int,
  horizon: Int,
) -> Bool {
  opaque
  base = soonest - levels.sum(level => level.spent)
  quotas.size == levels.size
    and tasks.size == levels.size
    and 0 <= first <= levels.size
    and wanted == base + quotas[first..].sum(quota => quota.spent)
    and every index in first..levels.size {
      needed = base + quotas[index + 1..].sum(quota => quota.spent)
      quotas[index].covers(levels[index])
        and quotas[index].covers_blockers(levels[index], tasks[..index], needed)
        and quotas[index].horizon <= horizon
        and every above in first..index { quotas[above].horizon >= quotas[index].horizon }
    }
}

pub proof fn one_more_quota(
  quotas: [Quota],
  levels: [Level],
  tasks: [Task],
  index: Int,
  soonest: Int,
  wanted: Int,
  horizon: Int,
  next: Quota,
) {
  spec after = quotas.with_item_at(index, next)

  require 0 <= index < levels.size,
    are_lower_quotas(quotas, levels, tasks, index + 1, soonest, wanted, horizon)
  require next.covers(levels[index]), next.covers_blockers(levels[index], tasks[..index], wanted)
  require next.horizon >= horizon

  claim are_lower_quotas(after, levels, tasks, index, soonest, wanted + next.spent, next.horizon)
}

pub proof fn lower_quotas_assure(
  quotas: [Quota],
  levels: [Level],
  tasks: [Task],
  soonest: Int,
  promise: Int,
  horizon: Int,
) {
  require are_lower_quotas(quotas, levels, tasks, 0, soonest, promise, horizon)

  // `is_assured` only looks among the lists that code could hold.
  require quotas.size <= Size.max_items()
  claim is_assured(levels, tasks, :slack_stealing, soonest, promise)
}

// A quota is no more than background service would allow the level, by any later time.
pub proof fn quota_is_within_demand(
  levels: [Level],
  slack_table: SlackTable,
  now: Int,
  index: Int,
  horizon: Int,
) {
  spec tasks = slack_table.tasks
  spec quota = max(levels[index].spent, tasks[index].demand_before(horizon))

  require are_safe(levels, slack_table, now), 0 <= index < levels.size, horizon >= 0

  claim every end in max(now, horizon)..=max_time {
    0 <= demand(tasks[..index], end) <= demand(tasks[..index + 1], end) - quota
  } by {
    task_demand_rises(tasks[index], now, end)
    task_demand_rises(tasks[index], horizon, end)
  }
}

pub proof fn room_takes_time(levels: [Level], slack_table: SlackTable, now: Int, work: Int) {
  require are_safe(levels, slack_table, now)
  claim every end in now..now + work {
    not has_room(levels, slack_table.tasks, now, work, end)
  } by {
    compare_spent_with_demand(levels, slack_table.tasks, levels.size, now)
    demand_rises(slack_table.tasks, now, end)
  }
}
