// Why no job is ever late and no counter goes below zero. The levels are safe as a cycle starts,
// and stay so whether a tap spends their slack, the most urgent job runs or no job is ready.
import ../levels { Level, are_quiet, are_safe, counter, counters_fit, have_slack, may_run }
import ../row_totals { row_total_before }
import ../slack_table { SlackTable, allowance }
import ../task {
  Task, demand, demand_in_period, demand_rises, free_before, free_time_below,
  free_time_is_worst_at_first, free_time_repeats, free_time_rises, last_free, max_ticks,
  multiple_of_multiple, task_demand_rises,
}

// There's time for all that's left of each job's budget before its deadline.
pub proof fn safe_levels_are_on_time(levels: [Level], slack_table: SlackTable, now: Int) {
  require are_safe(levels, slack_table, now)
  claim every level in levels {
    now + level.budget_left <= level.release + level.task.deadline
  }

  prove every index, level in levels {
    now + level.budget_left <= level.release + level.task.deadline
  } by {
    due = level.release + level.task.deadline
    free_time_rises(slack_table.tasks[..index], min(now, due), max(now, due))
  }
}

// No counter is more than the time until its level's deadline, which is within two periods.
pub proof fn safe_counters_fit(levels: [Level], slack_table: SlackTable, now: Int) {
  require are_safe(levels, slack_table, now)
  claim counters_fit(levels, now)

  prove every index, level in levels {
    level.fits(now) and counter(levels, index, now) <= 2 * max_ticks
  } by {
    above = slack_table.tasks[..index]
    due = level.release + level.task.deadline
    end = last_free(above, due)
    prove due <= now + 2 * max_ticks
    allowance_from_totals(slack_table, index, level.job)
    prove level.allowance >= 0
    free_time_rises(above, min(end, now), now)
    demand_rises(above, now, end)
    compare_spent_with_demand(levels, slack_table.tasks, index, now)
  }
}

pub proof fn allowance_at_cycle_start(slack_table: SlackTable, index: Int, start: Int) {
  spec tasks = slack_table.tasks
  spec job = start / tasks[index].period
  spec free = free_before(tasks[..index + 1], start)

  require 0 <= index < tasks.size, start >= 0, start % slack_table.cycle == 0

  claim job * tasks[index].period == start and job % slack_table.rows[index].gains.size == 0
  claim free == free_before(tasks[..index], start) - job * tasks[index].budget
  claim allowance(tasks[..index], tasks[index], job) == slack_table.rows[index].initial + free

  row_cycle = slack_table.rows[index].gains.size * tasks[index].period
  multiple_of_multiple(start, row_cycle, tasks[index].period)
  free_time_repeats(tasks[..index], start, tasks[index].deadline)
  free_time_below(tasks[..index], tasks[index], job, start)
}

pub proof fn cycle_starts_safely(levels: [Level], slack_table: SlackTable, start: Int) {
  require start >= 0, levels.size == slack_table.tasks.size
  require every index, level in levels {
    level.follows(slack_table, index)
      and level.release == start
      and level.budget_left == level.task.budget
  }

  claim are_safe(levels, slack_table, start)

  prove every index, level in levels {
    level.is_on_track(slack_table.tasks[..index], start) and counter(levels, index, start) >= 0
  } by {
    free_time_is_worst_at_first(slack_table.tasks[..index], start, level.task.deadline)
    quiet_level_has_slack(levels, slack_table, index, start)
  }
}

pub proof fn allowance_from_totals(slack_table: SlackTable, index: Int, job: Int) {
  spec tasks = slack_table.tasks
  spec row = slack_table.rows[index]

  require 0 <= index < tasks.size, job >= 0

  claim allowance(tasks[..index], tasks[index], job) == row_total_before(row, job)

  row.repeats(tasks[..index], tasks[index], job)
  row.adds_up(tasks[..index], tasks[index], row.gains.size)
}

// A counter can't run out while its level and those above have nothing to do. Time that they leave
// free then is free in the worst case too, and so is a whole budget after the next release.
pub proof fn quiet_level_has_slack(
  levels: [Level],
  slack_table: SlackTable,
  index: Int,
  until: Int,
) {
  require 0 <= index < levels.size, levels.size == slack_table.tasks.size, until >= 0
  require every at in 0..levels.size { levels[at].follows(slack_table, at) }
  require are_quiet(levels, 0, index + 1, until)
  claim counter(levels, index, until) >= 0

  above = slack_table.tasks[..index]
  prove every at in 0..index {
    levels[at].spent >= slack_table.tasks[at].demand_before(until)
  }

  compare_spent_with_demand(levels, slack_table.tasks, index, until)
  free_time_rises(above, until, levels[index].release)
  free_time_is_worst_at_first(above, levels[index].release, levels[index].task.deadline)
}

pub proof fn compare_spent_with_demand(levels: [Level], tasks: [Task], count: Int, time: Int) {
  spec spent = levels[..count].sum(level => level.spent)

  require 0 <= count <= levels.size, levels.size == tasks.size
  decreases count

  claim if every at in 0..count { levels[at].spent >= tasks[at].demand_before(time) } {
    spent >= demand(tasks[..count], time)
  }

  claim if every at in 0..count { levels[at].spent <= tasks[at].demand_before(time) } {
    spent <= demand(tasks[..count], time)
  }

  if count > 0 { compare_spent_with_demand(levels, tasks, count - 1, time) }
}

// The levels can be held up for as long as every counter allows.
pub proof fn stealing_is_safe(levels: [Level], slack_table: SlackTable, now: Int, ticks: Int) {
  require are_safe(levels, slack_table, now), ticks >= 0, have_slack(levels, now, ticks)
  decreases ticks
  claim are_safe(levels, slack_table, now + ticks)

  if ticks > 0 {
    end = now + ticks
    stealing_is_safe(levels, slack_table, now, ticks - 1)
    prove every at in 0..levels.size {
      levels[at].spent <= slack_table.tasks[at].demand_before(end)
    } by {
      task_demand_rises(levels[at].task, now, end)
    }

    prove every index in 0..levels.size {
      levels[index].is_on_track(slack_table.tasks[..index], end)
    } by {
      compare_spent_with_demand(levels, slack_table.tasks, index, end)
    }
  }
}

// Time in which no job is ready is always slack.
pub proof fn quiet_time_is_slack(levels: [Level], slack_table: SlackTable, now: Int, ticks: Int) {
  require are_safe(levels, slack_table, now), ticks >= 0
  claim if are_quiet(levels, 0, levels.size, now + ticks) { have_slack(levels, now, ticks) }

  if are_quiet(levels, 0, levels.size, now + ticks) {
    prove every index in 0..levels.size { counter(levels, index, now) >= ticks } by {
      quiet_level_has_slack(levels, slack_table, index, now + ticks)
    }
  }
}

// While a job runs, its level and those above use every tick, so the lower levels lose none.
proof fn running_costs_no_free_time(
  levels: [Level],
  slack_table: SlackTable,
  now: Int,
  running: Int,
  ticks: Int,
  index: Int,
) {
  spec above = slack_table.tasks[..index]
  spec level = levels[index]

  require are_safe(levels, slack_table, now), may_run(levels, running, now, ticks)
  require 0 <= index < levels.size, index != running
  decreases ticks

  claim level.is_on_track(above, now + ticks)

  end = now + ticks
  if ticks > 1 {
    running_costs_no_free_time(levels, slack_table, now, running, ticks - 1, index)
  }

  prove every at in 0..levels.size {
    levels[at].spent <= slack_table.tasks[at].demand_before(end)
  } by {
    task_demand_rises(levels[at].task, now, end)
  }

  if index < running {
    quiet_level_has_slack(levels, slack_table, index, end)
    compare_spent_with_demand(levels, slack_table.tasks, index, end)
  } else {
    demand_in_period(levels[running].task, levels[running].job + 1, end)
    demand_includes_job(levels, slack_table.tasks, index, end, running, ticks)
  }
}

proof fn demand_includes_job(
  levels: [Level],
  tasks: [Task],
  count: Int,
  time: Int,
  running: Int,
  ticks: Int,
) {
  require 0 <= running < count <= levels.size, levels.size == tasks.size
  require every at in 0..count { levels[at].spent <= tasks[at].demand_before(time) }
  require levels[running].spent + ticks <= tasks[running].demand_before(time)
  decreases count
  claim levels[..count].sum(level => level.spent) + ticks <= demand(tasks[..count], time)

  if count - 1 > running {
    demand_includes_job(levels, tasks, count - 1, time, running, ticks)
  }
}

// A level that has run is still on track, and so is its next job if that one ended.
proof fn running_level_keeps_up(
  was: Level,
  level: Level,
  slack_table: SlackTable,
  index: Int,
  now: Int,
  ticks: Int,
  is_over: Bool,
) {
  spec above = slack_table.tasks[..index]

  require 0 <= index < slack_table.tasks.size,
    was.follows(slack_table, index),
    was.is_on_track(above, now)
  require was.release <= now, 1 <= ticks <= was.budget_left
  require level.comes_from(was, ticks, is_over, slack_table.rows[index].gains)

  claim level.follows(slack_table, index) and level.is_on_track(above, now + ticks)

  slack_table.rows[index].repeats(above, was.task, was.job)
  free_time_rises(above, now, now + ticks)
  demand_in_period(was.task, was.job + 1, now + ticks)
}

// The most urgent job can run, and end at any time within its budget. Its level becomes `next`.
pub proof fn running_is_safe(
  levels: [Level],
  slack_table: SlackTable,
  now: Int,
  running: Int,
  ticks: Int,
  is_over: Bool,
  next: Level,
) {
  spec after = levels.with_item_at(running, next)

  require are_safe(levels, slack_table, now), may_run(levels, running, now, ticks)
  require next.comes_from(levels[running], ticks, is_over, slack_table.rows[running].gains)

  claim are_safe(after, slack_table, now + ticks)

  running_level_keeps_up(levels[running], next, slack_table, running, now, ticks, is_over)
  prove every index in 0..levels.size {
    after[index].is_on_track(slack_table.tasks[..index], now + ticks)
  } by {
    if index != running {
      running_costs_no_free_time(levels, slack_table, now, running, ticks, index)
    }
  }

  prove every index in 0..levels.size { counter(after, index, now + ticks) >= 0 } by {
    if index < running {
      quiet_level_has_slack(levels, slack_table, index, now + ticks)
    }
  }
}
