// Why the levels are safe as a burst begins, though the schedule before it was never played.
import ../levels { Level, counter }
import ../slack_table { SlackTable }
import ../task { free_before, free_time_below, free_time_is_worst_at_first, free_time_rises }
import ../workload { Progress }

// A level follows the table, and is at least as far on as it would be in the worst case.
pub spec fn has_kept_up(level: Level, slack_table: SlackTable, index: Int, now: Int) -> Bool {
  tasks = slack_table.tasks
  level.follows(slack_table, index)
    and level.is_on_track(tasks[..index], now)
    and level.spent >= free_before(tasks[..index], now) - free_before(tasks[..index + 1], now)
}

pub proof fn resumed_level_has_kept_up(
  level: Level,
  progress: Progress,
  slack_table: SlackTable,
  index: Int,
  now: Int,
) {
  spec above = slack_table.tasks[..index]

  require 0 <= index < slack_table.tasks.size, now >= 0, level.follows(slack_table, index)
  require progress.keeps_up(above, level.task, now)
  require level.job == progress.job, level.budget_left == level.task.budget - progress.used

  claim has_kept_up(level, slack_table, index, now)

  prove slack_table.tasks[..index + 1] == above + [level.task]
  free_time_below(above, level.task, max(level.task.jobs_before(now) - 1, 0), now)
  free_time_is_worst_at_first(above, level.release, level.task.deadline)
  free_time_rises(above, min(now, level.release), level.release)
}

// Levels that have kept up have no counter below zero.
pub proof fn keeping_up_leaves_slack(
  levels: [Level],
  slack_table: SlackTable,
  now: Int,
  count: Int,
) {
  require 0 <= count <= levels.size, levels.size == slack_table.tasks.size, now >= 0
  require every index in 0..levels.size { has_kept_up(levels[index], slack_table, index, now) }
  decreases count
  claim now - levels[..count].sum(level => level.spent)
    <= free_before(slack_table.tasks[..count], now)
  claim every index in 0..count { counter(levels, index, now) >= 0 }

  if count > 0 { keeping_up_leaves_slack(levels, slack_table, now, count - 1) }
}
