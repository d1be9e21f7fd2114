// Lemmas about the allowances of a level's jobs, from which a promise finds those that block a tap.
import ../levels { Level, are_safe, counter }
import ../slack_table { SlackTable, allowance }
import ../task {
  Task, cycle_meets_its_demand, demand, free_before, free_time_after_cycles, free_time_below,
  free_time_is_worst_at_first, free_time_rises, last_free, max_ticks,
}
import ./safety { safe_counters_fit }

// A job's allowance is the time that its level and those above leave free before its deadline.
pub proof fn allowance_is_free_time(above: [Task], task: Task, job: Int) {
  require task.is_schedulable_below(above), job >= 0
  claim allowance(above, task, job)
    == free_before(above + [task], job * task.period + task.deadline)

  free_time_below(above, task, job, job * task.period + task.deadline)
  free_time_is_worst_at_first(above, job * task.period, task.deadline)
}

pub proof fn allowance_rises(above: [Task], task: Task, early: Int, late: Int) {
  require task.is_schedulable_below(above), 0 <= early <= late
  claim allowance(above, task, early) <= allowance(above, task, late)

  allowance_is_free_time(above, task, early)
  free_time_rises(
    above + [task],
    early * task.period + task.deadline,
    late * task.period + task.deadline,
  )
}

// Until a job's deadline, the clock is never further ahead of the demand than its allowance.
pub proof fn allowance_limits_lead(slack_table: SlackTable, index: Int, job: Int) {
  spec tasks = slack_table.tasks
  spec due = job * tasks[index].period + tasks[index].deadline

  require 0 <= index < tasks.size, job >= 0

  claim every time in 0..=due {
    time - demand(tasks[..index + 1], time) <= allowance(tasks[..index], tasks[index], job)
  }

  allowance_is_free_time(tasks[..index], tasks[index], job)
  prove every time in 0..=due {
    time - demand(tasks[..index + 1], time) <= free_before(tasks[..index + 1], due)
  } by {
    free_time_rises(tasks[..index + 1], time, due)
  }
}

// What a level gains over one lap of its row.
pub spec fn lap_gain(slack_table: SlackTable, index: Int) -> Int {
  cycle = slack_table.rows[index].gains.size * slack_table.tasks[index].period
  cycle - demand(slack_table.tasks[..index + 1], cycle)
}

pub proof fn allowance_after_laps(slack_table: SlackTable, index: Int, job: Int, laps: Int) {
  spec above = slack_table.tasks[..index]
  spec task = slack_table.tasks[index]
  spec size = slack_table.rows[index].gains.size

  require 0 <= index < slack_table.tasks.size, job >= 0, laps >= 0

  claim lap_gain(slack_table, index) >= 0
  claim allowance(above, task, job + laps * size)
    == allowance(above, task, job) + laps * lap_gain(slack_table, index)

  cycle = size * task.period
  cycle_meets_its_demand(above, cycle)
  prove task.demand_before(cycle) == size * task.budget
  free_time_below(above, task, size, cycle)
  free_time_after_cycles(above, cycle, laps, job * task.period + task.deadline)
}

// The levels are never far ahead of the clock between them, so their total can't overflow.
pub proof fn spending_fits(levels: [Level], slack_table: SlackTable, now: Int) {
  require are_safe(levels, slack_table, now)
  claim every level in levels { level.spent >= 0 and level.allowance >= 0 }
  claim 0 <= levels.sum(level => level.spent) <= now + 2 * max_ticks

  safe_counters_fit(levels, slack_table, now)
  if levels.size > 0 { prove counter(levels, levels.size - 1, now) <= 2 * max_ticks }
}

// The last tick that a job could use is between its release and its deadline.
pub proof fn last_tick_is_in_period(above: [Task], task: Task, job: Int) {
  spec due = job * task.period + task.deadline
  spec end = last_free(above, due)

  require task.is_schedulable_below(above), job >= 0

  claim job * task.period < end <= due and free_before(above, due) + demand(above, end) == end

  free_time_is_worst_at_first(above, job * task.period, task.deadline)
  free_time_rises(above, min(end, job * task.period), job * task.period)
}
