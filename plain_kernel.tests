// The plain kernel, which stores every level's counter and updates them all at each step.
import ./decisions { Decision, Job, Policy, Work }
import ./slack_table { SlackTable }
import ./task { Ticks, max_ticks }

pub data PlainLevel { slack: Size, job: Size = 0, budget_left: Ticks }

pub data PlainKernel {
  slack_table: SlackTable,
  policy: Policy,
  levels: List<PlainLevel>,
  now: Int = 0,
  taps_arrived: Size = 0,
  taps_finished: Size = 0,
  // By each offered tap's number.
  work_left: Map<Size, Int> = Map(),
}

pub fn PlainKernel.new(take slack_table: SlackTable, policy: Policy) -> PlainKernel {
  levels = List.filled_by(slack_table.tasks.size, index => PlainLevel {
    slack: slack_table.rows[index].initial,
    budget_left: slack_table.tasks[index].budget,
  })

  PlainKernel { slack_table, policy, levels }
}

pub fn PlainKernel.decide(self) -> Decision {
  has_tap = @taps_finished < @taps_arrived
  var work: Work = if has_tap { :tap(@taps_finished) } else { :idle }
  var ticks = max_ticks, least_slack = max_ticks
  for index, level in reverse @levels {
    least_slack = min(least_slack, level.slack)
    release = level.job * @slack_table.tasks[index].period
    if release <= @now {
      work = :job(Job { level: index, number: level.job })
      ticks = level.budget_left
    } else {
      ticks = min(ticks, release - @now)
    }
  }

  if has_tap and @policy is :slack_stealing and least_slack > 0 {
    work = :tap(@taps_finished)
    ticks = least_slack
  }

  if work is :tap(number) and @work_left.get(number) is some(left) { ticks = min(ticks, left) }
  Decision { work, ticks }
}

// Returns whether a request for more work is granted, while no tap has a limit.
pub fn PlainKernel.extend_tap(edit self, number: Size, work: Ticks) -> Bool {
  edit left = @work_left.get(number) else return false
  if number != @taps_finished or left + work > max_ticks { return false }
  left += work
  true
}

// The levels above the job that ran lose the ticks. The others had set aside its whole budget, so
// they lose nothing, and gain the part that it didn't need.
pub fn PlainKernel.advance(edit self, ticks: Ticks, is_finished: Bool) {
  work = @decide().work
  @now += ticks
  var delayed_levels = @levels.size, reclaimed = 0
  match work {
    :job(job) => {
      delayed_levels = job.level
      edit level = @levels[job.level]
      unused = level.budget_left - ticks
      if is_finished or unused == 0 {
        reclaimed = unused
        gains = @slack_table.rows[job.level].gains
        level.slack += gains[level.job % gains.size]
        level.job += 1
        level.budget_left = @slack_table.tasks[job.level].budget
      } else {
        level.budget_left = unused
      }
    }
    :tap(number) => {
      if edit @work_left.get(number) is some(left) { left -= ticks }
      if is_finished or @work_left.get(number) == 0 { @taps_finished += 1 }
    }
    :idle => {}
  }

  for index, edit level in @levels {
    level.slack += if index < delayed_levels { -ticks } else { reclaimed }
  }
}
