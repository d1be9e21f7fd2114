// Runs taps through a table that's close to the default limit, on a processor that's 99% loaded.
// It checks the rows' totals, and that stealing makes no tap later.
import slackgate { Comparison, SlackTable, Tap, Task }

const tasks = [
  Task { period: 1_009, budget: 333, deadline: 1_009 },
  Task { period: 4_099, budget: 1_352, deadline: 3_000 },
  Task { period: 400_009, budget: 132_000, deadline: 400_009 },
]

// Over one of its cycles, a level gains just the time that it and the levels above leave idle.
fn check_row_totals(slack_table: SlackTable) {
  for level, row in slack_table.rows {
    cycle = row.gains.size * tasks[level].period
    busy = tasks[..=level].sum(task => cycle / task.period * task.budget)
    if row.gains.sum(gain => Int(gain)) != cycle - busy { panic("a row has the wrong total") }
  }
}

fn main() {
  slack_table = SlackTable(tasks)
  if slack_table.entry_count() != 1 + 1_009 + 1_009 * 4_099 {
    panic("the table has the wrong size")
  }

  check_row_totals(slack_table)

  // An hour of taps, each of which needs more than the lowest level's slack.
  taps = List.filled_by(3_600, index => Tap { arrival: index * 1_000_000, work: 9_000 })
  comparison = Comparison(slack_table, taps, job => tasks[job.level].budget)
  for index, delay in comparison.slack_stealing.delays {
    if delay > comparison.background.delays[index] { panic("stealing made a tap later") }
  }
}
