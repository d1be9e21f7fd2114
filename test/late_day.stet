// A day at the benchmark's fifth gate, with a once-a-minute task that makes its cycle 674 days. The
// day is the last that a tap can name, and its Runs share their work among the cores.
import slackgate { Comparison, Job, RunError, SlackTable, Tap, Task }
import ../bench/station { day_of_taps, gates, hour, job_time, taps_per_day }

const minute = 60_000_000
const midnight = (1 << 56) - 24 * hour

// The benchmark's times, except that any `bad` job takes none.
fn todays_time(tasks: [Task], job: Job, bad: Job?) -> Int {
  if job.number * tasks[job.level].period < midnight - minute {
    panic("a Run went through the quiet time")
  }

  if job == bad { 0 } else { job_time(tasks, job) }
}

// The day's failure, if it has one.
fn failure(slack_table: SlackTable, taps: [Tap], bad: Job?) -> RunError? {
  tasks = slack_table.tasks
  _ = Comparison(slack_table, taps, job => todays_time(tasks, job, bad)) catch e { return e }
  none
}

fn check_day(slack_table: SlackTable, taps: [Tap]) {
  if failure(slack_table, taps, none) is not none { panic("a good day was refused") }

  // The last tap has to wait for this job, so its time has to be checked.
  bad = Job { level: 0, number: taps[taps.size - 1].arrival.ceil_div(slack_table.tasks[0].period) }
  if failure(slack_table, taps, bad) != RunError.bad_job_time(bad) {
    panic("a bad time wasn't refused")
  }
}

fn main() {
  last_task = Task { period: minute, budget: 1_000, deadline: minute }
  slack_table = SlackTable(gates[4].tasks() + [last_task])
  for limit in [none, some(1_000_000)] {
    check_day(slack_table, day_of_taps(4, taps_per_day / gates.size).map(tap => {
      Tap { arrival: midnight + tap.arrival, work: tap.work, limit }
    }))
  }
}
