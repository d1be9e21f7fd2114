// A Run's time doesn't grow with the quiet time before or between its taps. It asks `job_time`
// about every job that it works through, so these tests look at which jobs those are.
import ./comparison { Comparison }
import ./decisions { Job, Policy }
import ./run { Run, Tap }
import ./slack_table { SlackTable }
import ./task { Task, Ticks }

// Ticks are microseconds, and a time is counted from 1970.
const minute = 60_000_000
const today = 1_799_366_400_000_000

// The benchmark's fifth gate, with a last task that runs once a minute. Its cycle is 674 days.
fn minute_gate(last_budget: Ticks) -> SlackTable {
  periods: List<Ticks> = [
    500, 1_200, 3_300, 7_000, 13_000, 17_000, 45_000, 60_000, 110_000, 250_000, 650_000, 950_000,
  ]

  tasks = periods.map(period => Task { period, budget: period * 85 / 100 / 12, deadline: period })
  SlackTable(tasks + [Task { period: minute, budget: last_budget, deadline: minute }])
}

// A job's whole budget. No job that's a minute from every tap should be asked about.
fn nearby_budget(slack_table: SlackTable, taps: [Tap], job: Job) -> Int {
  task = slack_table.tasks[job.level]
  if taps.all(tap => (job.number * task.period - tap.arrival).abs() >= minute) {
    panic("a Run went through the quiet time")
  }

  task.budget
}

test "taps that are 618 days apart in one cycle are compared at once" {
  gate = minute_gate(1_000)
  taps = [Tap { arrival: 1_745_973_000_000_000, work: 5_000 }, Tap { arrival: today, work: 5_000 }]
  comparison = Comparison(gate, taps, job => nearby_budget(gate, taps, job))
  expect comparison.slack_stealing.delays == [1_078, 1_078]
  expect comparison.background.delays == [62_411, 201_867]
}

test "so is a late tap with a limit" {
  gate = minute_gate(1_000)
  taps = [Tap { arrival: today, work: 5_000, limit: 206_867 }]
  comparison = Comparison(gate, taps, job => nearby_budget(gate, taps, job))
  expect comparison.slack_stealing.finish_times == [today + 6_078]
  expect comparison.background.admission(0)?.promise == today + 206_867
  expect comparison.background.finish_times == [today + 206_867]
}

test "so is a late tap in a set with a long busy spell" {
  gate = minute_gate(4_000_000)
  taps = [Tap { arrival: today, work: 5_000 }]
  comparison = Comparison(gate, taps, job => nearby_budget(gate, taps, job))
  expect comparison.slack_stealing.delays == [1_078]
  expect comparison.background.delays == [26_599_542]
}

test "a bad time is refused at once beside a late tap, and goes unchecked an hour before it" {
  gate = minute_gate(1_000)
  taps = [Tap { arrival: today, work: 5_000 }]
  (policy, delay) = each((Policy.slack_stealing, 1_078), (Policy.background, 201_867))
  run = Run(gate, policy, taps, job => {
    if job == Job { level: 0, number: 3_598_725_600_000 } { return 0 }
    nearby_budget(gate, taps, job)
  })

  expect run.delays == [delay]
  expect Run(gate, policy, taps, job => {
    if job == Job { level: 0, number: 3_598_732_800_000 } { return 0 }
    nearby_budget(gate, taps, job)
  }) fails :bad_job_time(Job { level: 0, number: 3_598_732_800_000 })
}

test "a busy spell of a billion jobs is only played if a tap could be in it" {
  tasks = [
    Task { period: 3, budget: 1, deadline: 3 },
    Task { period: 1 << 31, budget: 1 << 29, deadline: 1 << 31 },
  ]

  // The first tap holds up the long job, which is over well before the second arrives.
  taps = [Tap { arrival: 0, work: 2 }, Tap { arrival: 3 << 30, work: 2 }]
  run = Run(SlackTable(tasks), :slack_stealing, taps, job => {
    if job.level > 0 or job.number != 1 << 30 { panic("a Run went through the quiet time") }
    1
  })

  expect run.delays == [0, 0]
}
