// A Run's time doesn't grow with the quiet time before or between its taps. It asks `job_time`
// about every job that it works through, so these tests look at which jobs those are.
import random
import ./bench/station { gates }
import ./bursts { FinishTimes }
import ./comparison { Comparison }
import ./decisions { Job, Policy }
import ./limited_bursts { play_limited_bursts }
import ./plain_run { PlainRun }
import ./replay { replay }
import ./run { Run, Tap }
import ./samples {
  mixed_job_time, periodic, random_job_near, random_traffic, random_wide_taps, random_wide_tasks,
  with_limits,
}
import ./slack_table { SlackTable }
import ./task { Task, Ticks }

// Ticks are microseconds, and a time is counted from 1970.
const minute = 60_000_000
const today = 1_799_366_400_000_000

// The benchmark's fifth gate, with a last task that runs once a minute. Its cycle is 674 days.
fn minute_gate(last_budget: Ticks) -> SlackTable {
  SlackTable(gates[4].tasks() + [Task { period: minute, budget: last_budget, deadline: minute }])
}

// A job's whole budget. No job that's a minute from every tap should be asked about.
fn nearby_budget(slack_table: SlackTable, taps: [Tap], job: Job) -> Int {
  task = slack_table.tasks[job.level]
  if taps.all(tap => (job.number * task.period - tap.arrival).abs() >= minute) {
    panic("a Run went through the quiet time")
  }

  task.budget
}

test "taps that are 618 days apart in one cycle are compared at once" {
  gate = minute_gate(1_000)
  taps = [Tap { arrival: 1_745_973_000_000_000, work: 5_000 }, Tap { arrival: today, work: 5_000 }]
  comparison = Comparison(gate, taps, job => nearby_budget(gate, taps, job))
  expect comparison.slack_stealing.delays == [1_078, 1_078]
  expect comparison.background.delays == [62_411, 201_867]
}

test "a late tap with a limit is compared at once" {
  gate = minute_gate(1_000)
  taps = [Tap { arrival: today, work: 5_000, limit: 206_867 }]
  comparison = Comparison(gate, taps, job => nearby_budget(gate, taps, job))
  expect comparison.slack_stealing.finish_times == [today + 6_078]
  expect comparison.background.admission(0)?.promise == today + 206_867
  expect comparison.background.finish_times == [today + 206_867]
}

test "a late tap is compared at once in a set with a long busy spell" {
  gate = minute_gate(4_000_000)
  taps = [Tap { arrival: today, work: 5_000 }]
  comparison = Comparison(gate, taps, job => nearby_budget(gate, taps, job))
  expect comparison.slack_stealing.delays == [1_078]
  expect comparison.background.delays == [26_599_542]
}

test "a bad time is refused at once beside a late tap, and goes unchecked an hour before it" {
  gate = minute_gate(1_000)
  taps = [Tap { arrival: today, work: 5_000 }]
  (policy, delay) = each((Policy.slack_stealing, 1_078), (Policy.background, 201_867))
  run = Run(gate, policy, taps, job => {
    if job == Job { level: 0, number: 3_598_725_600_000 } { return 0 }
    nearby_budget(gate, taps, job)
  })

  expect run.delays == [delay]
  expect Run(gate, policy, taps, job => {
    if job == Job { level: 0, number: 3_598_732_800_000 } { return 0 }
    nearby_budget(gate, taps, job)
  }) fails :bad_job_time(Job { level: 0, number: 3_598_732_800_000 })
}

test "a busy spell of a billion jobs is only played if a tap could be in it" {
  tasks = [
    Task { period: 3, budget: 1, deadline: 3 },
    Task { period: 1 << 31, budget: 1 << 29, deadline: 1 << 31 },
  ]

  // The first tap holds up the long job, which is over well before the second arrives.
  taps = [Tap { arrival: 0, work: 2 }, Tap { arrival: 3 << 30, work: 2 }]
  run = Run(SlackTable(tasks), :slack_stealing, taps, job => {
    if job.level > 0 or job.number != 1 << 30 { panic("a Run went through the quiet time") }
    1
  })

  expect run.delays == [0, 0]
}

// Whether a job is released within the longest period before a tap arrives, while it waits, or
// within two such periods after it ends. However long the cycle is, the rest is quiet time.
fn is_near_a_tap(job: Job, tasks: [Task], taps: [Tap], run: Run) -> Bool {
  longest = tasks.map(task => task.period).max() else 0
  any at, tap in taps {
    end = run.admission(at).map(told => run.finish_times[told.number]) else tap.arrival
    tap.arrival - longest <= job.number * tasks[job.level].period < end + 2 * longest
  }
}

// Makes a Run in each of the ways that there are.
fn expect_good_or_refused(
  slack_table: SlackTable,
  policy: Policy,
  taps: [Tap],
  job_time: pure fn(Job) -> Int,
) {
  _ = Run(slack_table, policy, taps, job_time) catch e { expect e is :bad_job_time(_) }
  _ = Comparison(slack_table, taps, job_time) catch e { expect e is :bad_job_time(_) }
  _ = replay(slack_table, policy, taps, job_time) catch e { expect e is :bad_job_time(_) }
}

// Every job that's played or measured is asked about, so this limits a Run's time too.
test "nothing is asked about the quiet time, whether a Run succeeds or fails" (
  seed: u32,
  policy: Policy,
  has_bad_job: Bool,
) {
  var rng = random.new(seed)
  (slack_table, taps) = random_traffic(edit rng)
  tasks = slack_table.tasks
  level = rng.below(tasks.size)
  bad = random_job_near(edit rng, tasks, level, taps, back: 12)
  runs = Policy.all.map(each_policy => {
    PlainRun(slack_table, each_policy, taps, job => mixed_job_time(tasks, seed, job)).run
  })

  expect_good_or_refused(slack_table, policy, taps, job => {
    if not runs.any(run => is_near_a_tap(job, tasks, taps, run)) {
      panic("a Run asked about the quiet time")
    }

    if has_bad_job and job == bad { 0 } else { mixed_job_time(tasks, seed, job) }
  })
}

// Whether a job is released before the last tap finishes, in a cycle that has a tap.
fn is_in_run(job: Job, slack_table: SlackTable, taps: [Tap], ends: [Int]) -> Bool {
  release = job.number * slack_table.tasks[job.level].period
  cycle = slack_table.cycle
  release < ends[ends.size - 1] and any at in 0..taps.size {
    taps[at].arrival / cycle <= release / cycle <= (ends[at] - 1) / cycle
  }
}

// Checks a Run's questions, and those that it would ask with parts of any other size.
fn expect_no_stray_questions(slack_table: SlackTable, policy: Policy, taps: [Tap], seed: u32) {
  tasks = slack_table.tasks
  ends = Run(slack_table, policy, taps, job => mixed_job_time(tasks, seed, job)).finish_times
  again = Run(slack_table, policy, taps, job => {
    if not is_in_run(job, slack_table, taps, ends) { panic("a Run asked about a stray job") }
    mixed_job_time(tasks, seed, job)
  })

  expect again.finish_times == ends
  for part_size in 1..taps.size {
    times = FinishTimes.of(slack_table, [policy], taps, job => {
      if not is_in_run(job, slack_table, taps, ends) { panic("a part asked about a stray job") }
      mixed_job_time(tasks, seed, job)
    }, part_size)

    expect ends == if policy is :background { times?.background } else { times?.slack_stealing }
  }
}

test "nothing is asked about a cycle with no tap, or after the last tap" (
  seed: u32,
  policy: Policy,
) {
  var rng = random.new(seed)
  tasks = random_wide_tasks(edit rng)
  slack_table = SlackTable(tasks)
  if slack_table.is_full() { return }
  taps = random_wide_taps(edit rng, tasks, rng.between(1, 6))
  expect_no_stray_questions(slack_table, policy, taps, seed)
}

// Such sets are too rare to be drawn at random. These periods and budgets came from a search.
test "nothing stray is asked in the sets where a tap can finish sooner because another came first" {
  tasks = each(
    [(8, 1), (12, 4), (9, 1), (12, 1)],
    [(9, 1), (13, 4), (10, 1), (13, 2)],
    [(17, 3), (4, 1), (11, 1), (15, 1)],
    [(7, 2), (14, 5), (12, 1), (16, 1)],
  ).map(((period, budget)) => periodic(period, budget))

  slack_table = SlackTable(tasks)
  policy = each(Policy.all)
  first = Tap { arrival: each(0..8), work: each(1..=3) }
  for arrival in first.arrival..12 {
    for work in 1..=7 {
      expect_no_stray_questions(slack_table, policy, [first, Tap { arrival, work }], 0)
    }
  }
}

test "with limits, nothing stray is asked, and the Run is the one that every decision gives" (
  seed: u32,
  policy: Policy,
) {
  var rng = random.new(seed)
  tasks = random_wide_tasks(edit rng)
  slack_table = SlackTable(tasks)
  if slack_table.is_full() { return }
  plain_taps = random_wide_taps(edit rng, tasks, rng.between(1, 20))
  taps = with_limits(edit rng, plain_taps)
  played = PlainRun(slack_table, policy, taps, job => mixed_job_time(tasks, seed, job)).run

  // When each tap and all those before it are over.
  var end = 0
  ends = List.filled_by(taps.size, at => {
    end = max(
      end,
      played.admission(at).map(told => played.finish_times[told.number]) else taps[at].arrival,
    )
    end
  })

  expect played == replay(slack_table, policy, taps, job => {
    if not is_in_run(job, slack_table, taps, ends) { panic("a step asked about a stray job") }
    mixed_job_time(tasks, seed, job)
  })

  expect played == play_limited_bursts(slack_table, policy, taps, job => {
    if not is_in_run(job, slack_table, taps, ends) { panic("a Run asked about a stray job") }
    mixed_job_time(tasks, seed, job)
  }, part_size: rng.between(1, 4))
}
