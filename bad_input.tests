// What a Run or a Comparison does with taps that are out of order, and with bad job times.
import random
import ./bursts { FinishTimes }
import ./comparison { Comparison }
import ./decisions { Job, Policy }
import ./limited_bursts { play_limited_bursts }
import ./plain_run { PlainRun }
import ./replay { replay }
import ./run { Run, RunError, Tap }
import ./samples {
  door, limited, mixed_job_time, outcome, random_job_near, random_traffic, random_wide_taps,
  random_wide_tasks, tap, with_limits,
}
import ./slack_table { SlackTable }
import ./task { Task }

test "bad input is refused" {
  slack_table = SlackTable([door])
  expect Run(slack_table, :background, [tap(5, 1), tap(4, 1)], _ => 6) fails :out_of_order(1)
  job_time = each(-1, 0, 7)
  expect Run(slack_table, :background, [tap(25, 1)], _ => job_time) fails :bad_job_time(Job {
    level: 0,
    number: 2,
  })
}

// What becomes of the stealing Run, the background Run and the Comparison.
fn outcomes(slack_table: SlackTable, taps: [Tap], job_time: pure fn(Job) -> Int) -> List<Text> {
  [
    outcome(() => Run(slack_table, :slack_stealing, taps, job_time).finish_times),
    outcome(() => Run(slack_table, :background, taps, job_time).finish_times),
    outcome(() => Comparison(slack_table, taps, job_time).slack_stealing.finish_times),
  ]
}

test "taps that are out of order are reported ahead of a bad job time" {
  slack_table = SlackTable([door])
  taps = [tap(0, 5), tap(9, 1), tap(8, 1)]
  refusal = "tap 2 arrives before the one that's listed ahead of it"
  expect outcomes(slack_table, taps, job => if job.number == 0 { 0 } else { 6 })
    == [refusal, refusal, refusal]
}

test "of two bad jobs, each policy blames one that it needs, and a Comparison blames stealing's" {
  taps = [tap(0, 2), tap(50, 5)]
  expect outcomes(SlackTable([door]), taps, job => if job.number is 0 | 5 { 0 } else { 6 }) == [
    "job 5 of task 0 has to take from 1 tick up to its budget",
    "job 0 of task 0 has to take from 1 tick up to its budget",
    "job 5 of task 0 has to take from 1 tick up to its budget",
  ]
}

test "a job that could change a turned-away tap's answer is checked" {
  (policy, bad) = (each(Policy.all), Job { level: 0, number: 2 })
  expect Run(
    SlackTable([door]),
    policy,
    [limited(each(20, 30), 2, 1)],
    job => Int(job != bad),
  ) succeeds
  expect Run(
    SlackTable([door]),
    policy,
    [limited(21, 2, 1)],
    job => Int(job != bad),
  ) fails :bad_job_time(_)
}

test "a comparison refuses a bad time that only background service reaches" {
  taps = [Tap { arrival: 0, work: 2 }]
  expect Run(SlackTable([door]), :slack_stealing, taps, _ => 7) succeeds
  expect Comparison(SlackTable([door]), taps, _ => 7) fails :bad_job_time(Job {
    level: 0,
    number: 0,
  })
}

test "with limits, a comparison refuses a bad time that stealing's longer tap never reaches" {
  tasks = [Task { period: 100, budget: 2, deadline: 100 }]
  taps = [Tap { arrival: 0, work: 50, limit: 50 }, Tap { arrival: 1, work: 2, limit: 2 }]
  expect Run(SlackTable(tasks), :slack_stealing, taps, _ => 0) succeeds
  expect Comparison(SlackTable(tasks), taps, _ => 0) fails :bad_job_time(_)
}

fn expect_same_outcome_as_replay(
  slack_table: SlackTable,
  policy: Policy,
  taps: [Tap],
  job_time: pure fn(Job) -> Int,
) {
  expect outcome(() => Run(slack_table, policy, taps, job_time).finish_times)
    == outcome(() => replay(slack_table, policy, taps, job_time).finish_times)
}

test "one bad job is refused exactly if a replay would reach it" (seed: u32, policy: Policy) {
  var rng = random.new(seed)
  tasks = random_wide_tasks(edit rng)
  slack_table = SlackTable(tasks)
  taps = random_wide_taps(edit rng, tasks, rng.between(1, 6))
  level = rng.below(tasks.size)
  bad = random_job_near(edit rng, tasks, level, taps, back: 50, ahead: 3)
  bad_time = if rng.chance(0.5) { 0 } else { tasks[level].budget + 1 }
  expect_same_outcome_as_replay(slack_table, policy, taps, job => {
    if job == bad { bad_time } else { mixed_job_time(tasks, seed, job) }
  })
}

// Whether a tap waits for a job, or could get another answer if its time were different.
fn matters(
  suspect: Job,
  slack_table: SlackTable,
  policy: Policy,
  taps: [Tap],
  job_time: pure fn(Job) -> Int,
) -> Bool {
  plain = [1, slack_table.tasks[suspect.level].budget].map(time => {
    PlainRun(slack_table, policy, taps, job => if job == suspect { time } else { job_time(job) })
  })

  plain[0].run != plain[1].run or plain.any(good => good.jobs_waited_for.has(suspect))
}

test "a bad job that matters is found wherever the list is cut into parts" {
  slack_table = SlackTable([
    Task { period: 7, budget: 2, deadline: 7 },
    Task { period: 31, budget: 9, deadline: 31 },
  ])
  taps = [30, 31, 90, 150, 210].map(arrival => Tap { arrival, work: 2 })
  bad = Job { level: 0, number: each(0..31) }
  part_size = each(1, 2, 3)
  if Policy.all.any(policy => matters(bad, slack_table, policy, taps, _ => 1)) {
    expect FinishTimes.of(slack_table, Policy.all, taps, job => Int(job != bad), part_size) is none
  }
}

fn expect_same_refusals(
  bad: Job,
  slack_table: SlackTable,
  taps: [Tap],
  job_time: pure fn(Job) -> Int,
) {
  var refusals = List<RunError>()
  for policy in Policy.all {
    _ = Run(slack_table, policy, taps, job_time) catch e { refusals.push(e) }
    if not slack_table.is_full() and matters(bad, slack_table, policy, taps, job_time) {
      expect play_limited_bursts(slack_table, policy, taps, job_time, part_size: 1) is none
    }
  }

  _ = Comparison(slack_table, taps, job_time) catch e {
    expect e == refusals.first()
    return
  }

  expect refusals.is_empty()
}

test "with limits, the parts miss no bad job that matters, and a Comparison fails as its Runs do" (
  seed: u32,
) {
  var rng = random.new(seed)
  tasks = random_wide_tasks(edit rng)
  slack_table = SlackTable(tasks)
  plain_taps = random_wide_taps(edit rng, tasks, rng.between(1, 8))
  taps = with_limits(edit rng, plain_taps)
  for level in 0..tasks.size {
    bad = random_job_near(edit rng, tasks, level, taps, back: 8)
    expect_same_refusals(bad, slack_table, taps, job => {
      if job == bad { 0 } else { mixed_job_time(tasks, seed, job) }
    })
  }
}

// `plain` has what becomes of the taps for several good times of the bad job.
fn expect_no_answer_from(bad: Job, plain: [PlainRun], play: fn() -> Run fails RunError) {
  run = play() catch e {
    expect e == :bad_job_time(bad) and plain.all(good => good.jobs_run.has(bad))
    return
  }

  for good in plain { expect run == good.run and not good.jobs_waited_for.has(bad) }
}

fn expect_each_way(
  bad: Job,
  plain: [PlainRun],
  slack_table: SlackTable,
  policy: Policy,
  taps: [Tap],
  job_time: pure fn(Job) -> Int,
) {
  expect_no_answer_from(bad, plain, () => Run(slack_table, policy, taps, job_time))
  expect_no_answer_from(bad, plain, () => replay(slack_table, policy, taps, job_time))

  // A Comparison's failure may be the other policy's, but it mustn't miss this one's.
  both = Comparison(slack_table, taps, job_time) catch _ { return }
  expect_no_answer_from(bad, plain, () => {
    if policy is :background { both.background } else { both.slack_stealing }
  })
}

test "no answer rests on a bad job time, and no tap waits for a job that has one" (seed: u32) {
  var rng = random.new(seed)
  (slack_table, taps) = random_traffic(edit rng)
  level = rng.below(slack_table.tasks.size)
  bad = random_job_near(edit rng, slack_table.tasks, level, taps, back: 12)
  budget = slack_table.tasks[bad.level].budget
  bad_time = if rng.chance(0.5) { 0 } else { budget + 1 }
  for policy in Policy.all {
    plain = [1, budget].map(good_time => PlainRun(slack_table, policy, taps, job => {
      if job == bad { good_time } else { mixed_job_time(slack_table.tasks, seed, job) }
    }))

    expect_each_way(bad, plain, slack_table, policy, taps, job => {
      if job == bad { bad_time } else { mixed_job_time(slack_table.tasks, seed, job) }
    })
  }
}
