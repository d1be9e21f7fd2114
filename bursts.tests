import random
import ./comparison { Comparison }
import ./limited_bursts { play_limited_bursts }
import ./plain_run { PlainRun }
import ./replay { replay }
import ./run { RunError }
import ./samples {
  mixed_job_time, outcome, periodic, random_job_near, random_traffic, random_wide_taps,
  random_wide_tasks, tasks_with_periods, with_limits,
}
import ./task { Task }

fn expect_same_as_played(
  tasks: [Task],
  taps: [Tap],
  part_size: Size,
  job_time: pure fn(Job) -> Int,
) {
  slack_table = SlackTable(tasks)
  if slack_table.is_full() { return }

  both = FinishTimes.of(slack_table, Policy.all, taps, job_time, part_size)
  stealing = replay(slack_table, :slack_stealing, taps, job_time).finish_times
  background = replay(slack_table, :background, taps, job_time).finish_times
  expect stealing == PlainRun(slack_table, :slack_stealing, taps, job_time).run.finish_times
  expect background == PlainRun(slack_table, :background, taps, job_time).run.finish_times
  expect every at in 0..taps.size { stealing[at] <= background[at] }
  expect both == FinishTimes { slack_stealing: stealing, background }
  expect FinishTimes.of(slack_table, [:slack_stealing], taps, job_time, part_size)?.slack_stealing
    == stealing
  expect FinishTimes.of(slack_table, [:background], taps, job_time, part_size)?.background
    == background
}

test "bursts end as they do when they're played step by step" (seed: u32) {
  var rng = random.new(seed)
  tasks = random_wide_tasks(edit rng)
  taps = random_wide_taps(edit rng, tasks, rng.below(12))
  expect_same_as_played(tasks, taps, rng.between(1, 12), job => mixed_job_time(tasks, seed, job))
}

test "so do two taps at any ticks of a small set's cycle, and stealing makes neither later" {
  first = each(tasks_with_periods([3, 4]))
  seed = u32(each(0, 2))
  for second in tasks_with_periods([2, 6]) {
    if not second.fits_below([first]) { continue }
    tasks = [first, second]
    for arrival in 0..12 {
      for gap in 0..8 {
        taps = [Tap { arrival, work: 2 }, Tap { arrival: arrival + gap, work: 3 }]
        expect_same_as_played(tasks, taps, 1, job => mixed_job_time(tasks, seed, job))
      }
    }
  }
}

test "so do those at the last tick that a tap can name" {
  tasks = [Task { period: 6, budget: 2, deadline: 6 }, Task { period: 10, budget: 5, deadline: 10 }]
  taps = [Tap { arrival: (1 << 56) - 9, work: 1 }, Tap { arrival: 1 << 56, work: 30 }]
  expect_same_as_played(tasks, taps, each(1, 2), job => tasks[job.level].budget)
}

test "so do those that begin far along a long row" {
  tasks = [
    Task { period: 17, budget: 5, deadline: 17 },
    Task { period: 43, budget: 13, deadline: 40 },
    Task { period: 101, budget: 25, deadline: 101 },
  ]
  taps = List.filled_by(40, index => Tap { arrival: index * 2_003, work: 60 })
  seed = u32(each(0..3))
  expect_same_as_played(tasks, taps, 16, job => mixed_job_time(tasks, seed, job))
}

// Whether a job is released before the last tap finishes, in a cycle that has a tap.
fn is_in_run(job: Job, slack_table: SlackTable, taps: [Tap], ends: [Int]) -> Bool {
  release = job.number * slack_table.tasks[job.level].period
  cycle = slack_table.cycle
  release < ends[ends.size - 1] and any at in 0..taps.size {
    taps[at].arrival / cycle <= release / cycle <= (ends[at] - 1) / cycle
  }
}

// Checks a Run's questions, and those that it would ask with parts of any other size.
fn expect_no_stray_questions(slack_table: SlackTable, policy: Policy, taps: [Tap], seed: u32) {
  tasks = slack_table.tasks
  ends = Run(slack_table, policy, taps, job => mixed_job_time(tasks, seed, job)).finish_times
  again = Run(slack_table, policy, taps, job => {
    if not is_in_run(job, slack_table, taps, ends) { panic("a Run asked about a stray job") }
    mixed_job_time(tasks, seed, job)
  })

  expect again.finish_times == ends
  for part_size in 1..taps.size {
    times = FinishTimes.of(slack_table, [policy], taps, job => {
      if not is_in_run(job, slack_table, taps, ends) { panic("a part asked about a stray job") }
      mixed_job_time(tasks, seed, job)
    }, part_size)

    expect ends == if policy is :background { times?.background } else { times?.slack_stealing }
  }
}

test "nothing is asked about a cycle with no tap, or after the last tap" (
  seed: u32,
  policy: Policy,
) {
  var rng = random.new(seed)
  tasks = random_wide_tasks(edit rng)
  slack_table = SlackTable(tasks)
  if slack_table.is_full() { return }
  taps = random_wide_taps(edit rng, tasks, rng.between(1, 6))
  expect_no_stray_questions(slack_table, policy, taps, seed)
}

// Such sets are too rare to be drawn at random. These periods and budgets came from a search.
test "nor in the sets where a tap can finish sooner because another came first" {
  tasks = each(
    [(8, 1), (12, 4), (9, 1), (12, 1)],
    [(9, 1), (13, 4), (10, 1), (13, 2)],
    [(17, 3), (4, 1), (11, 1), (15, 1)],
    [(7, 2), (14, 5), (12, 1), (16, 1)],
  ).map(((period, budget)) => periodic(period, budget))

  slack_table = SlackTable(tasks)
  policy = each(Policy.all)
  first = Tap { arrival: each(0..8), work: each(1..=3) }
  for arrival in first.arrival..12 {
    for work in 1..=7 {
      expect_no_stray_questions(slack_table, policy, [first, Tap { arrival, work }], 0)
    }
  }
}

fn expect_same_outcome_as_replay(
  slack_table: SlackTable,
  policy: Policy,
  taps: [Tap],
  job_time: pure fn(Job) -> Int,
) {
  expect outcome(() => Run(slack_table, policy, taps, job_time).finish_times)
    == outcome(() => replay(slack_table, policy, taps, job_time).finish_times)
}

test "one bad job is refused exactly if playing step by step would reach it" (
  seed: u32,
  policy: Policy,
) {
  var rng = random.new(seed)
  tasks = random_wide_tasks(edit rng)
  slack_table = SlackTable(tasks)
  taps = random_wide_taps(edit rng, tasks, rng.between(1, 6))
  level = rng.below(tasks.size)
  bad = random_job_near(edit rng, tasks, level, taps, back: 50, ahead: 3)
  bad_time = if rng.chance(0.5) { 0 } else { tasks[level].budget + 1 }
  expect_same_outcome_as_replay(slack_table, policy, taps, job => {
    if job == bad { bad_time } else { mixed_job_time(tasks, seed, job) }
  })
}

// Whether a tap waits for a job, or could get another answer if its time were different.
fn matters(
  suspect: Job,
  slack_table: SlackTable,
  policy: Policy,
  taps: [Tap],
  job_time: pure fn(Job) -> Int,
) -> Bool {
  plain = [1, slack_table.tasks[suspect.level].budget].map(time => {
    PlainRun(slack_table, policy, taps, job => if job == suspect { time } else { job_time(job) })
  })

  plain[0].run != plain[1].run or plain.any(good => good.jobs_waited_for.has(suspect))
}

test "a bad job that matters is found wherever the list is cut into parts" {
  slack_table = SlackTable([
    Task { period: 7, budget: 2, deadline: 7 },
    Task { period: 31, budget: 9, deadline: 31 },
  ])
  taps = [30, 31, 90, 150, 210].map(arrival => Tap { arrival, work: 2 })
  bad = Job { level: 0, number: each(0..31) }
  part_size = each(1, 2, 3)
  if Policy.all.any(policy => matters(bad, slack_table, policy, taps, _ => 1)) {
    expect FinishTimes.of(slack_table, Policy.all, taps, job => Int(job != bad), part_size) is none
  }
}

test "with limits, bursts give the same Run as every decision does, and ask nothing stray" (
  seed: u32,
  policy: Policy,
) {
  var rng = random.new(seed)
  tasks = random_wide_tasks(edit rng)
  slack_table = SlackTable(tasks)
  if slack_table.is_full() { return }
  plain_taps = random_wide_taps(edit rng, tasks, rng.between(1, 20))
  taps = with_limits(edit rng, plain_taps)
  played = PlainRun(slack_table, policy, taps, job => mixed_job_time(tasks, seed, job)).run

  // When each tap and all those before it are over.
  var end = 0
  ends = List.filled_by(taps.size, at => {
    end = max(
      end,
      played.admission(at).map(told => played.finish_times[told.number]) else taps[at].arrival,
    )
    end
  })

  expect played == replay(slack_table, policy, taps, job => {
    if not is_in_run(job, slack_table, taps, ends) { panic("a step asked about a stray job") }
    mixed_job_time(tasks, seed, job)
  })

  expect played == play_limited_bursts(slack_table, policy, taps, job => {
    if not is_in_run(job, slack_table, taps, ends) { panic("a Run asked about a stray job") }
    mixed_job_time(tasks, seed, job)
  }, part_size: rng.between(1, 4))
}

fn expect_same_refusals(
  bad: Job,
  slack_table: SlackTable,
  taps: [Tap],
  job_time: pure fn(Job) -> Int,
) {
  var refusals = List<RunError>()
  for policy in Policy.all {
    _ = Run(slack_table, policy, taps, job_time) catch e { refusals.push(e) }
    if not slack_table.is_full() and matters(bad, slack_table, policy, taps, job_time) {
      expect play_limited_bursts(slack_table, policy, taps, job_time, part_size: 1) is none
    }
  }

  _ = Comparison(slack_table, taps, job_time) catch e {
    expect e == refusals.first()
    return
  }

  expect refusals.is_empty()
}

test "with limits, the parts miss no bad job that matters, and a Comparison fails as its Runs do" (
  seed: u32,
) {
  var rng = random.new(seed)
  tasks = random_wide_tasks(edit rng)
  slack_table = SlackTable(tasks)
  plain_taps = random_wide_taps(edit rng, tasks, rng.between(1, 8))
  taps = with_limits(edit rng, plain_taps)
  for level in 0..tasks.size {
    bad = random_job_near(edit rng, tasks, level, taps, back: 8)
    expect_same_refusals(bad, slack_table, taps, job => {
      if job == bad { 0 } else { mixed_job_time(tasks, seed, job) }
    })
  }
}

test "so it refuses one that only runs in the background, because stealing admits a longer tap" {
  tasks = [Task { period: 100, budget: 2, deadline: 100 }]
  taps = [Tap { arrival: 0, work: 50, limit: 50 }, Tap { arrival: 1, work: 2, limit: 2 }]
  expect Run(SlackTable(tasks), :slack_stealing, taps, _ => 0) succeeds
  expect Comparison(SlackTable(tasks), taps, _ => 0) fails :bad_job_time(_)
}

// Whether a job is released within the longest period before a tap arrives, while it waits, or
// within two such periods after it ends. However long the cycle is, the rest is quiet time.
fn is_near_a_tap(job: Job, tasks: [Task], taps: [Tap], run: Run) -> Bool {
  longest = tasks.map(task => task.period).max() else 0
  any at, tap in taps {
    end = run.admission(at).map(told => run.finish_times[told.number]) else tap.arrival
    tap.arrival - longest <= job.number * tasks[job.level].period < end + 2 * longest
  }
}

// Every job that's played or measured is asked about, so this limits a Run's time too.
test "nothing is asked about the quiet time, whether a Run succeeds or fails" (
  seed: u32,
  policy: Policy,
  has_bad_job: Bool,
) {
  var rng = random.new(seed)
  (slack_table, taps) = random_traffic(edit rng)
  tasks = slack_table.tasks
  level = rng.below(tasks.size)
  bad = random_job_near(edit rng, tasks, level, taps, back: 12)
  runs = Policy.all.map(each_policy => {
    PlainRun(slack_table, each_policy, taps, job => mixed_job_time(tasks, seed, job)).run
  })

  expect_good_or_refused(slack_table, policy, taps, job => {
    if not runs.any(run => is_near_a_tap(job, tasks, taps, run)) {
      panic("a Run asked about the quiet time")
    }

    if has_bad_job and job == bad { 0 } else { mixed_job_time(tasks, seed, job) }
  })
}

// Makes a Run in each of the ways that there are.
fn expect_good_or_refused(
  slack_table: SlackTable,
  policy: Policy,
  taps: [Tap],
  job_time: pure fn(Job) -> Int,
) {
  _ = Run(slack_table, policy, taps, job_time) catch e { expect e is :bad_job_time(_) }
  _ = Comparison(slack_table, taps, job_time) catch e { expect e is :bad_job_time(_) }
  _ = replay(slack_table, policy, taps, job_time) catch e { expect e is :bad_job_time(_) }
}

// `plain` has what becomes of the taps for several good times of the bad job.
fn expect_no_answer_from(bad: Job, plain: [PlainRun], play: fn() -> Run fails RunError) {
  run = play() catch e {
    expect e == :bad_job_time(bad) and plain.all(good => good.jobs_run.has(bad))
    return
  }

  for good in plain { expect run == good.run and not good.jobs_waited_for.has(bad) }
}

test "no answer rests on a bad job time, and no tap waits for a job that has one" (seed: u32) {
  var rng = random.new(seed)
  (slack_table, taps) = random_traffic(edit rng)
  level = rng.below(slack_table.tasks.size)
  bad = random_job_near(edit rng, slack_table.tasks, level, taps, back: 12)
  budget = slack_table.tasks[bad.level].budget
  bad_time = if rng.chance(0.5) { 0 } else { budget + 1 }
  for policy in Policy.all {
    plain = [1, budget].map(good_time => PlainRun(slack_table, policy, taps, job => {
      if job == bad { good_time } else { mixed_job_time(slack_table.tasks, seed, job) }
    }))

    expect_each_way(bad, plain, slack_table, policy, taps, job => {
      if job == bad { bad_time } else { mixed_job_time(slack_table.tasks, seed, job) }
    })
  }
}

fn expect_each_way(
  bad: Job,
  plain: [PlainRun],
  slack_table: SlackTable,
  policy: Policy,
  taps: [Tap],
  job_time: pure fn(Job) -> Int,
) {
  expect_no_answer_from(bad, plain, () => Run(slack_table, policy, taps, job_time))
  expect_no_answer_from(bad, plain, () => replay(slack_table, policy, taps, job_time))

  // A Comparison's failure may be the other policy's, but it mustn't miss this one's.
  both = Comparison(slack_table, taps, job_time) catch _ { return }
  expect_no_answer_from(bad, plain, () => {
    if policy is :background { both.background } else { both.slack_stealing }
  })
}
