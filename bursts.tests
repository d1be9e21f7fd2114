import random
import ./comparison { Comparison }
import ./limited_bursts { play_limited_bursts }
import ./plain_run { PlainRun }
import ./replay { replay }
import ./samples {
  mixed_job_time, periodic, random_job_near, random_traffic, random_wide_taps, random_wide_tasks,
  tasks_with_periods, with_limits,
}
import ./task { Task }

fn expect_same_as_played(
  tasks: [Task],
  taps: [Tap],
  part_size: Size,
  job_time: pure fn(Job) -> Int,
) {
  slack_table = SlackTable(tasks)
  if slack_table.is_full() { return }

  both = FinishTimes.of(slack_table, Policy.all, taps, job_time, part_size)
  stealing = replay(slack_table, :slack_stealing, taps, job_time).finish_times
  background = replay(slack_table, :background, taps, job_time).finish_times
  expect stealing == PlainRun(slack_table, :slack_stealing, taps, job_time).run.finish_times
  expect background == PlainRun(slack_table, :background, taps, job_time).run.finish_times
  expect every at in 0..taps.size { stealing[at] <= background[at] }
  expect both == FinishTimes { slack_stealing: stealing, background }
  expect FinishTimes.of(slack_table, [:slack_stealing], taps, job_time, part_size)?.slack_stealing
    == stealing
  expect FinishTimes.of(slack_table, [:background], taps, job_time, part_size)?.background
    == background
}

test "bursts end as they do when they're played step by step" (seed: u32) {
  var rng = random.new(seed)
  tasks = random_wide_tasks(edit rng)
  taps = random_wide_taps(edit rng, tasks, rng.below(12))
  expect_same_as_played(tasks, taps, rng.between(1, 12), job => mixed_job_time(tasks, seed, job))
}

test "so do two taps at any ticks of a small set's cycle, and stealing makes neither later" {
  first = each(tasks_with_periods([3, 4]))
  seed = u32(each(0, 2))
  for second in tasks_with_periods([2, 6]) {
    if not second.fits_below([first]) { continue }
    tasks = [first, second]
    for arrival in 0..12 {
      for gap in 0..8 {
        taps = [Tap { arrival, work: 2 }, Tap { arrival: arrival + gap, work: 3 }]
        expect_same_as_played(tasks, taps, 1, job => mixed_job_time(tasks, seed, job))
      }
    }
  }
}

test "so do those at the last tick that a tap can name" {
  tasks = [Task { period: 6, budget: 2, deadline: 6 }, Task { period: 10, budget: 5, deadline: 10 }]
  taps = [Tap { arrival: (1 << 56) - 9, work: 1 }, Tap { arrival: 1 << 56, work: 30 }]
  expect_same_as_played(tasks, taps, each(1, 2), job => tasks[job.level].budget)
}

test "so do those that begin far along a long row" {
  tasks = [
    Task { period: 17, budget: 5, deadline: 17 },
    Task { period: 43, budget: 13, deadline: 40 },
    Task { period: 101, budget: 25, deadline: 101 },
  ]
  taps = List.filled_by(40, index => Tap { arrival: index * 2_003, work: 60 })
  seed = u32(each(0..3))
  expect_same_as_played(tasks, taps, 16, job => mixed_job_time(tasks, seed, job))
}

// Whether a job is released before the last tap finishes, in a cycle that has a tap.
fn is_in_run(job: Job, slack_table: SlackTable, taps: [Tap], ends: [Int]) -> Bool {
  release = job.number * slack_table.tasks[job.level].period
  cycle = slack_table.cycle
  release < ends[ends.size - 1] and any at in 0..taps.size {
    taps[at].arrival / cycle <= release / cycle <= (ends[at] - 1) / cycle
  }
}

// Checks a Run's questions, and those that it would ask with parts of any other size.
fn expect_no_stray_questions(slack_table: SlackTable, policy: Policy, taps: [Tap], seed: u32) {
  tasks = slack_table.tasks
  ends = Run(slack_table, policy, taps, job => mixed_job_time(tasks, seed, job)).finish_times
  again = Run(slack_table, policy, taps, job => {
    if not is_in_run(job, slack_table, taps, ends) { panic("a Run asked about a stray job") }
    mixed_job_time(tasks, seed, job)
  })

  expect again.finish_times == ends
  for part_size in 1..taps.size {
    times = FinishTimes.of(slack_table, [policy], taps, job => {
      if not is_in_run(job, slack_table, taps, ends) { panic("a part asked about a stray job") }
      mixed_job_time(tasks, seed, job)
    }, part_size)

    expect ends == if policy is :background { times?.background } else { times?.slack_stealing }
  }
}

test "nothing is asked about a cycle with no tap, or after the last tap" (
  seed: u32,
  policy: Policy,
) {
  var rng = random.new(seed)
  tasks = random_wide_tasks(edit rng)
  slack_table = SlackTable(tasks)
  if slack_table.is_full() { return }
  taps = random_wide_taps(edit rng, tasks, rng.between(1, 6))
  expect_no_stray_questions(slack_table, policy, taps, seed)
}

// Such sets are too rare to be drawn at random. These periods and budgets came from a search.
test "nor in the sets where a tap can finish sooner because another came first" {
  tasks = each(
    [(8, 1), (12, 4), (9, 1), (12, 1)],
    [(9, 1), (13, 4), (10, 1), (13, 2)],
    [(17, 3), (4, 1), (11, 1), (15, 1)],
    [(7, 2), (14, 5), (12, 1), (16, 1)],
  ).map(((period, budget)) => periodic(period, budget))

  slack_table = SlackTable(tasks)
  policy = each(Policy.all)
  first = Tap { arrival: each(0..8), work: each(1..=3) }
  for arrival in first.arrival..12 {
    for work in 1..=7 {
      expect_no_stray_questions(slack_table, policy, [first, Tap { arrival, work }], 0)
    }
  }
}

test "with limits, bursts give the same Run as every decision does, and ask nothing stray" (
  seed: u32,
  policy: Policy,
) {
  var rng = random.new(seed)
  tasks = random_wide_tasks(edit rng)
  slack_table = SlackTable(tasks)
  if slack_table.is_full() { return }
  plain_taps = random_wide_taps(edit rng, tasks, rng.between(1, 20))
  taps = with_limits(edit rng, plain_taps)
  played = PlainRun(slack_table, policy, taps, job => mixed_job_time(tasks, seed, job)).run

  // When each tap and all those before it are over.
  var end = 0
  ends = List.filled_by(taps.size, at => {
    end = max(
      end,
      played.admission(at).map(told => played.finish_times[told.number]) else taps[at].arrival,
    )
    end
  })

  expect played == replay(slack_table, policy, taps, job => {
    if not is_in_run(job, slack_table, taps, ends) { panic("a step asked about a stray job") }
    mixed_job_time(tasks, seed, job)
  })

  expect played == play_limited_bursts(slack_table, policy, taps, job => {
    if not is_in_run(job, slack_table, taps, ends) { panic("a Run asked about a stray job") }
    mixed_job_time(tasks, seed, job)
  }, part_size: rng.between(1, 4))
}

// Whether a job is released within the longest period before a tap arrives, while it waits, or
// within two such periods after it ends. However long the cycle is, the rest is quiet time.
fn is_near_a_tap(job: Job, tasks: [Task], taps: [Tap], run: Run) -> Bool {
  longest = tasks.map(task => task.period).max() else 0
  any at, tap in taps {
    end = run.admission(at).map(told => run.finish_times[told.number]) else tap.arrival
    tap.arrival - longest <= job.number * tasks[job.level].period < end + 2 * longest
  }
}

// Every job that's played or measured is asked about, so this limits a Run's time too.
test "nothing is asked about the quiet time, whether a Run succeeds or fails" (
  seed: u32,
  policy: Policy,
  has_bad_job: Bool,
) {
  var rng = random.new(seed)
  (slack_table, taps) = random_traffic(edit rng)
  tasks = slack_table.tasks
  level = rng.below(tasks.size)
  bad = random_job_near(edit rng, tasks, level, taps, back: 12)
  runs = Policy.all.map(each_policy => {
    PlainRun(slack_table, each_policy, taps, job => mixed_job_time(tasks, seed, job)).run
  })

  expect_good_or_refused(slack_table, policy, taps, job => {
    if not runs.any(run => is_near_a_tap(job, tasks, taps, run)) {
      panic("a Run asked about the quiet time")
    }

    if has_bad_job and job == bad { 0 } else { mixed_job_time(tasks, seed, job) }
  })
}

// Makes a Run in each of the ways that there are.
fn expect_good_or_refused(
  slack_table: SlackTable,
  policy: Policy,
  taps: [Tap],
  job_time: pure fn(Job) -> Int,
) {
  _ = Run(slack_table, policy, taps, job_time) catch e { expect e is :bad_job_time(_) }
  _ = Comparison(slack_table, taps, job_time) catch e { expect e is :bad_job_time(_) }
  _ = replay(slack_table, policy, taps, job_time) catch e { expect e is :bad_job_time(_) }
}
