import random
import ./plain_run { PlainRun }
import ./replay { replay }
import ./samples { mixed_job_time, random_wide_taps, random_wide_tasks, tasks_with_periods }
import ./task { Task }

fn expect_same_as_played(
  tasks: [Task],
  taps: [Tap],
  part_size: Size,
  job_time: pure fn(Job) -> Int,
) {
  slack_table = SlackTable(tasks)
  if slack_table.is_full() { return }

  both = FinishTimes.of(slack_table, Policy.all, taps, job_time, part_size)
  stealing = replay(slack_table, :slack_stealing, taps, job_time).finish_times
  background = replay(slack_table, :background, taps, job_time).finish_times
  expect stealing == PlainRun(slack_table, :slack_stealing, taps, job_time).run.finish_times
  expect background == PlainRun(slack_table, :background, taps, job_time).run.finish_times
  expect every at in 0..taps.size { stealing[at] <= background[at] }
  expect both == FinishTimes { slack_stealing: stealing, background }
  expect FinishTimes.of(slack_table, [:slack_stealing], taps, job_time, part_size)?.slack_stealing
    == stealing
  expect FinishTimes.of(slack_table, [:background], taps, job_time, part_size)?.background
    == background
}

test "bursts end as they do when every decision is played" (seed: u32) {
  var rng = random.new(seed)
  tasks = random_wide_tasks(edit rng)
  taps = random_wide_taps(edit rng, tasks, rng.below(12))
  expect_same_as_played(tasks, taps, rng.between(1, 12), job => mixed_job_time(tasks, seed, job))
}

test "two taps at any ticks of a small set's cycle end as played, and stealing makes neither later" {
  first = each(tasks_with_periods([3, 4]))
  seed = u32(each(0, 2))
  for second in tasks_with_periods([2, 6]) {
    if not second.fits_below([first]) { continue }
    tasks = [first, second]
    for arrival in 0..12 {
      for gap in 0..8 {
        taps = [Tap { arrival, work: 2 }, Tap { arrival: arrival + gap, work: 3 }]
        expect_same_as_played(tasks, taps, 1, job => mixed_job_time(tasks, seed, job))
      }
    }
  }
}

test "bursts end as played at the last tick that a tap can name" {
  tasks = [Task { period: 6, budget: 2, deadline: 6 }, Task { period: 10, budget: 5, deadline: 10 }]
  taps = [Tap { arrival: (1 << 56) - 9, work: 1 }, Tap { arrival: 1 << 56, work: 30 }]
  expect_same_as_played(tasks, taps, each(1, 2), job => tasks[job.level].budget)
}

test "bursts end as played when they begin far along a long row" {
  tasks = [
    Task { period: 17, budget: 5, deadline: 17 },
    Task { period: 43, budget: 13, deadline: 40 },
    Task { period: 101, budget: 25, deadline: 101 },
  ]
  taps = List.filled_by(40, index => Tap { arrival: index * 2_003, work: 60 })
  seed = u32(each(0..3))
  expect_same_as_played(tasks, taps, 16, job => mixed_job_time(tasks, seed, job))
}
