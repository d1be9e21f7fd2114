// Which way a Run is made.
import random
import ./samples { random_wide_tasks, tasks_with_periods }
import ./task { Task }

fn expect_replay_only_if_full(tasks: [Task]) {
  slack_table = SlackTable(tasks)
  tap = Tap { arrival: 0, work: 1 }
  ways = (Way.choose(slack_table, [tap]), Way.choose(slack_table, [tap, Tap { ..tap, limit: 9 }]))
  if slack_table.is_full() {
    expect ways == (:replay, :replay)
  } else {
    expect ways == (:bursts, :limited_bursts)
  }
}

test "a random set is replayed only if it fills the processor" (seed: u32) {
  var rng = random.new(seed)
  expect_replay_only_if_full(random_wide_tasks(edit rng))
}

test "a small set is replayed only if it fills the processor" {
  first = each(tasks_with_periods([3, 4]))
  for second in tasks_with_periods([2, 6]) {
    if second.fits_below([first]) { expect_replay_only_if_full([first, second]) }
  }
}

test "a busy spell of a billion jobs is replayed" {
  slack_table = SlackTable([
    Task { period: 2, budget: 1, deadline: 2 },
    Task { period: 1 << 31, budget: 1 << 29, deadline: 1 << 31 },
  ])
  expect Way.choose(slack_table, []) is :replay
  taps = [Tap { arrival: 0, work: 1 }]
  expect Run(slack_table, :slack_stealing, taps, job => [1, 1 << 29][job.level]).delays == [0]
  expect Run(slack_table, :background, taps, _ => 1).delays == [3]
}

test "a set is replayed if several levels have too many jobs in a busy spell between them" {
  fast = Task { period: 4, budget: 1, deadline: 4 }
  slow = Task { period: 1 << 20, budget: 100_000, deadline: 1 << 20 }
  expect Way.choose(SlackTable([fast, slow]), []) is :bursts
  expect Way.choose(SlackTable([fast, fast, slow]), []) is :replay
}
