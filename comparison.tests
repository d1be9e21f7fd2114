import ./samples { door }
import ./task { Task }

expect Summary.of([]) is none

expect Summary.of([7])
  == Summary { mean: 7.0, median: 7, percentile_99: 7, worst: 7, undelayed_count: 0 }

expect Summary.of([9, 0, 5, 0])
  == Summary { mean: 3.5, median: 0, percentile_99: 9, worst: 9, undelayed_count: 2 }

expect Summary.of(List.filled_by(200, index => 200 - index))?.percentile_99 == 198

test "a summary's figures are those that counting the delays gives" (small_delays: List<u8>) {
  delays = small_delays.map(delay => Int(delay))
  summary = Summary.of(delays) else {
    expect delays.is_empty()
    return
  }

  for (figure, percent) in [
    (summary.median, 50),
    (summary.percentile_99, 99),
    (summary.worst, 100),
  ] {
    expect delays.count(delay => delay < figure) * 100 < delays.size * percent
    expect delays.count(delay => delay <= figure) * 100 >= delays.size * percent
  }

  expect summary.mean == F64(delays.sum()) / F64(delays.size)
  expect summary.undelayed_count == delays.size - delays.count(delay => delay > 0)
}

test "a comparison that's replayed keeps the policies apart" {
  // The budgets fill the processor. The first job gives back two ticks, which a tap can steal at
  // once.
  full = SlackTable([door, Task { period: 10, budget: 4, deadline: 10 }])
  comparison = Comparison(full, [Tap { arrival: 0, work: 2 }], _ => 4)
  expect comparison.slack_stealing == Run { finish_times: [6], delays: [4] }
  expect comparison.background == Run { finish_times: [10], delays: [8] }
}

test "a comparison shows both policies" {
  taps = [Tap { arrival: 0, work: 3 }, Tap { arrival: 0, work: 2 }, Tap { arrival: 48, work: 1 }]
  expect "{Comparison(SlackTable([door]), taps, _ => 6)}" == """
    Delay in ticks  mean  median  99%  worst  not delayed
    slack stealing   3.0       0    9      9       2 of 3
    background       7.0       6   15     15       1 of 3
    """
}

test "a comparison of no taps says so" {
  expect "{Comparison(SlackTable([door]), [], _ => 6)}".count("no taps") == 2
}

test "with limits, each policy admits for itself, and a last column counts those turned away" {
  slack_table = SlackTable([
    Task { period: 5, budget: 2, deadline: 5 },
    Task { period: 15, budget: 6, deadline: 15 },
  ])
  taps = [Tap { arrival: 1, work: 3, limit: 15 }, Tap { arrival: 16, work: 4, limit: 15 }]
  comparison = Comparison(slack_table, taps, job => [2, 5][job.level])
  Comparison { slack_stealing, background } = comparison
  expect slack_stealing.admission(0)?.promise == 4 and slack_stealing.admission(1)?.promise == 31
  expect slack_stealing.finish_times == [4, 30]
  expect background.admission(0)?.promise == 15 and background.admission(1) is none
  expect background.finish_times == [14]
  expect "{comparison}" == """
    Delay in ticks  mean  median  99%  worst  not delayed  turned away
    slack stealing   5.0       0   10     10       1 of 2       0 of 2
    background      10.0      10   10     10       0 of 1       1 of 2
    """
}

test "a policy that admits no tap has no figures" {
  expect "{Comparison(SlackTable([door]), [Tap { arrival: 0, work: 4, limit: 4 }], _ => 6)}" == """
    Delay in ticks  mean  median  99%  worst  not delayed  turned away
    slack stealing   0.0       0    0      0       1 of 1       0 of 1
    background         -       -    -      -            -       1 of 1
    """
}
