import ./task { Task }

const door = Task { period: 10, budget: 6, deadline: 10 }

expect Summary.of([]) is none

expect Summary.of([7])
  == Summary { mean: 7.0, median: 7, percentile_99: 7, worst: 7, undelayed_count: 0 }

expect Summary.of([9, 0, 5, 0])
  == Summary { mean: 3.5, median: 0, percentile_99: 9, worst: 9, undelayed_count: 2 }

expect Summary.of(List.filled_by(200, index => 200 - index))?.percentile_99 == 198

test "a comparison shows both policies" {
  taps = [Tap { arrival: 0, work: 3 }, Tap { arrival: 0, work: 2 }, Tap { arrival: 48, work: 1 }]
  expect "{Comparison(SlackTable([door]), taps, _ => 6)}" == """
    Delay in ticks  mean  median  99%  worst  not delayed
    slack stealing   3.0       0    9      9       2 of 3
    background       7.0       6   15     15       1 of 3
    """
}

test "a comparison of no taps says so" {
  expect "{Comparison(SlackTable([door]), [], _ => 6)}".count("no taps") == 2
}
