import ./model { Model }
import ./samples { tasks_with_periods }

const sensor = Task { period: 4, budget: 1, deadline: 4 }

test "a job may finish exactly at its deadline" {
  expect Task { period: 9, budget: 4, deadline: 6 }.fits_below([sensor])
  expect not Task { period: 9, budget: 4, deadline: 5 }.fits_below([sensor])
}

expect not Task { period: 9, budget: 4, deadline: 3 }.fits_below([])

test "a demand that's too much for an Int doesn't fit" {
  slow = Task { period: max_ticks, budget: max_ticks, deadline: max_ticks }
  greedy = Task { period: 1, budget: each(1 << 30, max_ticks), deadline: 1 }
  expect not slow.fits_below([greedy, greedy, greedy])
}

test "a small task fits exactly when none of its jobs is late in a whole cycle" {
  for first in tasks_with_periods([3, 5]) {
    for second in tasks_with_periods([2, 4, 6]) {
      fits = second.fits_below([first])
      expect fits == Model([first, second]).survives(1, 0, 60)
      if not fits { continue }
      for third in tasks_with_periods([4, 10]) {
        expect third.fits_below([first, second]) == Model([first, second, third]).survives(2, 0, 60)
      }
    }
  }
}
