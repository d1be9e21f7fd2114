import ./task { Task }

const sensor = Task { period: 4, budget: 1, deadline: 4 }
const door = Task { period: 6, budget: 3, deadline: 6 }

fn job(level: Size, number: Size) -> Work { :job(Job { level, number }) }

test "a tap runs ahead of the jobs until a level has no slack left" {
  var kernel = Kernel(SlackTable([sensor, door]))
  expect kernel.decide() == Decision { work: job(0, 0), ticks: 1 }
  expect kernel.add_tap() == 0
  expect kernel.decide() == Decision { work: :tap(0), ticks: 1 }
  kernel.advance(1)
  expect kernel.slack(0) == 2 and kernel.slack(1) == 0
  expect kernel.decide().work == job(0, 0)
}

test "in the background, a tap waits until no job is ready" {
  var kernel = Kernel(SlackTable([door]), :background)
  kernel.add_tap()
  expect kernel.decide() == Decision { work: job(0, 0), ticks: 3 }
  kernel.advance(3)
  expect kernel.decide() == Decision { work: :tap(0), ticks: 3 }
}

test "a job that finishes early gives its time to its own level and those below" {
  var kernel = Kernel(SlackTable([sensor, door, Task { period: 12, budget: 2, deadline: 12 }]))
  kernel.advance(1)
  expect (kernel.slack(0), kernel.slack(1), kernel.slack(2)) == (6, 1, 1)

  // The door gives back two ticks, and its next deadline brings it two more.
  kernel.advance(1, is_finished: true)
  expect (kernel.slack(0), kernel.slack(1), kernel.slack(2)) == (5, 5, 3)
}

test "with no tasks, taps have the whole processor, one at a time" {
  var kernel = Kernel(SlackTable([]), each(Policy.all))
  expect kernel.decide() == Decision { work: :idle, ticks: max_ticks }
  kernel.add_tap()
  kernel.add_tap()
  kernel.advance(max_ticks)
  expect kernel.decide().work == :tap(0)
  kernel.advance(1, is_finished: true)
  expect kernel.decide().work == :tap(1)
}

test "a level may have more slack than one decision can spend" {
  var kernel = Kernel(SlackTable([Task { period: max_ticks, budget: 1, deadline: max_ticks }]))
  kernel.advance(1)
  expect kernel.slack(0) == 2 * max_ticks - 2
  kernel.add_tap()
  kernel.advance(max_ticks)
  expect kernel.decide() == Decision { work: :tap(0), ticks: max_ticks - 2 }
}
