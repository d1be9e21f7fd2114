import random
import ./decisions { Work }
import ./model { Model }
import ./plain_kernel { PlainKernel }
import ./samples { random_tasks, random_wide_tasks, tasks_with_periods }
import ./task { Task }

const sensor = Task { period: 4, budget: 1, deadline: 4 }
const motor = Task { period: 6, budget: 3, deadline: 6 }

fn job(level: Size, number: Size) -> Work { :job(Job { level, number }) }

test "a tap runs ahead of the jobs until a level has no slack left" {
  var kernel = Kernel(SlackTable([sensor, motor]))
  expect kernel.decide() == Decision { work: job(0, 0), ticks: 1 }
  expect kernel.add_tap() == 0
  expect kernel.decide() == Decision { work: :tap(0), ticks: 1 }
  kernel.advance(1)
  expect kernel.slack(0) == 2 and kernel.slack(1) == 0
  expect kernel.decide().work == job(0, 0)
}

test "in the background, a tap waits until no job is ready" {
  var kernel = Kernel(SlackTable([motor]), :background)
  kernel.add_tap()
  expect kernel.decide() == Decision { work: job(0, 0), ticks: 3 }
  kernel.advance(3)
  expect kernel.decide() == Decision { work: :tap(0), ticks: 3 }
}

test "a job that finishes early gives its time to its own level and those below" {
  var kernel = Kernel(SlackTable([sensor, motor, Task { period: 12, budget: 2, deadline: 12 }]))
  kernel.advance(1)
  expect (kernel.slack(0), kernel.slack(1), kernel.slack(2)) == (6, 1, 1)

  // The motor gives back two ticks, and its next deadline brings it two more.
  kernel.advance(1, is_finished: true)
  expect (kernel.slack(0), kernel.slack(1), kernel.slack(2)) == (5, 5, 3)
}

test "with no tasks, taps have the whole processor, one at a time" {
  var kernel = Kernel(SlackTable([]), each(Policy.all))
  expect kernel.decide() == Decision { work: :idle, ticks: max_ticks }
  kernel.add_tap()
  kernel.add_tap()
  kernel.advance(max_ticks)
  expect kernel.decide().work == :tap(0)
  kernel.advance(1, is_finished: true)
  expect kernel.decide().work == :tap(1)
}

test "a level may have more slack than one decision can spend" {
  var kernel = Kernel(SlackTable([Task { period: max_ticks, budget: 1, deadline: max_ticks }]))
  kernel.advance(1)
  expect kernel.slack(0) == 2 * max_ticks - 2
  kernel.add_tap()
  kernel.advance(max_ticks)
  expect kernel.decide() == Decision { work: :tap(0), ticks: max_ticks - 2 }
}

test "an offered tap ends when it has had its work, or sooner if it finishes" {
  var kernel = Kernel(SlackTable([]), each(Policy.all))
  expect kernel.offer_tap(5) == Admission { number: 0 }
  expect kernel.add_tap() == 1
  expect kernel.offer_tap(7) == Admission { number: 2 }
  kernel.advance(2)
  expect kernel.decide() == Decision { work: :tap(0), ticks: 3 }
  kernel.advance(3)

  // The tap between them never said how much it needs.
  kernel.advance(7)
  expect kernel.decide() == Decision { work: :tap(1), ticks: max_ticks }
  kernel.advance(1, is_finished: true)
  expect kernel.decide() == Decision { work: :tap(2), ticks: 7 }
  kernel.advance(1, is_finished: true)
  expect not kernel.has_waiting_tap()
}

// What the spec says should run, given the number of the oldest tap that's waiting.
fn expected_work(plain: Model, policy: Policy, oldest_tap: Size?) -> Work {
  if oldest_tap is some(number) and plain.lets_tap_run(policy) { return :tap(number) }
  level = plain.ready_level() else return :idle
  job(level, plain.ended[level])
}

fn expect_exact_slack(kernel: Kernel, plain: Model) {
  expect kernel.now == plain.now
  for level in 0..plain.tasks.size {
    expect not plain.is_late(level)
    expect kernel.slack(level) == plain.slack(level)
  }
}

test "the kernel agrees with the model in every tick of a random run" (seed: u32, policy: Policy) {
  var rng = random.new(seed)
  tasks = random_tasks(edit rng)
  tap_chance = rng.float() / 2.0
  var kernel = Kernel(SlackTable(tasks), policy), plain = Model(tasks), queue = Deque<Size>()
  while plain.now < 300 {
    while rng.chance(tap_chance) { queue.push_back(kernel.add_tap()) }
    decision = kernel.decide()
    ticks = if rng.chance(0.7) { decision.ticks } else { rng.between(1, decision.ticks) }
    is_finished = rng.chance(0.5)
    for tick in 1..=ticks {
      expect decision.work == expected_work(plain, policy, queue.first())
      plain.follow(decision.work, is_finished and tick == ticks)
    }

    kernel.advance(ticks, is_finished)
    if is_finished and decision.work is :tap(_) { queue.pop_front() }
    expect_exact_slack(kernel, plain)
  }
}

test "the kernel makes the plain kernel's decisions, with many levels and long periods" (
  seed: u32,
  policy: Policy,
  has_offers: Bool,
  has_requests: Bool,
) {
  var rng = random.new(seed)
  slack_table = SlackTable(random_wide_tasks(edit rng))
  tap_chance = rng.float() / 10.0
  var kernel = Kernel(slack_table, policy), plain = PlainKernel(slack_table, policy)
  for _ in 0..500 {
    while rng.chance(tap_chance) {
      if has_offers and rng.chance(0.7) {
        work = rng.between(1, slack_table.tasks[0].period)
        expect kernel.offer_tap(work) == Admission { number: plain.taps_arrived }
        plain.work_left[plain.taps_arrived] = work
      } else {
        expect kernel.add_tap() == plain.taps_arrived
      }

      plain.taps_arrived += 1
    }

    while has_requests and rng.chance(0.2) {
      number = max(plain.taps_finished + rng.between(-1, 1), 0)
      work = rng.between(1, if rng.chance(0.9) { slack_table.tasks[0].period } else { max_ticks })
      expect (kernel.extend_tap(number, work) is not none) == plain.extend_tap(number, work)
    }

    decision = kernel.decide()
    expect decision == plain.decide()
    ticks = if rng.chance(0.7) { decision.ticks } else { rng.between(1, decision.ticks) }
    is_finished = rng.chance(0.5)
    kernel.advance(ticks, is_finished)
    plain.advance(ticks, is_finished)
    for index, level in plain.levels { expect kernel.slack(index) == level.slack }
  }
}

// Visits every state that the levels can reach in a cycle, whichever ticks a tap asks for and
// whenever each job finishes. Each cycle ends as the first began, so that covers the later ones.
fn check_every_run(slack_table: SlackTable, policy: Policy) {
  start = Kernel(slack_table, policy)
  var pending: List<(Kernel, Model)> = [(start, Model(slack_table.tasks))]
  var seen = Set<(Int, Bool, List<Int>, List<Int>)>()
  while pending.pop() is some((kernel, plain)) {
    expect_exact_slack(kernel, plain)
    if not seen.add((plain.now, kernel.has_waiting_tap(), plain.ended, plain.used)) { continue }
    if plain.now == slack_table.cycle {
      for index, level in kernel.levels {
        expect level == Level(slack_table, index, plain.now)
        expect level.job == plain.ended[index] and level.release == plain.now
        expect kernel.slack(index) == start.slack(index)
      }

      continue
    }

    if not kernel.has_waiting_tap() {
      var tapped = copy kernel
      tapped.add_tap()
      pending.push((tapped, plain))
    }

    work = kernel.decide().work
    oldest_tap: Size? = if kernel.has_waiting_tap() { kernel.taps_finished } else { none }
    expect work == expected_work(plain, policy, oldest_tap)
    for is_finished in [false, true] {
      var next_kernel = copy kernel, next_plain = copy plain
      next_kernel.advance(1, is_finished)
      next_plain.follow(work, is_finished)
      pending.push((next_kernel, next_plain))
    }
  }
}

test "no pattern of taps and early finishes makes a small set miss a deadline" {
  policy = each(Policy.all)
  small_tasks = tasks_with_periods([1, 2, 3, 4, 5, 6])
  first = each(small_tasks)
  for second in small_tasks {
    if not second.fits_below([first]) { continue }
    check_every_run(SlackTable([first, second]), policy)
    for third in small_tasks {
      if not third.fits_below([first, second]) { continue }
      check_every_run(SlackTable([first, second, third]), policy)
    }
  }

  check_every_run(SlackTable([first]), policy)
}

test "no pattern makes a random set of up to five tasks miss a deadline" (
  seed: u32,
  policy: Policy,
) {
  var rng = random.new(seed)
  check_every_run(SlackTable(random_tasks(edit rng)), policy)
}
