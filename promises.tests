import random
import ./decisions { Decision, Policy }
import ./kernel { Admission, Kernel }
import ./model { Model }
import ./pair { Pair, promise_for, random_state }
import ./samples { is_harmonic, periodic, random_harmonic_tasks, random_tasks, random_wide_tasks }

test "a tap that's turned away takes no number, and one that's admitted gets just its work" {
  var kernel = Kernel(SlackTable([periodic(10, 6)]))
  kernel.add_tap()
  expect kernel.offer_tap(1, limit: 100) is none
  kernel.advance(1, is_finished: true)
  expect kernel.offer_tap(2, limit: 2) == Admission { number: 1, promise: 3 }
  expect kernel.decide() == Decision { work: :tap(1), ticks: 2 } and kernel.slack(0) == 3
  kernel.advance(2)
  expect not kernel.has_waiting_tap() and kernel.slack(0) == 1
}

test "no promise is made behind a tap of unstated work" {
  var kernel = Kernel(SlackTable([periodic(10, 6)]), :background)
  kernel.add_tap()
  expect kernel.offer_tap(1) == Admission { number: 1 }
  expect kernel.offer_tap(1, limit: 100) is none
  kernel.advance(6)
  kernel.advance(1, is_finished: true)
  expect kernel.offer_tap(1, limit: 100) == Admission { number: 2, promise: 9 }

  // That holds wherever it is in the queue.
  kernel.add_tap()
  expect kernel.offer_tap(1, limit: 100) is none
}

test "the longest limit is decided promptly, though it spans billions of jobs" {
  policy = each(Policy.all)
  var half = Kernel(SlackTable([periodic(2, 1)]), policy)
  expect half.offer_tap(max_ticks, limit: max_ticks) is none
  expect half.offer_tap(max_ticks / 2, limit: max_ticks) is not none

  var full = Kernel(SlackTable([periodic(2, 1), periodic(2, 1)]), policy)
  expect full.offer_tap(1, limit: max_ticks) is none
}

test "with no tasks, the longest tap meets the longest limit" {
  var kernel = Kernel(SlackTable([]), each(Policy.all))
  expect kernel.offer_tap(max_ticks, limit: max_ticks)?.promise == max_ticks
  expect kernel.offer_tap(1, limit: max_ticks) is none
}

const most_work = 20

test "background service promises the whole-budget time" (seed: u32) {
  var rng = random.new(seed)
  tasks = random_tasks(edit rng)
  pair = random_state(edit rng, tasks, :background)
  times = pair.plain.whole_budget_times(:background, most_work)
  for work in 1..=most_work { expect promise_for(pair.kernel, work) == times.get(work - 1) }
}

// The latest that each tick of a tap's work can end, whenever each job finishes. The kernel has to
// be able to promise that much.
fn worst_times(take pair: Pair, work: Ticks) -> List<Int> {
  _ = pair.kernel.offer_tap(work)
  var worst = List.filled(work, 0), pending: List<(Pair, Int)> = [(pair, 0)]
  var seen = Set<(Int, Int, List<Int>, List<Int>)>()
  while pending.pop() is some((state, done)) {
    plain = state.plain
    if done == work or not seen.add((plain.now, done, plain.ended, plain.used)) { continue }
    is_tap = state.kernel.decide().work is :tap(_)
    if is_tap { worst[done] = max(worst[done], plain.now + 1) }
    for is_finished in [false, true] {
      var next = copy state
      next.tick(is_finished and not is_tap)
      pending.push((next, done + Int(is_tap)))
    }
  }

  worst
}

// Tries taps of every length against all that's asked of slack stealing's promise.
fn check_promises(pair: Pair) {
  Pair { kernel, plain } = pair
  whole = plain.whole_budget_times(:slack_stealing, most_work)
  background = plain.whole_budget_times(:background, most_work)
  worst = if background.is_empty() { List<Int>() } else { worst_times(pair, background.size) }
  for work in 1..=most_work {
    promise = promise_for(kernel, work) else {
      expect work > whole.size and work > background.size
      continue
    }

    expect whole[work - 1] <= worst[work - 1] <= promise <= background[work - 1]
    is_covered = every level in 0..plain.tasks.size { kernel.slack(level) >= work }
    if is_covered or is_harmonic(plain.tasks) { expect promise == whole[work - 1] }
  }
}

test "a promise allows for a job that delays a tap by finishing early" {
  tasks = [periodic(20, 5), periodic(15, 3), periodic(20, 3)]
  pair = Pair { kernel: Kernel(SlackTable(tasks)), plain: Model(tasks) }
  expect pair.plain.whole_budget_times(:slack_stealing, 14).last() == 28
  expect worst_times(pair, 14).last() == 31
  expect promise_for(pair.kernel, 14) is some(31..=39)
  expect promise_for(Kernel(SlackTable(tasks), :background), 14) == 39
}

test "no early finish breaks a promise, and none is later than background service's" (seed: u32) {
  var rng = random.new(seed)
  tasks = random_tasks(edit rng)
  check_promises(random_state(edit rng, tasks, :slack_stealing))
}

// Such sets are too rare to be drawn at random.
test "promises hold in the sets where stealing sooner can finish a tap later" {
  tasks = each<List<Task>>(
    [periodic(20, 5), periodic(15, 3), periodic(20, 3)],
    [periodic(8, 1), periodic(12, 4), periodic(9, 1), periodic(12, 1)],
    [periodic(9, 1), periodic(13, 4), periodic(10, 1), periodic(13, 2)],
    [periodic(7, 2), periodic(14, 5), periodic(12, 1), periodic(16, 1)],
  )

  var rng = random.new(each(0..25))
  check_promises(random_state(edit rng, tasks, :slack_stealing))
}

test "with periods that divide each other, the promise is the whole-budget time" (seed: u32) {
  var rng = random.new(seed)
  tasks = random_harmonic_tasks(edit rng)
  expect is_harmonic(tasks)
  check_promises(random_state(edit rng, tasks, :slack_stealing))
}

test "a tap is promised what it would be if the work that's left ahead of it were its own" (
  seed: u32,
  policy: Policy,
) {
  var rng = random.new(seed)
  tasks = random_tasks(edit rng)
  var queued = random_state(edit rng, tasks, policy).kernel, alone = copy queued

  // The first tap finishes early, and the second has 3 ticks left.
  for work in [9, 4, 2] { _ = queued.offer_tap(work) }

  for is_first in [true, false] {
    _ = alone.offer_tap(1)
    while alone.has_waiting_tap() {
      alone.advance(1)
      queued.advance(1, is_finished: is_first and not alone.has_waiting_tap())
      if alone.now > 1_000 { return }  // The budgets fill the processor.
    }
  }

  for work in 1..=most_work {
    expect promise_for(queued, work) == promise_for(alone, 5 + work)
  }
}

test "promises are kept in a random run, with taps of every kind" (seed: u32, policy: Policy) {
  var rng = random.new(seed)
  tasks = if rng.chance(0.5) { random_tasks(edit rng) } else { random_wide_tasks(edit rng) }
  (tap_chance, finish_chance) = (rng.float() / 5.0, rng.float() / 2.0)
  var kernel = Kernel(SlackTable(tasks), policy), promises = List<Int?>()
  for _ in 0..500 {
    while rng.chance(tap_chance) {
      work = rng.between(1, tasks[rng.below(tasks.size)].period)
      limit: Ticks? = if rng.chance(0.8) { min(rng.between(1, 9 * work), max_ticks) } else { none }
      if rng.chance(0.05) {
        kernel.add_tap()
        promises.push(none)
      } else if kernel.offer_tap(work, limit) is some(admission) {
        expect admission.number == promises.size and (admission.promise is none) == (limit is none)
        promises.push(admission.promise)
      } else {
        expect limit is not none
      }
    }

    oldest = kernel.taps_finished
    most = kernel.decide().ticks
    kernel.advance(
      if rng.chance(0.7) { most } else { rng.between(1, most) },
      rng.chance(finish_chance),
    )
    for promise in promises[oldest..] { expect kernel.now <= (promise else kernel.now) }
  }
}
