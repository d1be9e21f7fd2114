import random
import ./kernel { Admission, Decision, Kernel, Policy }
import ./model { Model, random_tasks, random_wide_tasks }
import ./task { Task, max_ticks }

fn periodic(period: Ticks, budget: Ticks) -> Task { Task { period, budget, deadline: period } }

test "no promise is made behind a tap of unstated work" {
  var kernel = Kernel(SlackTable([periodic(10, 6)]), :background)
  kernel.add_tap()
  expect kernel.offer_tap(1) == Admission { number: 1 }
  expect kernel.offer_tap(1, limit: 100) is none
  kernel.advance(6)
  kernel.advance(1, is_finished: true)
  expect kernel.offer_tap(1, limit: 100) == Admission { number: 2, promise: 9 }

  // That holds wherever it is in the queue.
  kernel.add_tap()
  expect kernel.offer_tap(1, limit: 100) is none
}

test "the longest limit is decided promptly, though it spans billions of jobs" {
  policy = each(Policy.all)
  var half = Kernel(SlackTable([periodic(2, 1)]), policy)
  expect half.offer_tap(max_ticks, limit: max_ticks) is none
  expect half.offer_tap(max_ticks / 2, limit: max_ticks) is not none

  var full = Kernel(SlackTable([periodic(2, 1), periodic(2, 1)]), policy)
  expect full.offer_tap(1, limit: max_ticks) is none
}

test "with no tasks, the longest tap meets the longest limit" {
  var kernel = Kernel(SlackTable([]), each(Policy.all))
  expect kernel.offer_tap(max_ticks, limit: max_ticks)?.promise == max_ticks
  expect kernel.offer_tap(1, limit: max_ticks) is none
}

// A kernel and the model, in the same state.
type Pair { kernel: Kernel, plain: Model }

fn Pair.tick(edit self, is_finished: Bool) {
  if @kernel.decide().work is :job(job) {
    level = job.level
    @plain.run_job(
      level,
      if is_finished { @plain.used[level] + 1 } else { @plain.tasks[level].budget },
    )
  } else {
    @plain.now += 1
  }

  @kernel.advance(1, is_finished)
}

// Some state with no tap waiting, after taps have held up the jobs, and jobs have finished early.
fn random_state(edit rng: random.Rng, tasks: [Task], policy: Policy) -> Pair {
  var pair = Pair { kernel: Kernel(SlackTable(tasks), policy), plain: Model(tasks) }
  var chosen = copy pair
  (tap_chance, finish_chance) = (rng.float(), rng.float() / 2.0)
  for _ in 0..rng.below(150) {
    if not pair.kernel.has_waiting_tap() and rng.chance(tap_chance) { _ = pair.kernel.offer_tap(1) }
    pair.tick(rng.chance(finish_chance))
    if not pair.kernel.has_waiting_tap() { chosen = pair }
  }

  chosen
}

// What a tap would be promised with the longest limit. The tightest one has to give the same.
fn promise_for(kernel: Kernel, work: Ticks) -> Int? {
  var patient = copy kernel, hurried = copy kernel
  promise = try patient.offer_tap(work, limit: max_ticks)?.promise
  limit = promise - kernel.now
  if limit > 1 { expect hurried.offer_tap(work, limit: limit - 1) is none }
  expect hurried == kernel
  expect hurried.offer_tap(work, limit)?.promise == promise
  promise
}

const most_work = 20

test "background service promises the whole-budget time" (seed: u32) {
  var rng = random.new(seed)
  tasks = random_tasks(edit rng)
  pair = random_state(edit rng, tasks, :background)
  times = pair.plain.whole_budget_times(:background, most_work)
  for work in 1..=most_work { expect promise_for(pair.kernel, work) == times.get(work - 1) }
}

test "promises are kept in a random run, with taps of every kind" (seed: u32, policy: Policy) {
  var rng = random.new(seed)
  tasks = if rng.chance(0.5) { random_tasks(edit rng) } else { random_wide_tasks(edit rng) }
  (tap_chance, finish_chance) = (rng.float() / 5.0, rng.float() / 2.0)
  var kernel = Kernel(SlackTable(tasks), policy), promises = List<Int?>()
  for _ in 0..500 {
    while rng.chance(tap_chance) {
      work = rng.between(1, tasks[rng.below(tasks.size)].period)
      limit: Ticks? = if rng.chance(0.8) { min(rng.between(1, 9 * work), max_ticks) } else { none }
      if rng.chance(0.05) {
        kernel.add_tap()
        promises.push(none)
      } else if kernel.offer_tap(work, limit) is some(admission) {
        expect admission.number == promises.size and (admission.promise is none) == (limit is none)
        promises.push(admission.promise)
      } else {
        expect limit is not none
      }
    }

    oldest = kernel.taps_finished
    most = kernel.decide().ticks
    kernel.advance(
      if rng.chance(0.7) { most } else { rng.between(1, most) },
      rng.chance(finish_chance),
    )
    for promise in promises[oldest..] { expect kernel.now <= (promise else kernel.now) }
  }
}
