// Requests for more work. Most use one task, whose jobs leave 4 ticks free in every 10.
import random
import ./decisions { Decision, Policy }
import ./kernel { Admission, Kernel }
import ./pair { Pair, promise_for, random_state }
import ./samples { door, is_harmonic, random_harmonic_tasks, random_tasks }
import ./slack_table { SlackTable }
import ./task { Ticks }

fn gate(policy: Policy = :slack_stealing) -> Kernel { Kernel(SlackTable([door]), policy) }

fn expect_refusal(edit kernel: Kernel, number: Int, work: Ticks) {
  before = copy kernel
  expect kernel.extend_tap(number, work) is none
  expect kernel == before
}

// When the waiting taps finish, if jobs take their whole budgets and taps all their work.
fn finish_times(take kernel: Kernel) -> List<Int> {
  var times = List<Int>()
  while kernel.has_waiting_tap() {
    oldest = kernel.taps_finished
    kernel.advance(kernel.decide().ticks)
    if kernel.taps_finished > oldest { times.push(kernel.now) }
  }

  times
}

test "a tap can ask again and again, until its limit" {
  var kernel = gate()
  expect kernel.offer_tap(2, limit: 4) == Admission { number: 0, promise: 2 }
  kernel.advance(1)
  expect kernel.extend_tap(0, 1) == Admission { number: 0, promise: 3 }
  expect kernel.extend_tap(0, 1) == Admission { number: 0, promise: 4 }
  expect_refusal(edit kernel, 0, 1)
  expect kernel.decide() == Decision { work: :tap(0), ticks: 3 }
  expect finish_times(kernel) == [4]
}

test "a new promise allows for a job that the added work has to wait for" {
  var patient = gate(), hurried = gate()
  _ = patient.offer_tap(2, limit: 11)
  patient.advance(1)
  expect patient.extend_tap(0, 3) == Admission { number: 0, promise: 11 }
  expect finish_times(patient) == [11]

  _ = hurried.offer_tap(2, limit: 10)
  hurried.advance(1)
  expect_refusal(edit hurried, 0, 3)
  expect hurried.decide() == Decision { work: :tap(0), ticks: 1 }
  expect finish_times(hurried) == [2]
}

test "only the oldest tap gets more, and later offers allow for it" {
  var kernel = gate()
  for work in [2, 1] { _ = kernel.offer_tap(work) }

  expect_refusal(edit kernel, 1, 3)
  expect kernel.extend_tap(0, 3) == Admission { number: 0 }
  expect kernel.offer_tap(1, limit: 12) is none
  expect kernel.offer_tap(1, limit: 13) == Admission { number: 2, promise: 13 }
  expect finish_times(kernel) == [11, 12, 13]
}

test "in the background, a job that finishes early makes room for a request" {
  var kernel = gate(:background)
  expect kernel.offer_tap(2, limit: 9)?.promise == 8
  expect_refusal(edit kernel, 0, 2)
  kernel.advance(3, is_finished: true)
  expect kernel.extend_tap(0, 2) == Admission { number: 0, promise: 7 }
  expect finish_times(kernel) == [7]
}

test "a tap gets no more before it arrives, after it ends, or if its work is unstated" {
  var kernel = gate()
  expect_refusal(edit kernel, 0, 1)
  _ = kernel.offer_tap(2, limit: 4)
  kernel.add_tap()
  expect kernel.extend_tap(0, 1) == Admission { number: 0, promise: 3 }
  kernel.advance(3)
  expect kernel.taps_finished == 1
  expect_refusal(edit kernel, 0, 1)
  expect_refusal(edit kernel, 1, 1)

  // Nor does the oldest offered tap, while that one is ahead of it.
  _ = kernel.offer_tap(1)
  expect_refusal(edit kernel, each(1, 2, -1, Int.min_value(), Int.max_value()), 1)
}

test "a tap of unstated work stops later promises, but not a request from the tap ahead of it" {
  var kernel = gate()
  expect kernel.offer_tap(2, limit: 11) is not none
  kernel.add_tap()
  expect kernel.offer_tap(1, limit: 100) is none
  expect kernel.extend_tap(0, 3) == Admission { number: 0, promise: 11 }
  expect kernel.decide() == Decision { work: :tap(0), ticks: 4 }
}

test "a tap never has more than 2^32 - 1 ticks to go" {
  var kernel = gate()
  _ = kernel.offer_tap(4_294_967_294)
  expect_refusal(edit kernel, 0, 2)
  expect kernel.extend_tap(0, 1) == Admission { number: 0 }

  // The work that it has had doesn't count.
  kernel.advance(2)
  expect_refusal(edit kernel, 0, 3)
  expect kernel.extend_tap(0, 2) == Admission { number: 0 }
}

test "a paused tap can get more, and then finish early" {
  var kernel = gate()
  _ = kernel.offer_tap(5, limit: 20)
  kernel.advance(4)
  paused = kernel.decide()
  expect paused.work is :job(_)
  expect kernel.extend_tap(0, 2) == Admission { number: 0, promise: 13 }
  expect kernel.decide() == paused
  kernel.advance(6)
  expect kernel.decide() == Decision { work: :tap(0), ticks: 3 }
  kernel.advance(2, is_finished: true)
  expect kernel.offer_tap(1, limit: 1) == Admission { number: 1, promise: 13 }
}

test "no request breaks a promise to a tap behind, even one whose limit would allow it" {
  var kernel = gate(each(Policy.all))
  _ = kernel.offer_tap(2, each<Ticks?>(none, 100))
  _ = kernel.offer_tap(1)
  _ = kernel.offer_tap(1, limit: 100)
  expect_refusal(edit kernel, 0, 1)
}

test "a request is granted if every promise behind has room for it" {
  var kernel = gate()
  for work in [3, 1, 1] { _ = kernel.offer_tap(work, limit: 100) }

  // The first tap gives back 2 ticks. The next promise is made after that, so it has none to spare.
  kernel.advance(1, is_finished: true)
  var longer = copy kernel
  expect longer.offer_tap(1, limit: 100)?.promise == 4
  expect_refusal(edit longer, 1, 1)

  expect_refusal(edit kernel, 1, 3)
  expect kernel.extend_tap(1, 2) == Admission { number: 1, promise: 4 }
  expect finish_times(kernel) == [4, 11]
}

// What a waiting tap has been told. `due` is its arrival plus its limit.
type Passenger { work_left: Int, promise: Int?, due: Int }

// Whether the oldest tap should get more work, if the taps' next ticks can be promised by `times`.
fn should_grant(queue: [Passenger], work: Int, times: [Int]) -> Bool {
  every at, passenger in queue {
    end = times.get(queue[..=at].sum(ahead => ahead.work_left) + work - 1) else Int.max_value()
    passenger.promise is none
      or end <= if at == 0 { passenger.due } else { passenger.promise else 0 }
  }
}

// Checks the answers to requests of several sizes. `single` is in the same state as the pair's
// kernel, except that its queue holds just one tick of work.
fn check_requests(pair: Pair, policy: Policy, single: Kernel, queue: [Passenger]) {
  most = queue.sum(passenger => passenger.work_left) + 6
  whole = pair.plain.whole_budget_times(policy, most)

  // The first tick's time is never looked at, since a request always leaves at least two.
  var promised: List<Int> = [0]
  for more in 1..most { promised.push(promise_for(single, more) else break) }

  for work in 1..=6 {
    var kernel = copy pair.kernel
    answer = kernel.extend_tap(kernel.taps_finished, work)
    expect (answer is not none) == should_grant(queue, work, promised)

    // Where promises are exact, a request is only refused if it really could make a tap late.
    if policy is :background or is_harmonic(pair.plain.tasks) {
      expect (answer is not none) == should_grant(queue, work, whole)
    }

    if answer is some(Admission { promise, .. }) {
      expect promise == queue[0].promise.map(_ => promised[queue[0].work_left + work - 1])
      expect should_grant(queue, work, whole)
    } else {
      expect kernel == pair.kernel
    }
  }
}

test "requests get the model's answers, and each tap just its work, by its promise" (
  seed: u32,
  policy: Policy,
) {
  var rng = random.new(seed)
  tasks = if rng.chance(0.5) { random_tasks(edit rng) } else { random_harmonic_tasks(edit rng) }
  var pair = random_state(edit rng, tasks, policy), single = copy pair.kernel
  var queue = List<Passenger>()
  finish_chance = rng.float() / 2.0
  for _ in 0..80 {
    while queue.size < 4 and rng.chance(0.2) {
      work = rng.between(1, 5)
      limit: Ticks? = if rng.chance(0.7) { rng.between(1, 60) } else { none }
      admission = pair.kernel.offer_tap(work, limit) else continue
      due = pair.kernel.now + (limit else 0)
      queue.push(Passenger { work_left: work, promise: admission.promise, due })
    }

    if not queue.is_empty() and not single.has_waiting_tap() { _ = single.offer_tap(1) }
    if not queue.is_empty() and queue[0].work_left < 8 and rng.chance(0.2) {
      check_requests(pair, policy, single, queue)
      work = rng.between(1, 3)
      if pair.kernel.extend_tap(pair.kernel.taps_finished, work) is some(admission) {
        queue[0].work_left += work
        queue[0].promise = admission.promise
      }
    }

    decision = pair.kernel.decide()
    is_finished = rng.chance(finish_chance)
    pair.tick(is_finished)
    single.advance(1, is_finished)
    for passenger in queue {
      expect pair.kernel.now <= (passenger.promise else pair.kernel.now)
    }

    if decision.work is :tap(_) {
      expect decision.ticks <= queue[0].work_left
      queue[0].work_left -= 1
      if is_finished or queue[0].work_left == 0 { _ = queue.remove(0) }
    }

    expect pair.kernel.taps_arrived - pair.kernel.taps_finished == queue.size
  }
}

test "a million taps with no promises can each ask for more" {
  var kernel = gate()
  for _ in 0..1_000_000 { _ = kernel.offer_tap(1) }

  for number in 0..1_000_000 {
    expect kernel.extend_tap(number, 1) == Admission { number }
    while kernel.taps_finished == number { kernel.advance(kernel.decide().ticks) }
  }

  expect kernel.now == 4_999_994
}

// This would run out of time if each request went through the queue.
test "a request is quick in any long queue with no promise behind it, whatever came before" {
  var kernel = gate(each(Policy.all))
  for _ in 0..each(0, 2) { _ = kernel.offer_tap(1, limit: 100) }

  number = kernel.offer_tap(1, each<Ticks?>(none, 1_000_000))?.number else panic("turned away")
  for behind in 0..200_000 {
    if behind % 10 == 0 { kernel.add_tap() } else { _ = kernel.offer_tap(1) }
  }

  while kernel.taps_finished < number { kernel.advance(kernel.decide().ticks) }
  for _ in 0..200_000 { expect kernel.extend_tap(number, 1) is not none }
}
