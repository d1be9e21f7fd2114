// What the tests of promises and of requests share.
import random
import ./decisions { Policy }
import ./kernel { Kernel }
import ./model { Model }
import ./slack_table { SlackTable }
import ./task { Task, Ticks, max_ticks }

// A kernel and the model, in the same state.
pub data Pair { kernel: Kernel, plain: Model }

pub fn Pair.tick(edit self, is_finished: Bool) {
  @plain.follow(@kernel.decide().work, is_finished)
  @kernel.advance(1, is_finished)
}

// Some state with no tap waiting, after taps have held up the jobs, and jobs have finished early.
pub fn random_state(edit rng: random.Rng, tasks: [Task], policy: Policy) -> Pair {
  var pair = Pair { kernel: Kernel(SlackTable(tasks), policy), plain: Model(tasks) }
  var chosen = copy pair
  (tap_chance, finish_chance) = (rng.float(), rng.float() / 2.0)
  for _ in 0..rng.below(150) {
    if not pair.kernel.has_waiting_tap() and rng.chance(tap_chance) { _ = pair.kernel.offer_tap(1) }
    pair.tick(rng.chance(finish_chance))
    if not pair.kernel.has_waiting_tap() { chosen = pair }
  }

  chosen
}

// What a tap would be promised with the longest limit. The tightest one has to give the same.
pub fn promise_for(kernel: Kernel, work: Ticks) -> Int? {
  var patient = copy kernel, hurried = copy kernel
  promise = try patient.offer_tap(work, limit: max_ticks)?.promise
  limit = promise - kernel.now
  if limit > 1 { expect hurried.offer_tap(work, limit: limit - 1) is none }
  expect hurried == kernel
  expect hurried.offer_tap(work, limit)?.promise == promise
  promise
}
