// Requests for more work. Most use one task, whose jobs leave 4 ticks free in every 10.
import ./decisions { Decision, Policy }
import ./kernel { Admission, Kernel }
import ./samples { door }
import ./slack_table { SlackTable }

fn gate(policy: Policy = :slack_stealing) -> Kernel { Kernel(SlackTable([door]), policy) }

fn expect_refusal(edit kernel: Kernel, number: Int, work: Ticks) {
  before = copy kernel
  expect kernel.extend_tap(number, work) is none
  expect kernel == before
}

// When the waiting taps finish, if jobs take their whole budgets and taps all their work.
fn finish_times(take kernel: Kernel) -> List<Int> {
  var times = List<Int>()
  while kernel.has_waiting_tap() {
    oldest = kernel.taps_finished
    kernel.advance(kernel.decide().ticks)
    if kernel.taps_finished > oldest { times.push(kernel.now) }
  }

  times
}

test "a tap can ask again and again, until its limit" {
  var kernel = gate()
  expect kernel.offer_tap(2, limit: 4) == Admission { number: 0, promise: 2 }
  kernel.advance(1)
  expect kernel.extend_tap(0, 1) == Admission { number: 0, promise: 3 }
  expect kernel.extend_tap(0, 1) == Admission { number: 0, promise: 4 }
  expect_refusal(edit kernel, 0, 1)
  expect kernel.decide() == Decision { work: :tap(0), ticks: 3 }
  expect finish_times(kernel) == [4]
}

test "a new promise allows for a job that the added work has to wait for" {
  var patient = gate(), hurried = gate()
  _ = patient.offer_tap(2, limit: 11)
  patient.advance(1)
  expect patient.extend_tap(0, 3) == Admission { number: 0, promise: 11 }
  expect finish_times(patient) == [11]

  _ = hurried.offer_tap(2, limit: 10)
  hurried.advance(1)
  expect_refusal(edit hurried, 0, 3)
  expect hurried.decide() == Decision { work: :tap(0), ticks: 1 }
  expect finish_times(hurried) == [2]
}

test "only the oldest tap gets more, and later offers allow for it" {
  var kernel = gate()
  for work in [2, 1] { _ = kernel.offer_tap(work) }

  expect_refusal(edit kernel, 1, 3)
  expect kernel.extend_tap(0, 3) == Admission { number: 0 }
  expect kernel.offer_tap(1, limit: 12) is none
  expect kernel.offer_tap(1, limit: 13) == Admission { number: 2, promise: 13 }
  expect finish_times(kernel) == [11, 12, 13]
}

test "in the background, a job that finishes early makes room for a request" {
  var kernel = gate(:background)
  expect kernel.offer_tap(2, limit: 9)?.promise == 8
  expect_refusal(edit kernel, 0, 2)
  kernel.advance(3, is_finished: true)
  expect kernel.extend_tap(0, 2) == Admission { number: 0, promise: 7 }
  expect finish_times(kernel) == [7]
}

test "a tap gets no more before it arrives, after it ends, or if its work is unstated" {
  var kernel = gate()
  expect_refusal(edit kernel, 0, 1)
  _ = kernel.offer_tap(2, limit: 4)
  kernel.add_tap()
  expect kernel.extend_tap(0, 1) == Admission { number: 0, promise: 3 }
  kernel.advance(3)
  expect kernel.taps_finished == 1
  expect_refusal(edit kernel, 0, 1)
  expect_refusal(edit kernel, 1, 1)

  // Nor does the oldest offered tap, while that one is ahead of it.
  _ = kernel.offer_tap(1)
  expect_refusal(edit kernel, each(1, 2, -1, Int.min_value(), Int.max_value()), 1)
}

test "a tap of unstated work stops later promises, but not a request from the tap ahead of it" {
  var kernel = gate()
  expect kernel.offer_tap(2, limit: 11) is not none
  kernel.add_tap()
  expect kernel.offer_tap(1, limit: 100) is none
  expect kernel.extend_tap(0, 3) == Admission { number: 0, promise: 11 }
  expect kernel.decide() == Decision { work: :tap(0), ticks: 4 }
}

test "a tap never has more than 2^32 - 1 ticks to go" {
  var kernel = gate()
  _ = kernel.offer_tap(4_294_967_294)
  expect_refusal(edit kernel, 0, 2)
  expect kernel.extend_tap(0, 1) == Admission { number: 0 }

  // The work that it has had doesn't count.
  kernel.advance(2)
  expect_refusal(edit kernel, 0, 3)
  expect kernel.extend_tap(0, 2) == Admission { number: 0 }
}

test "a paused tap can get more, and then finish early" {
  var kernel = gate()
  _ = kernel.offer_tap(5, limit: 20)
  kernel.advance(4)
  paused = kernel.decide()
  expect paused.work is :job(_)
  expect kernel.extend_tap(0, 2) == Admission { number: 0, promise: 13 }
  expect kernel.decide() == paused
  kernel.advance(6)
  expect kernel.decide() == Decision { work: :tap(0), ticks: 3 }
  kernel.advance(2, is_finished: true)
  expect kernel.offer_tap(1, limit: 1) == Admission { number: 1, promise: 13 }
}

test "no request breaks a promise to a tap behind, even one whose limit would allow it" {
  var kernel = gate(each(Policy.all))
  _ = kernel.offer_tap(2, each<Ticks?>(none, 100))
  _ = kernel.offer_tap(1)
  _ = kernel.offer_tap(1, limit: 100)
  expect_refusal(edit kernel, 0, 1)
}

test "a request is granted if every promise behind has room for it" {
  var kernel = gate()
  for work in [3, 1, 1] { _ = kernel.offer_tap(work, limit: 100) }

  // The first tap gives back 2 ticks. The next promise is made after that, so it has none to spare.
  kernel.advance(1, is_finished: true)
  var longer = copy kernel
  expect longer.offer_tap(1, limit: 100)?.promise == 4
  expect_refusal(edit longer, 1, 1)

  expect_refusal(edit kernel, 1, 3)
  expect kernel.extend_tap(1, 2) == Admission { number: 1, promise: 4 }
  expect finish_times(kernel) == [4, 11]
}

test "a million taps with no promises can each ask for more" {
  var kernel = gate()
  for _ in 0..1_000_000 { _ = kernel.offer_tap(1) }

  for number in 0..1_000_000 {
    expect kernel.extend_tap(number, 1) == Admission { number }
    while kernel.taps_finished == number { kernel.advance(kernel.decide().ticks) }
  }

  expect kernel.now == 4_999_994
}

// This would run out of time if each request went through the queue.
test "so can any tap with no promise behind it, whatever came before" {
  var kernel = gate(each(Policy.all))
  for _ in 0..each(0, 2) { _ = kernel.offer_tap(1, limit: 100) }

  number = kernel.offer_tap(1, each<Ticks?>(none, 1_000_000))?.number else panic("turned away")
  for behind in 0..200_000 {
    if behind % 10 == 0 { kernel.add_tap() } else { _ = kernel.offer_tap(1) }
  }

  while kernel.taps_finished < number { kernel.advance(kernel.decide().ticks) }
  for _ in 0..200_000 { expect kernel.extend_tap(number, 1) is not none }
}
