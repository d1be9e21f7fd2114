// Asks for more work at the head of a million promised taps, with a limit that's as long as it can
// be. The request that fills their spare time is granted, the next isn't, and no tap is late.
import slackgate { Kernel, Policy, SlackTable, Task }

const tasks = [
  Task { period: 10, budget: 2, deadline: 10 },
  Task { period: 20, budget: 6, deadline: 20 },
  Task { period: 100, budget: 20, deadline: 100 },
]

const longest = 4_294_967_295

fn check(policy: Policy) {
  var kernel = Kernel(SlackTable(tasks), policy), promises = List<Int>()
  for number in 0..1_000_000 {
    admission = kernel.offer_tap(if number == 0 { 1_001 } else { 3 }, limit: longest)
    promises.push(admission?.promise else panic("a tap was turned away"))
  }

  // The first tap finishes after a tick, and so leaves 1,000 for the second to ask for.
  while kernel.taps_finished == 0 {
    decision = kernel.decide()
    if decision.work is :tap(_) { kernel.advance(1, true) } else { kernel.advance(decision.ticks) }
  }

  if kernel.extend_tap(1, longest - 3) is not none { panic("the longest request was granted") }
  promises[1] = kernel.extend_tap(1, 1_000)?.promise else panic("the spare time was refused")
  if kernel.extend_tap(1, 1) is not none { panic("more than the spare time was granted") }

  while kernel.has_waiting_tap() {
    oldest = kernel.taps_finished
    kernel.advance(kernel.decide().ticks)
    if kernel.now > promises[oldest] { panic("a tap was late") }
  }
}

fn main() {
  for policy in Policy.all { check(policy) }
}
