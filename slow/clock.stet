// Runs a tap that couldn't finish until about tick 2^64, which is after the clock's end. That takes
// billions of jobs, so build this with `stet build slow/clock.stet -o tmp/clock`, and run it by
// hand.
import slackgate { Policy, Run, SlackTable, Tap, Task }

const max_ticks = 0xffff_ffff

// Each period has one free tick.
const task = Task { period: max_ticks, budget: max_ticks - 1, deadline: max_ticks }

fn check_last_tap_is_blamed(policy: Policy, taps: [Tap; 2]) {
  outcome = "{Run(SlackTable([task]), policy, taps, _ => task.budget).finish_times}" catch e {
    "{e}"
  }

  if outcome != "tap 1 wouldn't finish before the clock runs out" {
    panic("a Run didn't say that the clock ran out")
  }
}

fn main() {
  taps = [Tap { arrival: 0, work: 1 }, Tap { arrival: 0, work: max_ticks }]
  for policy in Policy.all { check_last_tap_is_blamed(policy, taps) }

  // A tap that's turned away still has its place in the list.
  check_last_tap_is_blamed(:background, [Tap { arrival: 0, work: 2, limit: 1 }, taps[1]])
}
