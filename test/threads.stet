// A Comparison shares its work among the cores, which `stet test` never does. This checks one
// against a kernel that's driven through every decision, for a gate with a dozen tasks.
import random
import slackgate { Comparison, Policy, Run, SlackTable, Tap }
import ../bench/station { Gate, gates, job_time }
import ./support/processor { Processor }

// The benchmark's fifth gate, with 7% of the processor for each task.
const tasks = Gate { ..gates[4], load: 84 }.tasks()

// A rush, a crowd that keeps the queue from emptying and a few long gaps, three times over.
fn traffic() -> List<Tap> {
  var rng = random.new(1), arrival = 0
  List.filled_by(1_500, index => {
    longest_gap = match index % 500 {
      0..=299 => 1_000_000
      300..=496 => 20_000
      else => 100_000_000
    }

    arrival += rng.below(longest_gap)
    Tap { arrival, work: rng.between(2_000, 30_000) }
  })
}

// Taps are offered with their work if any has a limit, and otherwise added without it.
fn driven_run(slack_table: SlackTable, policy: Policy, taps: [Tap]) -> Run {
  has_limits = taps.any(tap => tap.limit is not none)
  var processor = Processor(slack_table, policy)
  for tap in taps {
    if has_limits { processor.offer(tap) } else { processor.add(tap) }
  }

  processor.finish()
}

fn matches_driven_runs(slack_table: SlackTable, taps: [Tap]) -> Bool {
  Comparison(slack_table, taps, job => job_time(tasks, job)) == Comparison {
    slack_stealing: driven_run(slack_table, :slack_stealing, taps),
    background: driven_run(slack_table, :background, taps),
  }
}

fn main() {
  slack_table = SlackTable(tasks)
  var taps = traffic()
  if not matches_driven_runs(slack_table, taps) { panic("a Comparison gave the wrong times") }

  for index, edit tap in taps {
    if index % 10 != 0 { tap.limit = [50_000, 200_000][index % 2] }
  }

  if not matches_driven_runs(slack_table, taps) { panic("limits gave the wrong results") }
}
