// Times the comparisons of day.stet with no limits, and with a limit of 50 ms or 200 ms on every
// tap. Limits may make them at most five times slower.
import slackgate { Comparison, SlackTable, Tap, Ticks }
import ./station { day_of_taps, gates, job_time, taps_per_day }

fn time_day(title: Str, limit: Ticks?) {
  var total = 0s
  for index, gate in gates {
    tasks = gate.tasks()
    slack_table = SlackTable(tasks)
    taps = day_of_taps(index, taps_per_day / gates.size).map(tap => Tap { ..tap, limit })

    start = Clock.monotonic()
    comparison = Comparison(slack_table, taps, job => job_time(tasks, job))
    elapsed = Clock.monotonic() - start
    Console.print("Gate {index}, {title}: {elapsed}\n{comparison}")
    total += elapsed
  }

  Console.print("All gates, {title}: {total}\n")
}

fn main() {
  time_day("no limits", none)
  time_day("limits of 50 ms", 50_000)
  time_day("limits of 200 ms", 200_000)
}
