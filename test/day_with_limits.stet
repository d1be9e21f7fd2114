// Drives a kernel through the benchmark's whole day, with a limit on every tap. At no gate may more
// than 1% of the taps be turned away although their whole-budget time meets their limit, and a Run
// has to tell each tap the same. Background service promises just that time, so it's left out.
import parallel
import slackgate { Kernel, Run, SlackTable, Tap, Ticks }
import ../bench/station { day_of_taps, gates, job_time, taps_per_day }
import ./support/processor { Processor }

fn fits_with_whole_budgets(take kernel: Kernel, work: Ticks, limit: Ticks) -> Bool {
  latest = kernel.now + limit
  _ = kernel.offer_tap(work)
  while kernel.has_waiting_tap() { kernel.advance(kernel.decide().ticks) }
  kernel.now <= latest
}

// Returns the number of taps that were turned away although they'd have fitted.
fn check_gate(index: Size, limit: Ticks) -> Int {
  tasks = gates[index].tasks()
  slack_table = SlackTable(tasks)
  taps = day_of_taps(index, taps_per_day / gates.size).map(tap => Tap { ..tap, limit })
  run = Run(slack_table, :slack_stealing, taps, job => job_time(tasks, job))

  var processor = Processor(slack_table, :slack_stealing), count = 0
  for at, tap in taps {
    admission = processor.offer(tap)
    if admission != run.admission(at) { panic("a Run and a Kernel told a tap different things") }
    if admission is none and fits_with_whole_budgets(copy processor.kernel, tap.work, limit) {
      count += 1
    }
  }

  if count * 100 > taps.size {
    panic("too many taps were turned away that would have fitted")
  }

  count
}

fn main() {
  for limit in [50_000, 200_000] {
    counts = parallel.filled_by(gates.size, index => check_gate(index, limit))
    Console.print("Turned away although they'd have fitted a limit of {limit}: {counts}")
  }
}
