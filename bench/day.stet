// A day's traffic at a row of six ticket gates, in ticks of a microsecond. For each gate it builds
// the table, compares the two policies over the day, and drives the kernel through the busiest
// hour. The results go to standard output, and the times to standard error.
//
// The gates share 70,000 taps, unless an argument gives another number.
import slackgate { Comparison, Kernel, SlackTable, Tap, Task }
import ./station { day_of_taps, gates, hour, job_time, taps_per_day }

// The taps of the busiest hour, timed from its start.
fn busiest_hour(taps: [Tap]) -> List<Tap> {
  busiest =
    taps.chunks_by(tap => tap.arrival / hour).list().max_by(chunk => chunk.size) else return []
  busiest.map(tap => Tap { ..tap, arrival: tap.arrival % hour })
}

// Plays the processor for an hour, one decision at a time.
fn drive(take slack_table: SlackTable, tasks: [Task], taps: [Tap]) -> Text {
  var kernel = Kernel(slack_table), decisions = 0, total_delay = 0
  var job_left = List.filled(tasks.size, 0), tap_done = 0
  while kernel.now < hour {
    next_arrival = taps.get(kernel.taps_arrived)?.arrival else hour
    if next_arrival == kernel.now {
      kernel.add_tap()
      continue
    }

    decision = kernel.decide()
    decisions += 1
    limit = min(decision.ticks, next_arrival - kernel.now)
    match decision.work {
      :idle => kernel.advance(limit)
      :job(job) => {
        edit left = job_left[job.level]
        if left == 0 { left = job_time(tasks, job) }
        ticks = min(left, limit)
        left -= ticks
        kernel.advance(ticks, is_finished: left == 0)
      }
      :tap(number) => {
        tap = taps[number]
        ticks = min(tap.work - tap_done, limit)
        tap_done += ticks
        kernel.advance(ticks, is_finished: tap_done == tap.work)
        if tap_done == tap.work {
          total_delay += kernel.now - tap.arrival - tap.work
          tap_done = 0
        }
      }
    }
  }

  "{decisions} decisions, and {kernel.taps_finished} taps that waited {total_delay} ticks in all"
}

fn main() {
  tap_count = Env.args().first()?.to_int() else taps_per_day
  for index, gate in gates {
    tasks = gate.tasks()
    taps = day_of_taps(index, tap_count / gates.size)

    start = Clock.monotonic()
    slack_table = SlackTable(tasks)
    built = Clock.monotonic()
    Console.print("Gate {index}: {tasks.size} tasks, {slack_table.entry_count()} entries")
    Console.print("{Comparison(slack_table, taps, job => job_time(tasks, job))}")
    compared = Clock.monotonic()
    Console.print("Busiest hour: {drive(slack_table, tasks, busiest_hour(taps))}\n")
    driven = Clock.monotonic()
    Log.line("table {built - start}, day {compared - built}, hour {driven - compared}")
  }
}
