// A day's traffic at a row of six ticket gates, in ticks of a microsecond. For each gate it builds
// the table, compares the two policies over the day, and drives the kernel through the busiest
// hour. The results go to standard output, and the times to standard error.
//
// The gates share 70,000 taps, unless an argument gives another number.
import random
import slackgate { Comparison, Job, Kernel, SlackTable, Tap, Task, Ticks }

const hour = 3_600_000_000

// The load is the percentage of the processor that the budgets fill.
data Gate { load: Int, periods: List<Ticks> }

// The periods of the first three mostly divide one another.
const gates: List<Gate> = [
  Gate {
    load: 90,
    periods: [
      500, 1_000, 2_000, 4_000, 8_000, 16_000, 32_000, 64_000, 128_000, 256_000, 512_000, 512_000,
    ],
  },
  Gate { load: 60, periods: [1_000, 2_000, 5_000, 10_000, 20_000, 50_000, 200_000, 1_000_000] },
  Gate {
    load: 80,
    periods: [
      500, 1_000, 2_000, 2_500, 5_000, 10_000, 20_000, 25_000, 40_000, 50_000, 100_000, 125_000,
      200_000, 250_000, 500_000, 1_000_000,
    ],
  },
  Gate { load: 70, periods: [700, 1_500, 4_000, 11_000, 26_000, 90_000, 330_000, 1_000_000] },
  Gate {
    load: 85,
    periods: [
      500, 1_200, 3_300, 7_000, 13_000, 17_000, 45_000, 60_000, 110_000, 250_000, 650_000, 950_000,
    ],
  },
  Gate {
    load: 75,
    periods: [
      600, 1_000, 1_400, 2_200, 3_900, 5_000, 8_500, 12_000, 21_000, 38_000, 57_000, 85_000,
      190_000, 285_000, 570_000, 1_000_000,
    ],
  },
]

// How many passengers come in each hour of the day, relative to the others.
const traffic: List<F64> = [
  0.4, 0.0, 0.0, 0.0, 0.0, 0.6, 2.0, 12.0, 34.0, 4.0, 1.0, 1.0, 1.5, 1.0, 1.0, 1.0, 2.0, 8.0, 30.0,
  5.0, 2.0, 1.5, 1.5, 1.0,
]

fn Gate.tasks(self) -> List<Task> {
  @periods.map(period => {
    Task { period, budget: period * @load / 100 / @periods.size, deadline: period }
  })
}

fn day_of_taps(seed: Int, count: Size) -> List<Tap> {
  var rng = random.new(seed)
  var taps = List.filled_by(count, _ => {
    start = (rng.weighted(traffic) else panic("the day has no traffic")) * hour
    Tap { arrival: start + rng.below(hour), work: rng.between(2_000, 30_000) }
  })

  taps.sort_by(tap => tap.arrival)
  taps
}

// A job takes between 70% and all of its budget.
fn job_time(tasks: [Task], job: Job) -> Int {
  budget = tasks[job.level].budget
  var rng = random.stream(job.level, job.number)
  rng.between(budget * 7 / 10, budget)
}

// The taps of the busiest hour, timed from its start.
fn busiest_hour(taps: [Tap]) -> List<Tap> {
  busiest =
    taps.chunks_by(tap => tap.arrival / hour).list().max_by(chunk => chunk.size) else return []
  busiest.map(tap => Tap { ..tap, arrival: tap.arrival % hour })
}

// Plays the processor for an hour, one decision at a time.
fn drive(take slack_table: SlackTable, tasks: [Task], taps: [Tap]) -> Text {
  var kernel = Kernel(slack_table), decisions = 0, total_delay = 0
  var job_left = List.filled(tasks.size, 0), tap_done = 0
  while kernel.now < hour {
    next_arrival = taps.get(kernel.taps_arrived)?.arrival else hour
    if next_arrival == kernel.now {
      kernel.add_tap()
      continue
    }

    decision = kernel.decide()
    decisions += 1
    limit = min(decision.ticks, next_arrival - kernel.now)
    match decision.work {
      :idle => kernel.advance(limit)
      :job(job) => {
        edit left = job_left[job.level]
        if left == 0 { left = job_time(tasks, job) }
        ticks = min(left, limit)
        left -= ticks
        kernel.advance(ticks, is_finished: left == 0)
      }
      :tap(number) => {
        tap = taps[number]
        ticks = min(tap.work - tap_done, limit)
        tap_done += ticks
        kernel.advance(ticks, is_finished: tap_done == tap.work)
        if tap_done == tap.work {
          total_delay += kernel.now - tap.arrival - tap.work
          tap_done = 0
        }
      }
    }
  }

  "{decisions} decisions, and {kernel.taps_finished} taps that waited {total_delay} ticks in all"
}

fn main() {
  tap_count = Env.args().first()?.to_int() else 70_000
  for index, gate in gates {
    tasks = gate.tasks()
    taps = day_of_taps(index, tap_count / gates.size)

    start = Clock.monotonic()
    slack_table = SlackTable(tasks)
    built = Clock.monotonic()
    Console.print("Gate {index}: {tasks.size} tasks, {slack_table.entry_count()} entries")
    Console.print("{Comparison(slack_table, taps, job => job_time(tasks, job))}")
    compared = Clock.monotonic()
    Console.print("Busiest hour: {drive(slack_table, tasks, busiest_hour(taps))}\n")
    driven = Clock.monotonic()
    Log.line("table {built - start}, day {compared - built}, hour {driven - compared}")
  }
}
