// A row of six ticket gates and a day's traffic, in ticks of a microsecond.
import random
import slackgate { Job, Tap, Task, Ticks }

pub const hour = 3_600_000_000
pub const taps_per_day = 70_000

// The load is the percentage of the processor that the budgets fill.
pub data Gate { load: Int, periods: List<Ticks> }

// The periods of the first three mostly divide one another.
pub const gates: List<Gate> = [
  Gate {
    load: 90,
    periods: [
      500, 1_000, 2_000, 4_000, 8_000, 16_000, 32_000, 64_000, 128_000, 256_000, 512_000, 512_000,
    ],
  },
  Gate { load: 60, periods: [1_000, 2_000, 5_000, 10_000, 20_000, 50_000, 200_000, 1_000_000] },
  Gate {
    load: 80,
    periods: [
      500, 1_000, 2_000, 2_500, 5_000, 10_000, 20_000, 25_000, 40_000, 50_000, 100_000, 125_000,
      200_000, 250_000, 500_000, 1_000_000,
    ],
  },
  Gate { load: 70, periods: [700, 1_500, 4_000, 11_000, 26_000, 90_000, 330_000, 1_000_000] },
  Gate {
    load: 85,
    periods: [
      500, 1_200, 3_300, 7_000, 13_000, 17_000, 45_000, 60_000, 110_000, 250_000, 650_000, 950_000,
    ],
  },
  Gate {
    load: 75,
    periods: [
      600, 1_000, 1_400, 2_200, 3_900, 5_000, 8_500, 12_000, 21_000, 38_000, 57_000, 85_000,
      190_000, 285_000, 570_000, 1_000_000,
    ],
  },
]

// How many passengers come in each hour of the day, relative to the others.
const traffic: List<F64> = [
  0.4, 0.0, 0.0, 0.0, 0.0, 0.6, 2.0, 12.0, 34.0, 4.0, 1.0, 1.0, 1.5, 1.0, 1.0, 1.0, 2.0, 8.0, 30.0,
  5.0, 2.0, 1.5, 1.5, 1.0,
]

pub fn Gate.tasks(self) -> List<Task> {
  @periods.map(period => {
    Task { period, budget: period * @load / 100 / @periods.size, deadline: period }
  })
}

pub fn day_of_taps(seed: Int, count: Size) -> List<Tap> {
  var rng = random.new(seed)
  var taps = List.filled_by(count, _ => {
    start = (rng.weighted(traffic) else panic("the day has no traffic")) * hour
    Tap { arrival: start + rng.below(hour), work: rng.between(2_000, 30_000) }
  })

  taps.sort_by(tap => tap.arrival)
  taps
}

// A job takes between 70% and all of its budget.
pub fn job_time(tasks: [Task], job: Job) -> Int {
  budget = tasks[job.level].budget
  var rng = random.stream(job.level, job.number)
  rng.between(budget * 7 / 10, budget)
}
