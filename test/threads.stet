// A Comparison shares its work among the cores, which `stet test` never does. This checks one
// against a kernel that's driven through every decision, for a gate with a dozen tasks.
import random
import slackgate { Comparison, Job, Kernel, Policy, Run, SlackTable, Tap, Task, Ticks }

const periods: List<Ticks> = [
  500, 1_200, 3_300, 7_000, 13_000, 17_000, 45_000, 60_000, 110_000, 250_000, 650_000, 950_000,
]

const tasks = periods.map(period => Task { period, budget: period * 7 / 100, deadline: period })

fn job_time(job: Job) -> Int {
  budget = tasks[job.level].budget
  var rng = random.stream(job.level, job.number)
  rng.between(budget * 7 / 10, budget)
}

// A rush, a crowd that keeps the queue from emptying and a few long gaps, three times over.
fn traffic() -> List<Tap> {
  var rng = random.new(1), arrival = 0
  List.filled_by(1_500, index => {
    longest_gap = match index % 500 {
      0..=299 => 1_000_000
      300..=496 => 20_000
      else => 100_000_000
    }

    arrival += rng.below(longest_gap)
    Tap { arrival, work: rng.between(2_000, 30_000) }
  })
}

fn driven_finish_times(slack_table: SlackTable, policy: Policy, taps: [Tap]) -> List<Int> {
  var kernel = Kernel(slack_table, policy), finish_times = List<Int>()
  var job_progress = List.filled(tasks.size, 0), tap_progress = 0
  while finish_times.size < taps.size {
    next_arrival = taps.get(kernel.taps_arrived)?.arrival else Int.max_value()
    if next_arrival == kernel.now {
      kernel.add_tap()
      continue
    }

    decision = kernel.decide()
    limit = min(decision.ticks, next_arrival - kernel.now)
    match decision.work {
      :idle => kernel.advance(limit)
      :job(job) => {
        _ = execute(edit kernel, edit job_progress[job.level], job_time(job), limit)
      }
      :tap(number) => if execute(edit kernel, edit tap_progress, taps[number].work, limit) {
        finish_times.push(kernel.now)
      }
    }
  }

  finish_times
}

// The same, for taps that are offered with their work and any limit.
fn driven_run(slack_table: SlackTable, policy: Policy, taps: [Tap]) -> Run {
  var kernel = Kernel(slack_table, policy), run = Run {}, admitted = List<Tap>()
  var job_progress = List.filled(tasks.size, 0)
  while run.admissions.size < taps.size or kernel.has_waiting_tap() {
    next = taps.get(run.admissions.size)
    if next is some(tap) and tap.arrival == kernel.now {
      admission = kernel.offer_tap(tap.work, tap.limit)
      run.admissions.push(admission)
      if admission is not none { admitted.push(tap) }
      continue
    }

    decision = kernel.decide()
    limit = min(decision.ticks, (next?.arrival else Int.max_value()) - kernel.now)
    if decision.work is :job(job) {
      _ = execute(edit kernel, edit job_progress[job.level], job_time(job), limit)
    } else {
      kernel.advance(limit)
    }

    if decision.work is :tap(number) and kernel.taps_finished > number {
      run.finish_times.push(kernel.now)
      run.delays.push(kernel.now - admitted[number].arrival - admitted[number].work)
    }
  }

  run
}

fn check_limits(slack_table: SlackTable, take taps: List<Tap>) {
  for index, edit tap in taps {
    if index % 10 != 0 { tap.limit = [50_000, 200_000][index % 2] }
  }

  driven = Comparison {
    slack_stealing: driven_run(slack_table, :slack_stealing, taps),
    background: driven_run(slack_table, :background, taps),
  }

  if Comparison(slack_table, taps, job_time) != driven { panic("limits gave the wrong results") }
}

fn execute(edit kernel: Kernel, edit progress: Int, needed: Int, limit: Int) -> Bool {
  ticks = min(needed - progress, limit)
  progress = (progress + ticks) % needed
  kernel.advance(ticks, is_finished: progress == 0)
  progress == 0
}

fn main() {
  slack_table = SlackTable(tasks)
  taps = traffic()
  comparison = Comparison(slack_table, taps, job_time)
  if comparison.slack_stealing.finish_times
      != driven_finish_times(slack_table, :slack_stealing, taps) {
    panic("slack stealing gave the wrong times")
  }

  if comparison.background.finish_times != driven_finish_times(slack_table, :background, taps) {
    panic("background service gave the wrong times")
  }

  check_limits(slack_table, taps)
}
