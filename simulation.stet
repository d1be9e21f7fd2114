// Plays a list of taps through the kernel, and records when each one finishes.
import ./bursts { FinishTimes }
import ./kernel { Job, Kernel, Policy }
import ./slack_table { SlackTable }
import ./task { Ticks, max_time }

// A card tap, which needs `work` ticks of the processor.
pub data Tap { arrival: Size, work: Ticks }

// The first three cases hold the index of the tap at fault.
pub type RunError = out_of_order(Size) | starved(Size) | clock_ran_out(Size) | bad_job_time(Job)

pub RunError is Shown {
  fn text(self) -> LogLine {
    match self {
      :out_of_order(index) => "tap {index} arrives before the one that's listed ahead of it"
      :starved(index) => "the tasks left no time for tap {index} in two whole cycles"
      :clock_ran_out(index) => "tap {index} wouldn't finish before the clock runs out"
      :bad_job_time(job) =>
        "job {job.number} of task {job.level} has to take from 1 tick up to its budget"
    }
  }
}

// The results for each tap, in the order that they arrived. A tap's delay is the time that it spent
// waiting, so it leaves out the tap's own work.
pub data Run { finish_times: List<Int> = [], delays: List<Int> = [] }

// Each tap gets all of its work, after it has arrived and the one ahead of it has finished.
pub spec fn finish_in_order(taps: [Tap], finish_times: [Int]) -> Bool {
  finish_times.size == taps.size and every at in 0..taps.size {
    start = finish_times[at] - taps[at].work
    start >= taps[at].arrival and (at == 0 or start >= finish_times[at - 1])
  }
}

// The taps finish in order, and each one's delay is the time that it didn't spend on its own work.
pub spec fn Run.serves(self, taps: [Tap]) -> Bool {
  finish_in_order(taps, @finish_times)
    and @delays.size == taps.size
    and every at, tap in taps { @delays[at] == @finish_times[at] - tap.arrival - tap.work }
}

pub spec fn arrive_in_order(taps: [Tap]) -> Bool {
  every at in 1..taps.size { taps[at - 1].arrival <= taps[at].arrival }
}

// Runs a new kernel until all the taps have finished. They have to be in order of arrival.
// `job_time` says how long a job really takes. It's only asked about jobs that are released before
// the last tap finishes, and not about cycles that have no taps.
pub fn Run.new(
  slack_table: SlackTable,
  policy: Policy,
  taps: [Tap],
  job_time: pure fn(Job) -> Int,
) -> Run fails RunError {
  claim if succeeds { result.serves(taps) }
  claim (fails :out_of_order(_)) == not arrive_in_order(taps)
  claim if fails :bad_job_time(job) {
    job.level < slack_table.tasks.size
      and not (1 <= job_time(job) <= slack_table.tasks[job.level].budget)
  }

  check_order(taps)
  times = FinishTimes.of(slack_table, [policy], taps, job_time)
    else return Run.step_by_step(slack_table, policy, taps, job_time)
  match policy {
    :slack_stealing => Run.of(taps, take times.slack_stealing)
    :background => Run.of(taps, take times.background)
  }
}

pub fn check_order(taps: [Tap]) fails RunError {
  claim if arrive_in_order(taps) { succeeds } else { fails :out_of_order(_) }

  for index in 1..taps.size {
    if taps[index].arrival < taps[index - 1].arrival { fail :out_of_order(index) }
  }
}

// Each burst's taps are proved to finish in order, but not that it ends before the next begins. So
// this checks the order of them all.
internal fn Run.of(taps: [Tap], take finish_times: List<Int>) -> Run {
  require finish_times.size == taps.size
  claim result.serves(taps) and result.finish_times == finish_times

  var delays = List.filled(taps.size, 0), previous = 0
  for at, tap in taps {
    end = finish_times[at]
    if end < tap.arrival + tap.work or end - tap.work < previous {
      panic("a tap finished out of turn")
    }

    delays[at] = end - tap.arrival - tap.work
    previous = finish_times[at]
  }

  Run { finish_times, delays }
}

// Plays every decision of the cycles that have taps. This is slow, but it works for any set, and
// finds the first thing that goes wrong.
internal fn Run.step_by_step(
  slack_table: SlackTable,
  policy: Policy,
  taps: [Tap],
  job_time: pure fn(Job) -> Int,
) -> Run fails RunError {
  claim if succeeds { result.serves(taps) }
  claim never fails :out_of_order(_)
  claim if fails :bad_job_time(job) {
    job.level < slack_table.tasks.size
      and not (1 <= job_time(job) <= slack_table.tasks[job.level].budget)
  }

  var kernel = Kernel(slack_table, policy), run = Run {}
  var job_left = List.filled(slack_table.tasks.size, u32(0)), tap_left: u32 = 0, stalled_since = 0
  while kernel.taps_finished < taps.size {
    invariant every at in 0..kernel.taps_arrived { taps[at].arrival <= kernel.now }
    invariant (run.finish_times.last() else 0) <= kernel.now

    // A tap that's partly done began after it arrived, and after the one ahead finished.
    invariant if tap_left > 0 {
      kernel.has_waiting_tap()
        and kernel.now + tap_left - taps[kernel.taps_finished].work
          >= max(taps[kernel.taps_finished].arrival, run.finish_times.last() else 0)
    }

    decreases max_time - kernel.now

    oldest = taps[kernel.taps_finished]
    if not kernel.has_waiting_tap() {
      stalled_since = oldest.arrival
      if kernel.skip_to_cycle_of(stalled_since) { job_left.fill(0) }
    }

    until_next_tap = add_due_taps(edit kernel, taps)

    // Tasks that fill the processor could otherwise keep this loop going forever.
    if kernel.now - stalled_since >= 2 * slack_table.cycle { fail :starved(kernel.taps_finished) }

    decision = kernel.decide()
    limit = min(decision.ticks, until_next_tap else decision.ticks)
    match decision.work {
      :idle => pass_time(edit kernel, limit)
      :job(job) => {
        needed = job_time(job)
        if not is_within_budget(needed, job, slack_table) { fail :bad_job_time(job) }
        _ = execute(edit kernel, edit job_left[job.level], needed, limit)
      }
      :tap(_) => {
        if execute(edit kernel, edit tap_left, oldest.work, limit) {
          run.finish_times.push(kernel.now)
          run.delays.push(kernel.now - oldest.arrival - oldest.work)
        }

        stalled_since = kernel.now
      }
    }
  }

  run
}

fn is_within_budget(needed: Int, job: Job, slack_table: SlackTable) -> Bool {
  proved require job.level < slack_table.tasks.size

  1 <= needed <= slack_table.tasks[job.level].budget
}

// Gives the kernel the taps that arrive now, and returns the time until the next, if there is one.
fn add_due_taps(edit kernel: Kernel, taps: [Tap]) -> Int? {
  require kernel.taps_arrived <= taps.size
  claim old kernel.taps_arrived <= kernel.taps_arrived <= taps.size
  claim kernel.level_count() == (old kernel).level_count()
  claim kernel.now == old kernel.now and kernel.taps_finished == old kernel.taps_finished
  claim every at in old kernel.taps_arrived..kernel.taps_arrived { taps[at].arrival <= kernel.now }
  claim if taps.get(kernel.taps_arrived) is some(next) {
    result is some(wait) and wait == next.arrival - kernel.now and wait > 0
  } else {
    result is none
  }

  for tap in taps[kernel.taps_arrived..] {
    if tap.arrival > kernel.now { return tap.arrival - kernel.now }
    kernel.add_tap()
  }

  none
}

// Runs the current job or tap for up to `limit` ticks, and returns whether it finished. It has
// `left` of the ticks that it needs still to go, or 0 if it hasn't begun.
fn execute(edit kernel: Kernel, edit left: u32, needed: Ticks, limit: Ticks) -> Bool
    fails RunError {
  require limit <= kernel.decide().ticks
  claim if succeeds {
    kernel.now > old kernel.now and result == (left == 0)
  } else {
    fails :clock_ran_out(_)
  }

  claim if succeeds {
    kernel.now + left == old kernel.now + if old left == 0 { needed } else { Int(old left) }
  }

  claim if succeeds {
    kernel.taps_finished
      == old kernel.taps_finished + Int(result and (old kernel).decide().work is :tap(_))
  }

  claim kernel.taps_arrived == old kernel.taps_arrived
    and kernel.level_count() == (old kernel).level_count()

  if left == 0 { left = u32(needed) }
  ticks = min(left, limit)
  left -= u32(ticks)
  pass_time(edit kernel, ticks, is_finished: left == 0)
  left == 0
}

inline fn pass_time(edit kernel: Kernel, ticks: Ticks, is_finished: Bool = false) fails RunError {
  require ticks <= kernel.decide().ticks
  claim if old kernel.now + ticks > max_time {
    fails :clock_ran_out(_)
  } else {
    succeeds and kernel.now == old kernel.now + ticks
  }

  claim never panics

  if kernel.now + ticks > max_time { fail :clock_ran_out(kernel.taps_finished) }
  kernel.advance(ticks, is_finished)
}
