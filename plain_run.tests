// The plain Run, which drives a Kernel through every decision of the cycles that have taps. Its
// jobs' times have to be good, and leave enough for the taps.
import ./decisions { Job, Policy }
import ./kernel { Kernel }
import ./levels { Level }
import ./run { Run, Tap, have_limits }
import ./slack_table { SlackTable }

pub data PlainRun {
  run: Run = Run {},
  jobs_run: Set<Job> = Set(),
  // Those that ran while a tap was waiting.
  jobs_waited_for: Set<Job> = Set(),
}

pub fn PlainRun.new(
  slack_table: SlackTable,
  policy: Policy,
  taps: [Tap],
  job_time: pure fn(Job) -> Int,
) -> PlainRun {
  var kernel = Kernel(slack_table, policy), plain = PlainRun {}, admitted = List<Tap>()
  while plain.run.admissions.size < taps.size or kernel.has_waiting_tap() {
    next = taps.get(plain.run.admissions.size)
    if next is some(tap) {
      start = tap.arrival / slack_table.cycle * slack_table.cycle
      if not kernel.has_waiting_tap() and kernel.now < start {
        levels = List.filled_by(slack_table.tasks.size, index => Level(slack_table, index, start))
        kernel.jump_to(start, levels)
      }

      if tap.arrival == kernel.now {
        admission = kernel.offer_tap(tap.work, tap.limit)
        plain.run.admissions.push(admission)
        if admission is not none { admitted.push(tap) }
        continue
      }
    }

    decision = kernel.decide()
    most = min(decision.ticks, (next?.arrival else Int.max_value()) - kernel.now)
    if decision.work is :job(job) {
      _ = plain.jobs_run.add(job)
      if kernel.has_waiting_tap() { _ = plain.jobs_waited_for.add(job) }
      left = job_time(job) - kernel.time_used(job.level)
      kernel.advance(min(left, most), is_finished: left <= most)
    } else {
      kernel.advance(most)
    }

    if decision.work is :tap(number) and kernel.taps_finished > number {
      plain.run.finish_times.push(kernel.now)
      plain.run.delays.push(kernel.now - admitted[number].arrival - admitted[number].work)
    }
  }

  if not have_limits(taps) { plain.run.admissions.clear() }
  plain
}
