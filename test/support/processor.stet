// Drives a Kernel through every decision, with the benchmark's job times. The scripts check Runs
// against this, so it only uses the Kernel's public calls.
import slackgate { Admission, Kernel, Policy, Run, SlackTable, Tap, Task }
import ../../bench/station { job_time }

// A tap in the kernel's queue. If it was offered with its work, the kernel has to end it unasked.
type QueuedTap { tap: Tap, work_left: Int, was_offered: Bool }

pub type Processor {
  pub readonly kernel: Kernel,
  tasks: List<Task>,
  // What's left of each level's job, or 0 if it hasn't begun.
  job_left: List<Int>,
  // By each tap's number.
  queued: List<QueuedTap> = [],
  run: Run = Run {},
}

pub fn Processor.new(slack_table: SlackTable, policy: Policy) -> Processor {
  tasks = slack_table.tasks
  Processor { kernel: Kernel(slack_table, policy), tasks, job_left: List.filled(tasks.size, 0) }
}

// Runs until a tap arrives, and adds it without stating its work.
pub fn Processor.add(edit self, tap: Tap) {
  @run_until(tap.arrival)
  @kernel.add_tap()
  @queued.push(QueuedTap { tap, work_left: tap.work, was_offered: false })
}

// Runs until a tap arrives, and offers it with its work and any limit.
pub fn Processor.offer(edit self, tap: Tap) -> ignorable Admission? {
  @run_until(tap.arrival)
  admission = @kernel.offer_tap(tap.work, tap.limit)
  @run.admissions.push(admission)
  if admission is not none {
    @queued.push(QueuedTap { tap, work_left: tap.work, was_offered: true })
  }

  admission
}

// Runs until every tap has finished, and returns what became of them.
pub fn Processor.finish(take self) -> Run {
  while @kernel.has_waiting_tap() { @step(Int.max_value()) }
  take @run
}

fn Processor.run_until(edit self, time: Int) {
  while @kernel.now < time { @step(time) }
}

// Carries out one decision, or as much of it as comes before `end`.
inline fn Processor.step(edit self, end: Int) {
  decision = @kernel.decide()
  most = min(decision.ticks, end - @kernel.now)
  match decision.work {
    :idle => @kernel.advance(most)
    :job(job) => {
      edit left = @job_left[job.level]
      if left == 0 { left = job_time(@tasks, job) }
      ticks = min(left, most)
      left -= ticks
      @kernel.advance(ticks, is_finished: left == 0)
    }
    :tap(number) => @serve(number, most)
  }
}

fn Processor.serve(edit self, number: Size, most: Int) {
  edit queued = @queued[number]
  ticks = if queued.was_offered { most } else { min(queued.work_left, most) }
  queued.work_left -= ticks
  @kernel.advance(ticks, is_finished: queued.work_left == 0 and not queued.was_offered)
  if @kernel.taps_finished > number {
    @run.finish_times.push(@kernel.now)
    @run.delays.push(@kernel.now - queued.tap.arrival - queued.tap.work)
  }
}
