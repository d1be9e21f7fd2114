// Plays the processor for a Run. It offers a kernel each of the taps, and records what becomes of
// them.
import ./kernel { Job, Kernel }
import ./levels { Level }
import ./simulation { Run, RunError, Tap }
import ./task { Ticks, Time, max_time }

// A tap and its place in the caller's list.
type ListedTap { index: Size, tap: Tap }

pub type Player {
  pub readonly kernel: Kernel,
  pub readonly run: Run = Run {},
  // A Run only lists its admissions if some tap has a limit.
  has_limits: Bool,
  waiting: Deque<ListedTap> = Deque(),
  offered_count: Size = 0,
  // When the oldest tap that's waiting last had any time, or else when it became the oldest.
  stalled_since: Time = 0,
}

pub fn Player.new(take kernel: Kernel, has_limits: Bool) -> Player { Player { kernel, has_limits } }

pub fn Player.into_run(take self) -> Run { take @run }

// Offers the kernel a tap that arrives now.
pub fn Player.offer(edit self, tap: Tap) {
  if not @kernel.has_waiting_tap() { @stalled_since = @kernel.now }
  admission = @kernel.offer_tap(tap.work, tap.limit)
  if admission is not none { @waiting.push_back(ListedTap { index: @offered_count, tap }) }
  if @has_limits { @run.admissions.push(admission) }
  @offered_count += 1
}

// Plays until no tap is waiting, or the time is `end`.
pub fn Player.serve_taps(edit self, end: Int, job_time: pure fn(Job) -> Int) fails RunError {
  while @kernel.has_waiting_tap() and @kernel.now < end {
    decreases max_time - @kernel.now

    // Tasks that fill the processor could otherwise keep this loop going forever.
    if @kernel.now - @stalled_since >= 2 * @kernel.slack_table.cycle {
      fail :starved(@first_unfinished())
    }

    @step(end, job_time)
  }
}

// Plays until `time`, but skips the cycles before it that have no taps.
pub fn Player.play_until(edit self, time: Size, job_time: pure fn(Job) -> Int) fails RunError {
  @serve_taps(time, job_time)
  if @kernel.now < time { @kernel.skip_to_cycle_of(time) }
  while @kernel.now < time {
    decreases time - @kernel.now

    @step(time, job_time)
  }
}

// Plays until `time`, or until the taps so far can make no difference to the state at that time.
pub fn Player.finish_burst(edit self, time: Size, job_time: pure fn(Job) -> Int) fails RunError {
  @serve_taps(time, job_time)
  cycle_start = time - time % @kernel.slack_table.cycle
  while cycle_start < @kernel.now < time and not @kernel.has_caught_up() {
    decreases time - @kernel.now

    @step(time, job_time)
  }
}

pub fn Player.jump_to(edit self, time: Size, take levels: List<Level>) {
  @kernel.jump_to(time, levels)
}

// Carries out one decision, or as much of it as comes before `end`.
inline fn Player.step(edit self, end: Int, job_time: pure fn(Job) -> Int) fails RunError {
  match @kernel.decide().work {
    :job(job) => @run_job(job, job_time(job), end)
    :tap(_) | :idle => @run_filler(end)
  }
}

fn Player.run_job(edit self, job: Job, needed: Int, end: Int) fails RunError {
  if needed < 1 or needed > @kernel.slack_table.tasks[job.level].budget { fail :bad_job_time(job) }
  left = needed - @kernel.time_used(job.level)
  if left <= 0 { panic("a job that had finished was resumed") }
  ticks = @next_ticks(min(left, end - @kernel.now))
  @kernel.advance(ticks, is_finished: ticks == left)
}

// Runs a tap or idles. The kernel ends a tap when it has had its work.
fn Player.run_filler(edit self, end: Int) fails RunError {
  oldest = @kernel.taps_finished
  @kernel.advance(@next_ticks(end - @kernel.now))
  @stalled_since = @kernel.now
  if @kernel.taps_finished > oldest {
    tap = @waiting[0].tap
    @waiting.pop_front()
    @run.finish_times.push(@kernel.now)
    @run.delays.push(@kernel.now - tap.arrival - tap.work)
  }
}

// How long to carry out the decision for, if that's to be `most` ticks or fewer.
inline fn Player.next_ticks(self, most: Int) -> Ticks fails RunError {
  ticks = min(@kernel.decide().ticks, most)
  if @kernel.now + ticks > max_time { fail :clock_ran_out(@first_unfinished()) }
  ticks
}

fn Player.first_unfinished(self) -> Size { @waiting.first()?.index else @offered_count }
