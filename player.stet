// Plays the processor for a Run. It offers a kernel each of the taps, and records what becomes of
// them.
//
// Each `play_until` method carries out every decision on its way, and `jump_to` carries out none. A
// jump mustn't lose a delay that a tap has caused. So `play_until_served` comes before a jump to
// the start of a cycle, and `play_until_caught_up` before any other.
import ./decisions { Job }
import ./kernel { Kernel }
import ./levels { Level, are_safe }
import ./offers { Offer }
import ./proofs/runs { one_more_admission }
import ./run { Run, RunError, Tap, admitted, are_admissions_of }
import ./task { Ticks, Time, max_time }

// A tap and its place in the caller's list.
type ListedTap { index: Size, tap: Tap }

pub type Player {
  pub readonly kernel: Kernel,
  pub readonly run: Run = Run {},
  // A Run only lists its admissions if some tap has a limit.
  pub readonly has_limits: Bool,
  waiting: Deque<ListedTap> = Deque(),
  offered_count: Size = 0,
  pub readonly offered: ProofOnly<List<Tap>> = proof_only([]),
  // When the oldest tap that's waiting last had any time, or else when it became the oldest.
  stalled_since: Time = 0,
}
  claim @offered.size == @offered_count and @kernel.taps_arrived <= @offered_count
  claim @run.admissions.size == if @has_limits { @offered_count } else { 0 }
  claim are_admissions_of(@run.admissions, @offered)
  claim admitted(@offered, @run.admissions).size == @kernel.taps_arrived
  claim @run.has_valid_times_for(admitted(@offered, @run.admissions)[..@kernel.taps_finished])
  claim @waiting.size == @kernel.taps_arrived - @kernel.taps_finished
  claim every at in 0..@waiting.size {
    @waiting.items()[at].tap == admitted(@offered, @run.admissions)[@kernel.taps_finished + at]
  }

  claim are_offers_of(
    @kernel.waiting_offers(),
    @waiting.items(),
    @run.finish_times.last() else 0,
    @kernel.now,
  )
  claim are_promises_held(@run, @kernel.waiting_offers())

// Only the oldest tap has had any work, which began after it arrived and the one ahead finished.
spec fn are_offers_of(offers: [Offer], waiting: [ListedTap], last_finish: Int, now: Int) -> Bool {
  opaque
  offers.size == waiting.size and last_finish <= now and every at in 0..offers.size {
    done = waiting[at].tap.work - offers[at].work_left
    now - done >= max(waiting[at].tap.arrival, last_finish) and (at == 0 or done == 0)
  }
}

// Each promise has either been kept, or is still the kernel's to keep.
spec fn are_promises_held(run: Run, offers: [Offer]) -> Bool {
  opaque
  every admission in run.admissions {
    if admission is some(told) and told.promise is some(promise) {
      at = told.number - run.finish_times.size
      if at < 0 {
        run.finish_times[told.number] <= promise
      } else {
        at < offers.size and offers[at].promise == promise
      }
    }
  }
}

// The clock may have moved on, as far as `end`, but no tap has been offered.
pub spec fn Player.follows(self, was: Player, end: Int) -> Bool {
  @offered == was.offered
    and @has_limits == was.has_limits
    and @kernel.slack_table == was.kernel.slack_table
    and @kernel.taps_arrived == was.kernel.taps_arrived
    and @kernel.taps_finished >= was.kernel.taps_finished
    and was.kernel.now <= @kernel.now <= max(was.kernel.now, end)
}

pub spec fn Player.is_bad_time(self, job: Job, needed: Int) -> Bool {
  tasks = @kernel.slack_table.tasks
  job.level < tasks.size and not (1 <= needed <= tasks[job.level].budget)
}

pub fn Player.new(take kernel: Kernel, has_limits: Bool) -> Player {
  proved require kernel.taps_arrived == 0

  Player { kernel, has_limits }
}

pub fn Player.into_run(take self) -> Run {
  proved require not @kernel.has_waiting_tap()
  claim result == old @run and result.is_valid_for(old @offered)

  take @run
}

// Offers the kernel a tap that arrives now.
pub fn Player.offer(edit self, tap: Tap) {
  proved require tap.arrival == @kernel.now,
    @has_limits or tap.limit is none,
    @offered.size < 1 << 56
  claim @offered == old @offered + [tap] and @has_limits == old @has_limits
  claim @kernel.now == old @kernel.now and @kernel.slack_table == old @kernel.slack_table

  if not @kernel.has_waiting_tap() { @stalled_since = @kernel.now }
  admission = @kernel.offer_tap(tap.work, tap.limit)
  proof one_more_admission(@run.admissions, @offered, admission, tap, @has_limits)
  if admission is not none { @waiting.push_back(ListedTap { index: @offered_count, tap }) }
  if @has_limits { @run.admissions.push(admission) }
  @offered_count += 1
  @offered = proof_only(@offered + [tap])
}

// Plays until no tap is waiting, or the time is `end`.
pub fn Player.play_until_served(edit self, end: Int, job_time: pure fn(Job) -> Int) fails RunError {
  claim @follows(old self, end)
  claim if succeeds { @kernel.now >= end or not @kernel.has_waiting_tap() }
  claim never fails :out_of_order(_)
  claim if fails :bad_job_time(job) { @is_bad_time(job, job_time(job)) }

  while @kernel.has_waiting_tap() and @kernel.now < end {
    decreases max_time - @kernel.now

    // Tasks that fill the processor could otherwise keep this loop going forever.
    if @is_starved() { fail :starved(@first_unfinished()) }
    @step(end, job_time)
  }
}

// Whether two whole cycles have passed since the taps stalled. They're counted from tick 0, because
// both policies give the taps the same time in each of those, though at different ticks.
inline fn Player.is_starved(self) -> Bool {
  cycle = @kernel.slack_table.cycle
  stalled_for = @kernel.now - @stalled_since

  // The first test only saves a division at each step.
  stalled_for >= 2 * cycle and stalled_for - @kernel.now % cycle >= 2 * cycle
}

// Plays until `time`, or until the taps so far can make no difference to the state at that time.
pub fn Player.play_until_caught_up(edit self, time: Size, job_time: pure fn(Job) -> Int)
    fails RunError {
  claim @follows(old self, time)
  claim if succeeds { @kernel.now >= time or not @kernel.has_waiting_tap() }
  claim never fails :out_of_order(_)
  claim if fails :bad_job_time(job) { @is_bad_time(job, job_time(job)) }

  @play_until_served(time, job_time)
  if @kernel.catches_up_by(time) { return }
  while @kernel.now < time and not @kernel.has_caught_up() {
    decreases time - @kernel.now

    @step(time, job_time)
  }
}

// Plays until `time`, whether or not a tap is waiting.
pub fn Player.play_until(edit self, time: Size, job_time: pure fn(Job) -> Int) fails RunError {
  claim @follows(old self, time)
  claim if succeeds { @kernel.now >= time }
  claim never fails :out_of_order(_)
  claim if fails :bad_job_time(job) { @is_bad_time(job, job_time(job)) }

  while @kernel.now < time {
    decreases time - @kernel.now

    @step(time, job_time)
  }
}

// Jumps to `time`, with the levels that a Jumper gave for it.
pub fn Player.jump_to(edit self, time: Size, levels: [Level]) {
  proved require not @kernel.has_waiting_tap(), time >= @kernel.now
  proved require are_safe(levels, @kernel.slack_table, time)
  claim @follows(old self, time) and @kernel.now == time

  @kernel.jump_to(time, levels)
}

// Carries out one decision, or as much of it as comes before `end`.
inline fn Player.step(edit self, end: Int, job_time: pure fn(Job) -> Int) fails RunError {
  proved require @kernel.now < end
  claim @follows(old self, end) and succeeds == (@kernel.now > old @kernel.now)
  claim never fails :out_of_order(_)
  claim if fails :bad_job_time(job) { @is_bad_time(job, job_time(job)) }

  match @kernel.decide().work {
    :job(job) => @run_job(job, job_time(job), end)
    :tap(_) | :idle => @run_filler(end)
  }
}

fn Player.run_job(edit self, job: Job, needed: Int, end: Int) fails RunError {
  proved require @kernel.now < end, @kernel.decide().work == :job(job)
  claim @follows(old self, end) and succeeds == (@kernel.now > old @kernel.now)
  claim never fails :out_of_order(_)
  claim if fails :bad_job_time(blamed) { blamed == job and @is_bad_time(job, needed) }

  if needed < 1 or needed > @kernel.slack_table.tasks[job.level].budget { fail :bad_job_time(job) }
  left = needed - @kernel.time_used(job.level)
  if left <= 0 { panic("a job that had finished was resumed") }
  ticks = @next_ticks(min(left, end - @kernel.now))
  @kernel.advance(ticks, is_finished: ticks == left)
}

// Runs a tap or idles. The kernel ends a tap when it has had its work.
fn Player.run_filler(edit self, end: Int) fails RunError {
  proved require @kernel.now < end, @kernel.decide().work is not :job(_)
  claim @follows(old self, end)
  claim if succeeds {
    @kernel.now > old @kernel.now
  } else {
    fails :clock_ran_out(_) and @kernel.now == old @kernel.now
  }

  oldest = @kernel.taps_finished
  @kernel.advance(@next_ticks(end - @kernel.now))
  @stalled_since = @kernel.now
  if @kernel.taps_finished > oldest {
    tap = @waiting[0].tap
    @waiting.pop_front()
    @run.finish_times.push(@kernel.now)
    @run.delays.push(@kernel.now - tap.arrival - tap.work)
  }
}

// How long to carry out the decision for, if that's to be `most` ticks or fewer.
inline fn Player.next_ticks(self, most: Int) -> Ticks fails RunError {
  proved require most > 0
  claim fails == (@kernel.now + min(@kernel.decide().ticks, most) > max_time)
  claim never panics

  ticks = min(@kernel.decide().ticks, most)
  if @kernel.now + ticks > max_time { fail :clock_ran_out(@first_unfinished()) }
  ticks
}

fn Player.first_unfinished(self) -> Size { @waiting.first()?.index else @offered_count }
