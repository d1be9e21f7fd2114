// The simulated kernel. Its caller plays the processor: it asks for a decision, does that work, and
// says how long it ran. So the kernel never knows in advance how long a job or a tap will take.
part kernel_promises, kernel_runs

import ./decisions { Decider, Decision, Job, Policy }
import ./levels { Level, are_safe, counter, counters_fit, have_slack, slack_at }
import ./offers { Offer, Offers, after_granting, after_serving }
import ./promises { background_promise, has_room, stealing_promise }
import ./proofs/queue {
  are_assured, are_queued, assured_offers_are_on_time, joining_keeps_promises,
  running_keeps_promises, serving_keeps_promises, are_within_limits, can_wait_longer,
  granting_keeps_promises, work_through,
}
import ./proofs/quotas { is_assured, later_promise_is_assured, room_takes_time }
import ./proofs/safety {
  cycle_starts_safely, quiet_time_is_slack, running_is_safe, safe_counters_fit,
  safe_levels_are_on_time, stealing_is_safe,
}
import ./slack_table { SlackTable }
import ./task { Ticks, Time, demand, free_time_rises, max_ticks, max_time }

must not panic

// What a tap is told when it joins the queue, or is granted more work. A tap with a limit will have
// finished by its promise.
pub data Admission { number: Size, promise: Time? = none }

pub type Kernel {
  // Copies of a kernel share the table, so that each core can have a kernel of its own.
  internal readonly slack_table: Frozen<SlackTable>,
  levels: List<Level>,
  decider: Decider,
  pub readonly now: Time = 0,
  // The queue of taps is the numbers from `taps_finished` up to `taps_arrived`, so it never fills.
  pub readonly taps_arrived: Size = 0,
  pub readonly taps_finished: Size = 0,
  offers: Offers = Offers(),
}
  claim @taps_finished <= @taps_arrived
  claim are_safe(@levels, @slack_table, @now) and counters_fit(@levels, @now)
  claim @decider.has_valid_cache(@levels, @now)
  claim @decider.keeps_rules(@levels, @now, oldest_tap(@taps_finished, @taps_arrived))
  claim @decider.decision.is_within(@offers)
  claim are_queued(@offers.waiting.items(), @taps_finished, @taps_arrived)
  claim are_assured(@offers.waiting.items(), @levels, @slack_table.tasks, @decider.policy, @now)
  claim are_within_limits(@offers.waiting.items(), @now)
  claim every method {
    @slack_table == old @slack_table and @decider.policy == old @decider.policy
  }

// Whatever its caller does, a kernel leaves each task's next job enough time before its deadline
// for the rest of its budget, and no counter is below zero.
pub proof fn Kernel.is_never_late(self) {
  claim @levels.size == @slack_table.tasks.size
  claim every index, task in @slack_table.tasks {
    @now + @levels[index].budget_left <= @levels[index].job * task.period + task.deadline
  }

  claim every index in 0..@levels.size { counter(@levels, index, @now) >= 0 }

  safe_levels_are_on_time(@levels, @slack_table, @now)
}

// The offered taps that haven't finished, oldest first.
internal spec fn Kernel.waiting_offers(self) -> [Offer] { @offers.waiting.items() }

// Whatever its caller does, a kernel leaves each tap enough time before its promise for the rest of
// its work.
pub proof fn Kernel.keeps_promises(self) {
  claim every offer in @waiting_offers() {
    if offer.promise is some(promise) { @now + offer.work_left <= promise }
  }

  assured_offers_are_on_time(@waiting_offers(), @levels, @slack_table.tasks, @decider.policy, @now)
}

// No counter could be larger. After that much delay, a level's job and the budgets that the levels
// above still have to run can't be done with a tick to spare, by any `end` up to its deadline.
pub proof fn Kernel.hides_no_slack(self, index: Size, end: Int) {
  spec level = @levels[index]
  spec work_above =
    demand(@slack_table.tasks[..index], end) - @levels[..index].sum(above => above.spent)

  require index < @levels.size, @now <= end <= level.release + level.task.deadline

  claim @now + @slack(index) + work_above + level.budget_left >= end

  free_time_rises(@slack_table.tasks[..index], end, level.release + level.task.deadline)
}

pub fn Kernel.new(take slack_table: SlackTable, policy: Policy = :slack_stealing) -> Kernel {
  claim result.slack_table == slack_table and result.decider.policy == policy
  claim result.now == 0 and result.taps_arrived == 0 and result.waiting_offers().is_empty()
  claim every level in result.levels { level.job == 0 and level.budget_left == level.task.budget }

  levels = List.filled_by(slack_table.tasks.size, index => Level(slack_table, index, 0))
  proof cycle_starts_safely(levels, slack_table, 0)
  proof safe_counters_fit(levels, slack_table, 0)
  decider = Decider(policy, levels, 0)
  Kernel { slack_table: Frozen.of(slack_table), levels, decider }
}

// How long a level could be held up from now on, and still meet all its deadlines.
pub fn Kernel.slack(self, level: Size) -> Size {
  require level < @levels.size
  claim result == counter(@levels, level, @now)

  slack_at(@levels, level, @now)
}

pub fn Kernel.has_waiting_tap(self) -> Bool { @taps_finished < @taps_arrived }

// Queues a tap of unstated work that arrives now, and returns its number.
pub inline fn Kernel.add_tap(edit self) -> ignorable Size {
  require @taps_arrived < 1 << 56
  claim result == old @taps_arrived and @taps_arrived == result + 1
  claim @taps_finished == old @taps_finished and @now == old @now and @levels == old @levels
  claim @waiting_offers() == (old self).waiting_offers()
  claim never allocates

  number = @taps_arrived
  @taps_arrived += 1
  if number == @taps_finished { @decider.update(@levels, @now, number, @offers) }
  number
}

// Queues a tap that arrives now, and needs at most `work` ticks. If it can't be promised to finish
// within its `limit`, it's turned away instead: this returns none, and changes nothing.
pub fn Kernel.offer_tap(edit self, work: Ticks, limit: Ticks? = none) -> Admission? {
  require @taps_arrived < 1 << 56

  claim if result is some(Admission { number, promise }) {
    latest = min(@now + (limit else max_time), max_time)
    number == old @taps_arrived
      and @taps_arrived == number + 1
      and @waiting_offers()
        == (old self).waiting_offers() + [Offer { number, work_left: work, promise, latest }]
      and (promise is none) == (limit is none)
  } else {
    limit is not none and identical(self, old self)
  }

  claim if limit is some(ticks) { (old self).is_fair(result?.promise, work, ticks) }
  claim @taps_finished == old @taps_finished and @now == old @now and @levels == old @levels

  var offer = Offer { number: @taps_arrived, work_left: work, promise: none, latest: max_time }
  if limit is some(ticks) {
    has_unstated_work = @offers.waiting.size < @taps_arrived - @taps_finished
    if has_unstated_work { return none }
    offer.latest = min(@now + ticks, max_time)
    offer.promise = try @promise(@offers.total_work + work, offer.latest)
  }

  proof joining_keeps_promises(
    @waiting_offers(),
    offer,
    @levels,
    @slack_table.tasks,
    @decider.policy,
    @now,
  )
  @offers.push(offer)
  @taps_arrived += 1
  if offer.number == @taps_finished { @decider.update(@levels, @now, offer.number, @offers) }
  Admission { number: offer.number, promise: offer.promise }
}

// Asks for `work` more ticks for the oldest tap, and returns its number and any new promise. It has
// to have been offered with its work, still meet its limit, and break no promise to a tap behind
// it. Otherwise the request is refused: this returns none, and changes nothing.
pub fn Kernel.extend_tap(edit self, number: Int, work: Ticks) -> Admission? {
  spec offers = (old self).waiting_offers()

  // A grant only changes the oldest tap, so every other keeps the promise that it was told.
  claim if result is some(Admission { number: granted, promise }) {
    granted == number
      and (old self).can_take_more(number, work)
      and @waiting_offers() == after_granting(offers, work, promise)
      and (promise is none) == (offers[0].promise is none)
      and (promise is none
        or (old self).is_fair_promise(promise, offers[0].work_left + work, offers[0].latest))
  } else {
    identical(self, old self) and (not @can_take_more(number, work) or @may_be_late_with(work))
  }

  claim @taps_arrived == old @taps_arrived and @taps_finished == old @taps_finished
  claim @now == old @now and @levels == old @levels

  oldest = try @offers.waiting.first()
  if number != @taps_finished or number != oldest.number { return none }
  work_left = try Ticks.of(oldest.work_left + work)
  var admission = Admission { number }
  if oldest.promise is not none { admission.promise = try @promise(work_left, oldest.latest) }
  if not @can_delay_others(work) { return none }

  proof granting_keeps_promises(
    offers, @levels, @slack_table.tasks, @decider.policy, @now, number, @taps_arrived, work,
    admission.promise,
  )
  @offers.extend(work, admission.promise)
  @decider.update(@levels, @now, admission.number, @offers)
  admission
}

// This takes constant time, since the pass over the levels is made as the clock moves.
pub fn Kernel.decide(self) -> Decision {
  // A waiting tap runs whenever every level has slack left, and for no longer than any of them has.
  claim if @taps_finished < @taps_arrived and @decider.policy is :slack_stealing {
    if every index in 0..@levels.size { counter(@levels, index, @now) > 0 } {
      result.work is :tap(_)
        and every index in 0..@levels.size { result.ticks <= counter(@levels, index, @now) }
    }
  }

  // A tap never holds up a ready job with slack that a level doesn't have.
  claim if result.work is :tap(_) and (any level in @levels { level.release <= @now }) {
    every index in 0..@levels.size { result.ticks <= counter(@levels, index, @now) }
  }

  // No decision gives an offered tap more than its work.
  claim if result.work is :tap(number) {
    every offer in @waiting_offers() { offer.number != number or result.ticks <= offer.work_left }
  }

  // Only the oldest tap that's waiting ever runs.
  claim if result.work is :tap(number) { number == @taps_finished and number < @taps_arrived }

  // A job only runs once it's been released, within its budget, and while no more urgent one is
  // ready. So its decision ends by the next release of one.
  claim if result.work is :job(Job { level, number }) {
    level < @levels.size
      and number == @levels[level].job
      and @levels[level].release <= @now
      and result.ticks <= @levels[level].budget_left
      and every above in 0..level { @levels[above].release >= @now + result.ticks }
  }

  // The processor never idles while a job is ready or a tap is waiting, and a tap in the background
  // never runs while a job is ready.
  claim if result.work is :idle { not @has_waiting_tap() }
  claim if result.work is :idle or (result.work is :tap(_) and @decider.policy is :background) {
    every level in @levels { level.release >= @now + result.ticks }
  }

  claim never allocates

  @decider.decision
}

// Carries out the current decision for some of its ticks. `is_finished` says that they completed
// the tap or the job. A job also ends when it has used its whole budget, and an offered tap when it
// has had all its work, so neither can overrun.
pub inline fn Kernel.advance(edit self, ticks: Ticks, is_finished: Bool = false) {
  require ticks <= @decide().ticks, @now + ticks <= max_time

  // A tap leaves the queue exactly when it was running, and has finished or had all its work.
  spec is_done = is_finished or (old @offers).work_left(old @taps_finished) == ticks

  claim @taps_finished == old @taps_finished + Int(is_done and (old self).decide().work is :tap(_))
  claim @taps_arrived == old @taps_arrived and @now == old @now + ticks

  // Only the tap that ran has less work left, and no tap waits or ends after its promise.
  spec offers = (old self).waiting_offers()

  claim @waiting_offers()
    == if (old self).decide().work is :tap(number) {
      after_serving(offers, number, ticks, is_done)
    } else {
      offers
    }

  claim every offer in offers {
    if offer.promise is some(promise) { @now <= promise }
  }

  // Only the job that ran uses any budget. It ends exactly when it has finished or has none left.
  claim every index, was in old @levels {
    level = @levels[index]
    has_run = (old self).decide().work is :job(job) and job.level == index
    if not has_run {
      level == was
    } else if is_finished or ticks == was.budget_left {
      level.job == was.job + 1 and level.budget_left == was.task.budget
    } else {
      level.job == was.job and level.budget_left == was.budget_left - ticks
    }
  }

  claim never allocates

  spec before = @levels
  proof safe_levels_are_on_time(@levels, @slack_table, @now)
  proof if @decider.decision.work is not :job(_) {
    quiet_time_is_slack(@levels, @slack_table, @now, ticks)
    stealing_is_safe(@levels, @slack_table, @now, ticks)
  }

  proof assured_offers_are_on_time(offers, @levels, @slack_table.tasks, @decider.policy, @now)
  proof if @decider.decision.work is :tap(number) {
    serving_keeps_promises(
      offers, @levels, @slack_table.tasks, @decider.policy, @now, number, @taps_arrived, ticks,
      is_done,
    )
  }

  @now += ticks
  match @decider.decision.work {
    :job(Job { level, .. }) => {
      is_over = @levels[level].run(ticks, is_finished, @slack_table.rows[level].gains, @now)
      proof running_is_safe(before, @slack_table, old @now, level, ticks, is_over, @levels[level])
      proof running_keeps_promises(
        offers,
        before,
        @slack_table,
        @decider.policy,
        old @now,
        level,
        ticks,
        @levels[level],
      )
      proof assured_offers_are_on_time(offers, @levels, @slack_table.tasks, @decider.policy, @now)
      if is_over { @decider.note_job_end(level) }
    }
    :tap(number) => if @offers.serve(number, ticks, is_finished) { @taps_finished += 1 }
    :idle => {}
  }

  proof safe_counters_fit(@levels, @slack_table, @now)
  @decider.update(@levels, @now, oldest_tap(@taps_finished, @taps_arrived), @offers)
}

// The number of the tap at the head of the queue. This isn't a method, since `advance` needs it
// while the kernel's claims don't hold.
inline fn oldest_tap(taps_finished: Size, taps_arrived: Size) -> Size? {
  if taps_finished < taps_arrived { taps_finished } else { none }
}
