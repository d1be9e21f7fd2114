// The rules by which a kernel gives a tap its promise, and grants a request for more work.
// promises.stet works out the ticks.
part of kernel

// Whether a tap that's offered now may be given this promise, or be turned away if it's none.
internal spec fn Kernel.is_fair(self, promise: Time?, work: Int, limit: Int) -> Bool {
  if @waiting_offers().size < @taps_arrived - @taps_finished { return promise is none }

  all_work = @waiting_offers().sum(offer => offer.work_left) + work
  @is_fair_promise(promise, all_work, min(@now + limit, max_time))
}

// Whether this may be the promise for the next `all_work` ticks of taps, which have to be done by
// `latest`.
spec fn Kernel.is_fair_promise(self, promise: Time?, all_work: Int, latest: Int) -> Bool {
  // With the slack for all the work, no job will run first.
  is_covered = @decider.policy is :slack_stealing and have_slack(@levels, @now, all_work)
  if is_covered and @now + all_work <= latest {
    return promise is some(end) and end == @now + all_work
  }

  // Otherwise background service couldn't have finished it any sooner, with whole budgets.
  if promise is some(end) {
    if end < @now or end > latest { return false }
    if @decider.policy is :background
        and not has_room(@levels, @slack_table.tasks, @now, all_work, end) {
      return false
    }
  }

  every end in @now..(promise else latest + 1) {
    not has_room(@levels, @slack_table.tasks, @now, all_work, end)
  }
}

// A tick by which the taps will have had `all_work` more ticks, or none if it's after `latest`.
// That only ends the search early, and never changes a promise that meets it.
fn Kernel.promise(self, all_work: i128, latest: Time) -> Time? {
  proved require all_work >= 1, latest <= @now + max_ticks
  claim @is_fair_promise(result, all_work, latest)
  claim if result is some(promise) {
    is_assured(@levels, @slack_table.tasks, @decider.policy, @now + all_work, promise)
  }

  proof room_takes_time(@levels, @slack_table, @now, all_work)
  if all_work > latest - @now { return none }

  match @decider.policy {
    :slack_stealing => stealing_promise(@levels, @slack_table, @now, Int(all_work), latest)
    :background => background_promise(@levels, @slack_table, @now, Int(all_work), latest)
  }
}

// Whether this is the oldest unfinished tap, its work was stated, and the sum isn't too large.
spec fn Kernel.can_take_more(self, number: Int, work: Int) -> Bool {
  oldest = @waiting_offers().first() else return false
  number == @taps_finished and number == oldest.number and oldest.work_left + work <= max_ticks
}

// Whether that much more work could take the oldest tap past its limit, or another past its
// promise.
spec fn Kernel.may_be_late_with(self, work: Int) -> Bool {
  any at, offer in @waiting_offers() {
    latest = if at == 0 { offer.latest } else { offer.promise else 0 }
    offer.promise is not none
      and @is_fair_promise(none, work_through(@waiting_offers(), at) + work, latest)
  }
}

// Whether every tap behind the oldest could still be given its promise, with more work ahead of it.
fn Kernel.can_delay_others(self, work: Ticks) -> Bool {
  spec offers = @waiting_offers()

  claim if result {
    can_wait_longer(offers, offers.size, @levels, @slack_table.tasks, @decider.policy, @now + work)
  } else {
    @may_be_late_with(work)
  }

  if not @offers.have_later_promise() { return true }

  var all_work = i128(work)
  for at, offer in @offers.waiting {
    // The taps so far keep their promises, as if the added work came before all of theirs.
    invariant can_wait_longer(offers, at, @levels, @slack_table.tasks, @decider.policy, @now + work)

    all_work += offer.work_left
    prove all_work == work + work_through(offers, at)
    if at > 0 and offer.promise is some(promise) {
      end = @promise(all_work, promise) else return false
      proof later_promise_is_assured(
        @levels,
        @slack_table.tasks,
        @decider.policy,
        @now + all_work,
        end,
        promise,
      )
    }
  }

  true
}
