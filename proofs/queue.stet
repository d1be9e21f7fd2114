// Why every promise in a kernel's queue stays assured, as taps join it or get more work, and the
// clock moves.
import ../decisions { Policy }
import ../levels { Level, are_safe, have_slack, may_run }
import ../offers { Offer, after_granting, after_serving }
import ../slack_table { SlackTable }
import ../task { Task, Ticks, Time, max_ticks }
import ./quotas { is_assured, running_keeps_promise, serving_keeps_promise }

// The offers are some of the taps in `first..end`, in order. Only offers are ahead of a promise.
pub spec fn are_queued(offers: [Offer], first: Int, end: Int) -> Bool {
  opaque
  every at, offer in offers {
    first + at <= offer.number <= end - (offers.size - at)
      and (offer.promise is none or offer.number == first + at)
      and every ahead in 0..at { offers[ahead].number - ahead <= offer.number - at }
  }
}

// Each promise meets its tap's limit, which began no later than now.
pub spec fn are_within_limits(offers: [Offer], now: Int) -> Bool {
  opaque
  every offer in offers {
    if offer.promise is some(promise) { promise <= offer.latest <= now + max_ticks }
  }
}

// The work that one offer and those ahead of it have left.
pub spec fn work_through(offers: [Offer], at: Int) -> Int {
  offers[..at + 1].sum(offer => offer.work_left)
}

pub spec fn are_assured(
  offers: [Offer],
  levels: [Level],
  tasks: [Task],
  policy: Policy,
  now: Int,
) -> Bool {
  opaque
  every at in 0..offers.size {
    if offers[at].promise is some(promise) {
      is_assured(levels, tasks, policy, now + work_through(offers, at), promise)
    }
  }
}

// Each promise leaves time for all the work up to its own tap's.
pub proof fn assured_offers_are_on_time(
  offers: [Offer],
  levels: [Level],
  tasks: [Task],
  policy: Policy,
  now: Int,
) {
  require are_assured(offers, levels, tasks, policy, now)
  claim every at in 0..offers.size {
    if offers[at].promise is some(promise) {
      now + max(offers[0].work_left, offers[at].work_left) <= promise
    }
  } by {
    (soonest, promise) = (now + work_through(offers, at), offers[at].promise else 0)
    serving_keeps_promise(levels, tasks, policy, soonest, soonest, promise)
  }
}

pub proof fn joining_keeps_promises(
  offers: [Offer],
  last: Offer,
  levels: [Level],
  tasks: [Task],
  policy: Policy,
  now: Int,
) {
  spec soonest = now + offers.sum(offer => offer.work_left) + last.work_left

  require are_assured(offers, levels, tasks, policy, now)
  require if last.promise is some(promise) { is_assured(levels, tasks, policy, soonest, promise) }

  claim are_assured(offers + [last], levels, tasks, policy, now)
}

// The offers in `1..count` would be assured even if the queue's work only began at `start`.
pub spec fn can_wait_longer(
  offers: [Offer],
  count: Int,
  levels: [Level],
  tasks: [Task],
  policy: Policy,
  start: Int,
) -> Bool {
  every at in 1..min(count, offers.size) {
    if offers[at].promise is some(promise) {
      is_assured(levels, tasks, policy, start + work_through(offers, at), promise)
    }
  }
}

pub proof fn granting_keeps_promises(
  offers: [Offer],
  levels: [Level],
  tasks: [Task],
  policy: Policy,
  now: Int,
  first: Int,
  end: Int,
  work: Ticks,
  promise: Time?,
) {
  spec after = after_granting(offers, work, promise)

  require offers.size > 0, offers[0].number == first, offers[0].work_left + work <= max_ticks
  require are_queued(offers, first, end)
  require can_wait_longer(offers, offers.size, levels, tasks, policy, now + work)
  require if promise is some(time) {
    is_assured(levels, tasks, policy, now + offers[0].work_left + work, time)
  }

  claim are_queued(after, first, end) and are_assured(after, levels, tasks, policy, now)

  prove every at in 0..after.size { work_through(after, at) == work_through(offers, at) + work }
}

pub proof fn serving_keeps_promises(
  offers: [Offer],
  levels: [Level],
  tasks: [Task],
  policy: Policy,
  now: Int,
  first: Int,
  end: Int,
  ticks: Ticks,
  is_over: Bool,
) {
  spec after = after_serving(offers, first, ticks, is_over)
  spec is_offer = offers.size > 0 and offers[0].number == first

  require are_queued(offers, first, end), are_assured(offers, levels, tasks, policy, now)
  require if is_offer { ticks < offers[0].work_left + Int(is_over) }

  claim are_queued(after, first + Int(is_over), end)
  claim are_assured(after, levels, tasks, policy, now + ticks)

  prove every at in 0..after.size {
    if after[at].promise is some(promise) {
      is_assured(levels, tasks, policy, now + ticks + work_through(after, at), promise)
    }
  } by {
    (was, promise) = (at + Int(is_over), after[at].promise else 0)
    prove is_offer and offers[was].promise == promise
    if is_over {
      prove after[..at + 1] == offers[1..at + 2]
      prove work_through(after, at) == work_through(offers, was) - offers[0].work_left
    } else {
      prove after[1..at + 1] == offers[1..at + 1]
    }

    sooner = now + ticks + work_through(after, at)
    serving_keeps_promise(levels, tasks, policy, now + work_through(offers, was), sooner, promise)
  }
}

pub proof fn running_keeps_promises(
  offers: [Offer],
  levels: [Level],
  slack_table: SlackTable,
  policy: Policy,
  now: Int,
  running: Int,
  ticks: Int,
  next: Level,
) {
  spec was = levels[running]
  spec after = levels.with_item_at(running, next)

  require are_safe(levels, slack_table, now), may_run(levels, running, now, ticks)
  require offers.is_empty() or policy is :background or not have_slack(levels, now, 1)
  require next.task == was.task, next.job >= was.job
  require ticks <= next.spent - was.spent <= was.budget_left
  require are_assured(offers, levels, slack_table.tasks, policy, now)

  claim are_assured(offers, after, slack_table.tasks, policy, now + ticks)

  prove every at in 0..offers.size {
    if offers[at].promise is some(promise) {
      is_assured(after, slack_table.tasks, policy, now + ticks + work_through(offers, at), promise)
    }
  } by {
    (soonest, promise) = (now + work_through(offers, at), offers[at].promise else 0)
    running_keeps_promise(levels, slack_table, policy, now, running, ticks, next, soonest, promise)
  }
}
