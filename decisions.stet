// Decides what a kernel's processor should run next, and for how long.
import ./levels { JobNumber, Level, Outlook, are_quiet, counters_fit, have_slack, may_run, survey }
import ./offers { Offers }
import ./task { Ticks, Time, max_ticks }

must not panic

// A waiting tap runs either whenever every level has slack, or only when no job is ready.
pub type Policy = slack_stealing | background

// Taps are numbered from 0 as they arrive, and each level's jobs from 0 as they're released.
pub data Job { level: Size, number: JobNumber }
pub type Work = tap(Size) | job(Job) | idle

// What to run now, and for how long at most. A tap that arrives meanwhile may change it.
pub data Decision { work: Work, ticks: Ticks }

// Most jobs belong to the first few levels, which usually have the shortest periods. So what the
// rest have to say is remembered from one decision to the next.
const upper_count = 4

// Holds a kernel's current decision.
internal type Decider {
  pub readonly policy: Policy,
  // The outlook for the levels from `upper_count` on. It's out of date from its `changes_at`.
  lower: Outlook,
  pub readonly decision: Decision,
}

// Starts with the decision for when no tap is waiting.
internal inline fn Decider.new(policy: Policy, levels: [Level], now: Time) -> Decider {
  claim result.policy == policy and result.has_valid_cache(levels, now)
  claim result.keeps_rules(levels, now, none)

  var lower = Outlook.stale()
  decision = Decision.of(look_ahead(levels, edit lower, now), levels, now, :idle, Offers())
  Decider { policy, lower, decision }
}

// Prepares the next decision, in one pass over the levels. The counters only matter if a tap could
// spend them, so otherwise the pass ends at the first job that's ready.
internal inline fn Decider.update(
  edit self,
  levels: [Level],
  now: Time,
  oldest_tap: Size?,
  offers: Offers,
) {
  proved require counters_fit(levels, now), @has_valid_cache(levels, now)
  claim @policy == old @policy and @has_valid_cache(levels, now)
  claim @keeps_rules(levels, now, oldest_tap)
  claim @decision.is_within(offers)

  @decision = if oldest_tap is some(number) {
    @with_tap(levels, now, number, offers)
  } else {
    Decision.of(look_ahead(levels, edit @lower, now), levels, now, :idle, offers)
  }
}

inline fn Decider.with_tap(
  edit self,
  levels: [Level],
  now: Time,
  number: Size,
  offers: Offers,
) -> Decision {
  if @policy is :background {
    return Decision.of(look_ahead(levels, edit @lower, now), levels, now, :tap(number), offers)
  }

  (least_slack, outlook) = survey(levels, now)
  if least_slack > 0 { return Decision.fill(:tap(number), least_slack, offers) }
  Decision.of(outlook, levels, now, :tap(number), offers)
}

// This has to be called between the end of a level's job and the next `update`.
internal inline fn Decider.note_job_end(edit self, level: Size) {
  if level >= upper_count { @lower = Outlook.stale() }
}

internal spec fn Decider.has_valid_cache(self, levels: [Level], now: Int) -> Bool {
  is_right_or_stale(@lower, levels, now)
}

spec fn is_right_or_stale(lower: Outlook, levels: [Level], now: Int) -> Bool {
  lower.changes_at <= now or lower.describes(levels, upper_count, now)
}

// The outlook for all the levels. It brings `lower` up to date if it has to look that far.
inline fn look_ahead(levels: [Level], edit lower: Outlook, now: Time) -> Outlook {
  proved require is_right_or_stale(lower, levels, now)
  claim is_right_or_stale(lower, levels, now) and result.describes(levels, 0, now)

  if levels.size < upper_count { return Outlook.of(levels, 0, now) }

  upper = Outlook.of(levels[..upper_count], 0, now)
  if upper.ready_level is not none { return upper }
  if lower.changes_at <= now { lower = Outlook.of(levels, upper_count, now) }
  Outlook { ready_level: lower.ready_level, changes_at: min(upper.changes_at, lower.changes_at) }
}

// Runs the most urgent job, or the `filler` if none is ready. With no levels, a decision lasts for
// as long as the timer can count.
inline fn Decision.of(
  outlook: Outlook,
  levels: [Level],
  now: Time,
  filler: Work,
  offers: Offers,
) -> Decision {
  proved require outlook.describes(levels, 0, now)

  limit = outlook.changes_at - now
  level = outlook.ready_level else return Decision.fill(filler, min(limit, max_ticks), offers)
  job = Job { level, number: levels[level].job }
  Decision { work: :job(job), ticks: min(limit, levels[level].budget_left) }
}

// Spends ticks that no job needs. An offered tap gets no more of them than its work.
inline fn Decision.fill(work: Work, ticks: Ticks, offers: Offers) -> Decision {
  if work is :tap(number) and offers.work_left(number) is some(left) {
    return Decision { work, ticks: min(ticks, left) }
  }

  Decision { work, ticks }
}

internal spec fn Decision.is_within(self, offers: Offers) -> Bool {
  if @work is :tap(number) and offers.work_left(number) is some(left) {
    @ticks <= left
  } else {
    true
  }
}

// What `Kernel.decide` claims, which the kernel has to keep true of the decision that's prepared.
internal spec fn Decider.keeps_rules(self, levels: [Level], now: Int, oldest_tap: Size?) -> Bool {
  Decision { work, ticks } = @decision
  may_steal = oldest_tap is not none and @policy is :slack_stealing and have_slack(levels, now, 1)
  is_quiet = are_quiet(levels, 0, levels.size, now + ticks)
  match work {
    :tap(number) => oldest_tap == number
      and if may_steal { have_slack(levels, now, ticks) } else { is_quiet }
    :job(Job { level, number }) =>
      not may_steal and may_run(levels, level, now, ticks) and number == levels[level].job
    :idle => oldest_tap is none and is_quiet
  }
}
