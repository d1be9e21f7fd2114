// Works out when taps with no limits finish, without playing the schedule between them.
//
// A burst is a run of taps in which each arrives before background service has finished the one
// ahead. When a burst ends there's no work of any kind left, so the jobs then carry on as if there
// had never been a tap, and the next burst depends on nothing but their times.
import parallel
import ./decisions { Job, Policy }
import ./jumper { Jumper, Landing }
import ./levels { Level, Outlook, are_safe, counter, have_slack, may_run, survey }
import ./proofs/safety {
  running_is_safe, safe_counters_fit, safe_levels_are_on_time, stealing_is_safe,
}
import ./run { Run, Tap, finish_in_order }
import ./slack_table { SlackTable }
import ./task { Ticks, Time, max_time }
import ./workload { Obstacle, Workload, checked_time, time_after }

// When each tap finishes under each policy. Only a policy that was asked for has the true times.
pub data FinishTimes { slack_stealing: List<Int>, background: List<Int> }

// The number of taps that one core serves at a time.
pub type PartSize = Size where it > 0

// Returns none if it meets an Obstacle. The set has to leave some time free, and fit in a Workload.
pub fn FinishTimes.of(
  slack_table: SlackTable,
  policies: [Policy],
  taps: [Tap],
  job_time: pure fn(Job) -> Int,
  part_size: PartSize = 64,
) -> FinishTimes? {
  claim if result is some(times) {
    times.slack_stealing.size == taps.size and times.background.size == taps.size
  }

  steals = policies.has(:slack_stealing)
  var jumper = Jumper(slack_table)
  if steals { jumper.prepare() }
  plan = Plan {
    slack_table,
    steals,
    jumper,
    horizon: if policies.has(:background) { Int.max_value() } else { taps.last()?.arrival else 0 },
  }

  var slack_stealing = List.filled(taps.size, 0), background = List.filled(taps.size, 0)
  plan.serve_in_parts(taps, part_size, edit slack_stealing, edit background, job_time) catch _ {
    return none
  }

  FinishTimes { slack_stealing, background }
}

// Each burst's taps are proved to finish in order, but not that it ends before the next begins. So
// this checks the order of them all.
pub fn run_of(taps: [Tap], take finish_times: List<Int>) -> Run {
  require finish_times.size == taps.size
  claim result.has_valid_times_for(taps) and result.finish_times == finish_times
  claim result.admissions.is_empty()

  var delays = List.filled(taps.size, 0), previous = 0
  for at, tap in taps {
    end = finish_times[at]
    if end < tap.arrival + tap.work or end - tap.work < previous {
      panic("a tap finished out of turn")
    }

    delays[at] = end - tap.arrival - tap.work
    previous = finish_times[at]
  }

  Run { finish_times, delays }
}

// What all the bursts of a run share.
type Plan {
  slack_table: read SlackTable,
  // Whether slack stealing is wanted. Only that needs the levels.
  steals: Bool,
  jumper: Jumper,
  // Background service isn't followed past this time. If it's only wanted for finding the bursts,
  // that's the last arrival, so that `job_time` isn't asked about jobs after the run has ended.
  horizon: Int,
}
  claim @jumper.slack_table == @slack_table
  claim if @steals { @jumper.is_prepared() }

// Fills in the taps' finish times, on all cores. Each part of the list is served as if a burst
// began with it. A burst that turns out to span several parts is then served again, whole.
fn Plan.serve_in_parts(
  self,
  taps: [Tap],
  part_size: PartSize,
  edit slack_stealing: [Int],
  edit background: [Int],
  job_time: pure fn(Job) -> Int,
) fails Obstacle {
  require slack_stealing.size == taps.size, background.size == taps.size

  parallel.each_index(taps.size.ceil_div(part_size), part => {
    start = part * part_size
    own = taps[start..min(start + part_size, taps.size)]
    _ = @serve(
      own,
      own.size,
      edit slack_stealing.chunk_up_to(part, part_size),
      edit background.chunk_up_to(part, part_size),
      job_time,
      is_guess: true,
    )
  })

  var correct_count = 0
  for start in part_size..taps.size by part_size {
    if start > correct_count and taps[start].arrival < background[start - 1] {
      correct_count = @serve_burst_of(start, taps, edit slack_stealing, edit background, job_time)
    }
  }

  // The parts steal no slack for a burst that outlasts the horizon, which only the last one can.
  if correct_count < taps.size and background[taps.size - 1] > @horizon {
    _ = @serve_burst_of(taps.size - 1, taps, edit slack_stealing, edit background, job_time)
  }
}

// Serves the whole burst that holds the tap at `index`, and returns the index after its last tap.
// The background times before `index` have to be right already.
fn Plan.serve_burst_of(
  self,
  index: Size,
  taps: [Tap],
  edit slack_stealing: [Int],
  edit background: [Int],
  job_time: pure fn(Job) -> Int,
) -> Size fails Obstacle {
  require index < taps.size, slack_stealing.size == taps.size, background.size == taps.size

  var first = index
  while first > 0 and taps[first].arrival < background[first - 1] { first -= 1 }
  first + @serve(taps[first..], 1, edit slack_stealing[first..], edit background[first..], job_time)
}

// Serves whole bursts until at least `count` taps have finished, and returns how many have.
//
// `is_guess` says that the first tap may really be in the middle of a burst. A tap that steals
// sooner can finish later, so a guess could ask about jobs after the real run has ended. It steals
// nothing for a burst that outlasts the horizon.
fn Plan.serve(
  self,
  taps: [Tap],
  count: Size,
  edit slack_stealing: [Int],
  edit background: [Int],
  job_time: pure fn(Job) -> Int,
  is_guess: Bool = false,
) -> Size fails Obstacle {
  require count <= taps.size, slack_stealing.size == taps.size, background.size == taps.size
  claim if succeeds { count <= result <= taps.size }

  var workload = Workload(@slack_table), landing = Landing(), first = 0
  while first < count {
    invariant workload.is_of(@slack_table.tasks) and 0 <= first <= taps.size
    invariant first == taps.size or workload.reached <= taps[first].arrival
    decreases count - first

    rest = taps[first..]
    free = workload.jump_to(rest[0].arrival, job_time)
    if @steals { @jumper.land_with(edit landing, workload) }
    size = @serve_in_background(edit workload, free, rest, edit background[first..], job_time)
    if @steals and not (is_guess and background[first + size - 1] > @horizon) {
      @steal_slack(edit landing.levels, rest[..size], edit slack_stealing[first..], job_time)
    }

    first += size
  }

  first
}

// Serves the burst that the taps begin with, and returns its size. The jobs have left `free` ticks
// before it begins, and each tap finishes when they've left enough more.
fn Plan.serve_in_background(
  self,
  edit workload: Workload,
  free: Int,
  taps: [Tap],
  edit finish_times: [Int],
  job_time: pure fn(Job) -> Int,
) -> Size fails Obstacle {
  require taps.size > 0, finish_times.size == taps.size
  proved require workload.is_of(@slack_table.tasks), workload.reached == taps[0].arrival
  claim if succeeds { workload.is_of(@slack_table.tasks) }
  claim if succeeds { 0 < result <= taps.size }
  claim if succeeds and result < taps.size { workload.reached <= taps[result].arrival }

  var now: Time = taps[0].arrival, wanted = free
  for index, tap in taps {
    if index > 0 and tap.arrival >= now { return index }
    wanted = wanted.checked_add(tap.work) else fail Obstacle {}
    now = workload.run_until_free(wanted, time_after(now, tap.work), @horizon, job_time)
    finish_times[index] = now
  }

  taps.size
}

// Plays one burst under slack stealing, from the levels' state as it begins. This follows the same
// rule as a Kernel, but borrows the table and knows that the processor never idles.
fn Plan.steal_slack(
  self,
  edit levels: [Level],
  taps: [Tap],
  edit finish_times: [Int],
  job_time: pure fn(Job) -> Int,
) fails Obstacle {
  require taps.size > 0, finish_times.size >= taps.size
  proved require are_safe(levels, @slack_table, taps[0].arrival)
  claim if succeeds { finish_in_order(taps, finish_times[..taps.size]) }

  var now: Time = taps[0].arrival
  for index, tap in taps {
    // No job is late and no counter is below zero, as in a Kernel.
    invariant are_safe(levels, @slack_table, now)
    invariant index == 0 or now == finish_times[index - 1]

    @serve_tap(edit levels, edit now, tap, job_time)
    finish_times[index] = now
  }
}

// Runs the jobs until a tap has arrived, and then steals slack for it until it has finished.
inline fn Plan.serve_tap(
  self,
  edit levels: [Level],
  edit now: Time,
  tap: Tap,
  job_time: pure fn(Job) -> Int,
) fails Obstacle {
  proved require are_safe(levels, @slack_table, now)
  claim if succeeds {
    are_safe(levels, @slack_table, now) and now >= max(old now, tap.arrival) + tap.work
  }

  // A job only runs until the tap arrives, or while some level has no slack left.
  claim before Plan.run_job(_, state, time, limit, _) {
    limit <= tap.arrival or not have_slack(state, time, 1)
  }

  // A waiting tap isn't delayed at all if every level has the slack for it.
  claim if tap.arrival <= old now and have_slack(old levels, old now, tap.work) {
    if succeeds { now == old now + tap.work } else { old now + tap.work > max_time }
  }

  while now < tap.arrival {
    invariant if tap.arrival <= old now { now == old now and levels == old levels }
    decreases tap.arrival - now

    _ = @run_job(edit levels, edit now, tap.arrival, job_time)
  }

  var work_left = @spend_slack(levels, edit now, tap.work)
  while work_left > 0 {
    invariant are_safe(levels, @slack_table, now)
      and now + work_left >= max(old now, tap.arrival) + tap.work
    invariant work_left == 0 or not have_slack(levels, now, 1)
    invariant if tap.arrival <= old now and have_slack(old levels, old now, tap.work) {
      work_left == 0 and now == old now + tap.work
    }

    decreases max_time - now

    // There's no more slack until a job ends.
    if @run_job(edit levels, edit now, Int.max_value(), job_time) {
      work_left = @spend_slack(levels, edit now, work_left)
    }
  }
}

// Does as much of a tap's work as every counter allows, and returns what's left.
fn Plan.spend_slack(self, levels: [Level], edit now: Time, work: Ticks) -> Size fails Obstacle {
  proved require are_safe(levels, @slack_table, now)
  claim if succeeds { result <= work and now == old now + work - result }
  claim if succeeds {
    have_slack(levels, old now, work - result) and are_safe(levels, @slack_table, now)
  }

  claim if succeeds { (result == 0) == have_slack(levels, old now, work) }
  claim if succeeds { result == 0 or not have_slack(levels, now, 1) }
  claim if fails { old now + work > max_time }
  claim never panics

  proof safe_counters_fit(levels, @slack_table, now)
  (least_slack, _) = survey(levels, now)
  ticks = min(least_slack, work)
  proof stealing_is_safe(levels, @slack_table, now, ticks)
  now = time_after(now, ticks)
  work - ticks
}

// Runs the most urgent job until it ends, another takes its place or the time is `limit`. Returns
// whether it ended.
inline fn Plan.run_job(
  self,
  edit levels: [Level],
  edit now: Time,
  limit: Int,
  job_time: pure fn(Job) -> Int,
) -> Bool fails Obstacle {
  proved require are_safe(levels, @slack_table, now), now < limit
  claim if succeeds { old now < now }
  claim if succeeds { now <= limit }
  claim if succeeds { are_safe(levels, @slack_table, now) }
  claim if succeeds and not result {
    every index in 0..levels.size {
      counter(levels, index, now) <= counter(old levels, index, old now)
    }
  }

  outlook = Outlook.of(levels, 0, now)
  index = outlook.ready_level else panic("the processor was idle during a burst")
  level = levels[index]
  needed = checked_time(Job { level: index, number: level.job }, level.task.budget, job_time)
  work_left = needed - (level.task.budget - level.budget_left)
  ticks = min(work_left, min(outlook.changes_at, limit) - now)
  if ticks <= 0 { panic("a job that had finished was resumed") }
  @run_level(edit levels, edit now, index, ticks, ticks == work_left)
}

// Gives the most urgent level's job some ticks, and returns whether it's over.
fn Plan.run_level(
  self,
  edit levels: [Level],
  edit now: Time,
  index: Size,
  ticks: Int,
  is_finished: Bool,
) -> Bool fails Obstacle {
  proved require are_safe(levels, @slack_table, now), may_run(levels, index, now, ticks)
  claim if succeeds { now == old now + ticks } else { old now + ticks > max_time }
  claim are_safe(levels, @slack_table, now)
  claim never panics

  proof safe_counters_fit(levels, @slack_table, now)
  proof safe_levels_are_on_time(levels, @slack_table, now)
  now = time_after(now, ticks)
  is_over = levels[index].run(ticks, is_finished, @slack_table.rows[index].gains, now)
  proof running_is_safe(old levels, @slack_table, old now, index, ticks, is_over, levels[index])
  is_over
}
