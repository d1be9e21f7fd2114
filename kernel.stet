// The simulated kernel. Its caller plays the processor: it asks for a decision, does that work, and
// says how long it ran. So the kernel never knows in advance how long a job or a tap will take.
import ./slack_table { SlackTable }
import ./task { Task, Ticks, max_ticks }

// A waiting tap runs either whenever every level has slack, or only when no job is ready.
pub type Policy = slack_stealing | background

// Taps are numbered from 0 as they arrive, and each level's jobs from 0 as they're released.
pub data Job { level: Size, number: Size }
pub type Work = tap(Size) | job(Job) | idle

// What to run now, and for how long at most. A tap that arrives meanwhile may change it.
pub data Decision { work: Work, ticks: Ticks }

// A level's slack counter, and its next unfinished job. That job is ready from the time `release`,
// so the kernel has nothing to do when a job is released.
type Level { slack: Size, job: Size, release: Int, budget_left: Ticks, table_index: Size }

// All that a decision needs to know about the levels. The job at `ready_level` is the most urgent
// one, and nothing ends it or takes its place before the time `changes_at`.
type Outlook { least_slack: Size, ready_level: Size?, changes_at: Int }

pub type Kernel {
  slack_table: SlackTable,
  policy: Policy,
  levels: List<Level>,
  outlook: Outlook,
  pub readonly now: Int = 0,
  // The queue of taps is the numbers from `taps_finished` up to `taps_arrived`, so it never fills.
  pub readonly taps_arrived: Size = 0,
  pub readonly taps_finished: Size = 0,
}
  claim @taps_finished <= @taps_arrived
  claim @outlook.describes(@levels, @now)

pub fn Kernel.new(take slack_table: SlackTable, policy: Policy = :slack_stealing) -> Kernel {
  levels = List.filled_by(slack_table.tasks.size, index => Level(slack_table, index, 0))
  outlook = Outlook.of(levels, 0)
  Kernel { slack_table, policy, levels, outlook }
}

// How long a level could be held up from now on, and still meet all its deadlines.
pub fn Kernel.slack(self, level: Size) -> Size {
  require level < @levels.size

  @levels[level].slack
}

pub fn Kernel.has_waiting_tap(self) -> Bool { @taps_finished < @taps_arrived }

// Queues a tap that arrives now, and returns its number.
pub fn Kernel.add_tap(edit self) -> ignorable Size {
  claim result == old @taps_arrived and @taps_arrived == result + 1
  claim @taps_finished == old @taps_finished
  claim never allocates

  @taps_arrived += 1
  @taps_arrived - 1
}

// This takes constant time, since the pass over the levels is made as the clock moves.
pub fn Kernel.decide(self) -> Decision {
  // A waiting tap runs whenever every level has slack left, and for no longer than any of them has.
  claim if @taps_finished < @taps_arrived and @policy is :slack_stealing {
    if every level in @levels { level.slack > 0 } {
      result.work is :tap(_) and every level in @levels { result.ticks <= level.slack }
    }
  }

  // A tap never holds up a ready job with slack that a level doesn't have.
  claim if result.work is :tap(_) and (any level in @levels { level.release <= @now }) {
    every level in @levels { result.ticks <= level.slack }
  }

  // Only the oldest tap that's waiting ever runs.
  claim if result.work is :tap(number) { number == @taps_finished and number < @taps_arrived }
  claim never allocates

  if @has_waiting_tap() and @policy is :slack_stealing and @outlook.least_slack > 0 {
    return Decision { work: :tap(@taps_finished), ticks: @outlook.least_slack }
  }

  work: Work = if @outlook.ready_level is some(level) {
    :job(Job { level, number: @levels[level].job })
  } else if @has_waiting_tap() {
    :tap(@taps_finished)
  } else {
    :idle
  }

  Decision { work, ticks: @outlook.changes_at - @now }
}

// Carries out the current decision for some of its ticks. `is_finished` says that they completed
// the tap or the job. A job also ends when it has used its whole budget, so it can't overrun.
pub fn Kernel.advance(edit self, ticks: Ticks, is_finished: Bool = false) {
  require ticks <= @decide().ticks

  // A tap leaves the queue exactly when it was running and has finished.
  claim @taps_finished
    == old @taps_finished + Int(is_finished and (old self).decide().work is :tap(_))
  claim @taps_arrived == old @taps_arrived
  claim never allocates

  work = @decide().work
  @now += ticks
  var delayed_levels = @levels.size, reclaimed = 0
  match work {
    :job(job) => {
      delayed_levels = job.level
      edit level = @levels[job.level]
      unused = level.budget_left - ticks
      if is_finished or unused == 0 {
        reclaimed = unused
        level.end_job(@slack_table.tasks[job.level], @slack_table.rows[job.level].gains, @now)
      } else {
        level.budget_left = unused
      }
    }
    :tap(_) => if is_finished { @taps_finished += 1 }
    :idle => {}
  }

  @outlook = settle(edit @levels, @now, delayed_levels, ticks, reclaimed)
}

// Jumps to the start of the cycle that holds `time`, or returns false if that isn't ahead. No job
// outlasts its cycle, so every cycle starts in the same state, whatever happened before it.
internal fn Kernel.skip_to_cycle_of(edit self, time: Size) -> Bool {
  require not @has_waiting_tap()

  start = time - time % @slack_table.cycle
  if start <= @now { return false }
  @now = start
  for index in 0..@levels.size { @levels[index] = Level(@slack_table, index, start) }
  @outlook = Outlook.of(@levels, start)
  true
}

// The one pass over the levels, which updates their counters and prepares the next decision.
//
// The first `delayed_levels` lose the ticks that have passed, since those went to a tap, a lower
// job or nothing. The others had set aside the whole budget of the job that ran, so they lose
// nothing, and gain the `reclaimed` part that it didn't need.
fn settle(
  edit levels: [Level],
  now: Int,
  delayed_levels: Size,
  ticks: Ticks,
  reclaimed: Size,
) -> Outlook {
  claim result.describes(levels, now)

  var outlook = Outlook(now)
  for index in reverse 0..levels.size {
    levels[index].slack += if index < delayed_levels { -ticks } else { reclaimed }
    outlook.include(index, levels[index], now)
  }

  outlook
}

// A level at the start of a cycle.
fn Level.new(slack_table: SlackTable, index: Size, start: Size) -> Level {
  task = slack_table.tasks[index]
  Level {
    slack: slack_table.rows[index].initial,
    job: start / task.period,
    release: start,
    budget_left: task.budget,
    table_index: 0,
  }
}

// Moves on to the next job, whose later deadline brings more slack.
fn Level.end_job(edit self, task: Task, gains: [u32], now: Int) {
  if now > @release + task.deadline { panic("an accepted job missed its deadline") }

  @slack += gains[@table_index]
  @table_index = if @table_index + 1 < gains.size { @table_index + 1 } else { 0 }
  @job += 1
  @release += task.period
  @budget_left = task.budget
}

fn Outlook.of(levels: [Level], now: Int) -> Outlook {
  claim result.describes(levels, now)

  var outlook = Outlook(now)
  for index, level in reverse levels { outlook.include(index, level, now) }

  outlook
}

// With no levels, a decision lasts for as long as the timer can count.
fn Outlook.new(now: Int) -> Outlook {
  Outlook { least_slack: max_ticks, ready_level: none, changes_at: now + max_ticks }
}

// Levels have to be included from the lowest priority up, so that a ready job replaces whatever the
// levels below it have said.
fn Outlook.include(edit self, index: Size, level: Level, now: Int) {
  @least_slack = min(@least_slack, level.slack)
  if level.release <= now {
    @ready_level = index
    @changes_at = now + level.budget_left
  } else {
    @changes_at = min(@changes_at, level.release)
  }
}

// `least_slack` is the smallest of the counters, or `max_ticks` if they're all larger, and there's
// a `ready_level` exactly when some job is ready.
spec fn Outlook.describes(self, levels: [Level], now: Int) -> Bool {
  (every level in levels { @least_slack <= level.slack })
    and (@least_slack == max_ticks or any level in levels { @least_slack == level.slack })
    and (@ready_level is none) == (every level in levels { level.release > now })
}
