// Makes a Run by playing every decision that could make a difference to a tap, on one core. It only
// jumps over the jobs that can't. This is slow, but it works for any set, and stops at the first
// thing that goes wrong.
import ./decisions { Job, Policy }
import ./jumper { Jumper, Landing }
import ./kernel { Kernel }
import ./player { Player }
import ./run { Run, RunError, Tap, arrive_in_order, have_limits }
import ./slack_table { SlackTable }
import ./task { Time }

pub fn replay(
  slack_table: SlackTable,
  policy: Policy,
  taps: [Tap],
  job_time: pure fn(Job) -> Int,
) -> Run fails RunError {
  proved require arrive_in_order(taps)
  claim if succeeds { result.is_valid_for(taps) }
  claim never fails :out_of_order(_)
  claim if fails :bad_job_time(job) {
    job.level < slack_table.tasks.size
      and not (1 <= job_time(job) <= slack_table.tasks[job.level].budget)
  }

  var player = Player(Kernel(slack_table, policy), have_limits(taps))
  var jumper = Jumper(slack_table), landing = Landing()
  for at, tap in taps {
    invariant player.offered == taps[..at] and player.has_limits == have_limits(taps)
    invariant player.kernel.now == if at == 0 { 0 } else { taps[at - 1].arrival }

    reach(edit player, edit jumper, edit landing, tap.arrival, job_time)
    player.offer(tap)
  }

  player.play_until_served(Int.max_value(), job_time)
  player.into_run()
}

// Moves on to `time`. Once no tap is waiting, it jumps over any whole cycles, and then over the
// jobs of the last one that are too early to make a difference.
fn reach(
  edit player: Player,
  edit jumper: Jumper,
  edit landing: Landing,
  time: Size,
  job_time: pure fn(Job) -> Int,
) fails RunError {
  proved require jumper.slack_table == player.kernel.slack_table
  claim player.follows(old player, time)
  claim if succeeds { player.kernel.now >= time }
  claim never fails :out_of_order(_)
  claim if fails :bad_job_time(job) { player.is_bad_time(job, job_time(job)) }

  player.play_until_served(time, job_time)
  cycle_start = time - time % jumper.slack_table.cycle
  if player.kernel.now < cycle_start {
    jumper.land_at_cycle_start(edit landing, cycle_start)
    player.jump_to(cycle_start, landing.levels)
  }

  if replay_start(jumper.slack_table, player.kernel.now, time) is some(start) {
    player.play_until_caught_up(start, job_time)
    if player.kernel.now < start {
      jumper.prepare()
      jumper.land_idle_at(edit landing, start)
      player.jump_to(start, landing.levels)
    }
  }

  player.play_until(time, job_time)
}

// A gap of up to this many of the first task's periods is quicker to play than to skip.
const periods_worth_playing = 16

// A time from which to play the jobs, so as to reach the state that they have at `time` with no
// taps, however long the earlier ones took. Returns none if they should be played from `now`.
inline fn replay_start(slack_table: SlackTable, now: Time, time: Size) -> Size? {
  claim if result is some(start) { now < start <= time }
  claim never panics

  // However the jobs fall, no busy spell is longer.
  earliest = time - slack_table.longest_spell()
  first = try slack_table.tasks.first()
  if now >= max(earliest, time - periods_worth_playing * first.period) { return none }

  // A level's latest job only matters if it could be unfinished. Then so does the state of the
  // levels above at its release.
  var start = time
  for level, task in reverse slack_table.tasks {
    age = start % task.period
    if age < slack_table.response_times[level] { start -= age }
    if start <= max(earliest, now) { break }
  }

  start = max(start, earliest)
  if start > now { start } else { none }
}
