// How a Run is made. There are three ways, which give the same answers, and only this module
// chooses among them.
import ./bursts { FinishTimes, run_of }
import ./decisions { Job, Policy }
import ./limited_bursts { play_limited_bursts }
import ./replay { replay }
import ./run { Run, RunError, Tap, arrive_in_order, have_limits }
import ./slack_table { SlackTable }
import ./workload { fits_in_workload }

// Each way is named for its module.
// - `bursts` works out each burst of taps from the recent jobs' times. No tap may have a limit.
// - `limited_bursts` drives a Kernel through each burst, so that it can turn taps away.
// - `replay` drives a Kernel through the recent jobs too.
//
// The first two use all the cores. They give up at a bad job time or the clock's end, and a replay
// then finds which failure comes first, if any.
type Way = bursts | limited_bursts | replay

fn Way.choose(slack_table: SlackTable, taps: [Tap]) -> Way {
  // Only a replay notices that a tap is starved, and can do without a Workload.
  if slack_table.is_full() or not fits_in_workload(slack_table) { return :replay }
  if have_limits(taps) { :limited_bursts } else { :bursts }
}

pub fn make_run(
  slack_table: SlackTable,
  policy: Policy,
  taps: [Tap],
  job_time: pure fn(Job) -> Int,
) -> Run fails RunError {
  check_order(taps)
  Way.choose(slack_table, taps).follow(slack_table, policy, taps, job_time)
}

// Gives the Run for slack stealing, and then the one for background service.
pub fn make_both_runs(
  slack_table: SlackTable,
  taps: [Tap],
  job_time: pure fn(Job) -> Int,
) -> (Run, Run) fails RunError {
  check_order(taps)
  var way = Way.choose(slack_table, taps)

  // Without limits the policies have the same bursts, so one pass serves both.
  if way is :bursts {
    if FinishTimes.of(slack_table, Policy.all, taps, job_time) is some(times) {
      return (run_of(taps, take times.slack_stealing), run_of(taps, take times.background))
    }

    way = :replay
  }

  (
    way.follow(slack_table, :slack_stealing, taps, job_time),
    way.follow(slack_table, :background, taps, job_time),
  )
}

// Makes a Run this way, or by a replay if this way gives up.
fn Way.follow(
  self,
  slack_table: SlackTable,
  policy: Policy,
  taps: [Tap],
  job_time: pure fn(Job) -> Int,
) -> Run fails RunError {
  proved require arrive_in_order(taps), self is not :bursts or not have_limits(taps)
  claim if succeeds { result.is_valid_for(taps) }
  claim never fails :out_of_order(_)
  claim if fails :bad_job_time(job) {
    job.level < slack_table.tasks.size
      and not (1 <= job_time(job) <= slack_table.tasks[job.level].budget)
  }

  match self {
    :bursts => if FinishTimes.of(slack_table, [policy], taps, job_time) is some(times) {
      return match policy {
        :slack_stealing => run_of(taps, take times.slack_stealing)
        :background => run_of(taps, take times.background)
      }
    }
    :limited_bursts => if play_limited_bursts(slack_table, policy, taps, job_time) is some(run) {
      return run
    }
    :replay => {}
  }

  replay(slack_table, policy, taps, job_time)
}

fn check_order(taps: [Tap]) fails RunError {
  claim if arrive_in_order(taps) { succeeds } else { fails :out_of_order(_) }

  for index in 1..taps.size {
    if taps[index].arrival < taps[index - 1].arrival { fail :out_of_order(index) }
  }
}
