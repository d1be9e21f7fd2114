// Works out when taps finish, without playing the schedule between them.
//
// A burst is a run of taps in which each arrives before background service has finished the one
// ahead. When a burst ends there's no work of any kind left, so the jobs then carry on as if there
// had never been a tap, and the next burst depends on nothing but their times.
import ./kernel { Job }
import ./simulation { Tap }
import ./slack_table { SlackTable }
import ./workload { BadJobTime, Workload, response_times }

// Returns none if the taps have to be played step by step: for a set that fills the processor and
// so may starve them, for one with too long a busy spell, or to find which job's time is bad.
pub fn background_finish_times(
  slack_table: SlackTable,
  taps: [Tap],
  job_time: pure fn(Job) -> Int,
) -> List<Int>? {
  if slack_table.is_full() { return none }
  var workload = Workload(slack_table, try response_times(slack_table.tasks))
  var finish_times = List.filled(taps.size, 0), first = 0
  while first < taps.size {
    first += serve_in_background(
      edit workload,
      taps[first..],
      edit finish_times[first..],
      job_time,
    ) catch _ {
      return none
    }
  }

  finish_times
}

// Serves the burst that the taps begin with, and returns its size.
fn serve_in_background(
  edit workload: Workload,
  taps: [Tap],
  edit finish_times: [Int],
  job_time: pure fn(Job) -> Int,
) -> Size fails BadJobTime {
  var now: Int = taps[0].arrival, free = workload.jump_to(taps[0].arrival, job_time)
  for index, tap in taps {
    if index > 0 and tap.arrival >= now { return index }
    free += tap.work
    now = workload.run_until_free(free, now + tap.work, job_time)
    finish_times[index] = now
  }

  taps.size
}
