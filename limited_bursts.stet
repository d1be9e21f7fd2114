// Plays only the bursts of a Run whose taps have limits.
//
// Which taps make up a burst depends on which are admitted, so it can't be worked out beforehand as
// in bursts.stet. Instead a Kernel plays each burst until the jobs have caught up, and then jumps
// to the next arrival.
import ./bursts { are_row_totals, resume }
import ./kernel { Job, Kernel, Policy }
import ./levels { Level }
import ./player { Player }
import ./simulation { Run, RunError, Tap }
import ./slack_table { RowTotals, SlackTable }
import ./workload { Obstacle, Progress, Workload, are_response_times, response_times }

// Returns none if the taps have to be played step by step, for the reasons that `FinishTimes.of`
// has.
pub fn play_bursts(
  slack_table: SlackTable,
  policy: Policy,
  taps: [Tap],
  job_time: pure fn(Job) -> Int,
) -> Run? {
  if slack_table.is_full() { return none }
  start = Start {
    response_times: try response_times(slack_table.tasks),
    row_totals: slack_table.rows.map(row => RowTotals(row)),
    kernel: Kernel(slack_table, policy),
  }

  start.play(taps, 0, job_time) catch _ { return none }
}

// A new kernel, and what it takes to jump it forward.
type Start { response_times: List<Size>, row_totals: List<RowTotals>, kernel: Kernel }
  claim are_response_times(@response_times, @kernel.slack_table.tasks)
  claim are_row_totals(@row_totals, @kernel.slack_table)

// Plays some taps, the first of which begins a burst. The jobs that are released before the time
// `check_from` are someone else's to check.
fn Start.play(self, taps: [Tap], check_from: Size, job_time: pure fn(Job) -> Int) -> Run
    fails Obstacle | RunError {
  var player = Player(@kernel, has_limits: true), progress = List<Progress>()
  var workload = Workload(@kernel.slack_table, @response_times, check_from)
  for tap in taps {
    player.finish_burst(tap.arrival, job_time)
    if player.kernel.now < tap.arrival {
      _ = workload.jump_to(tap.arrival, job_time)
      workload.list_progress(edit progress)
      var levels = List<Level>()
      resume(edit levels, @kernel.slack_table, @row_totals, progress, proof_only(tap.arrival))
      player.jump_to(tap.arrival, levels)
    }

    player.offer(tap)
  }

  player.serve_taps(Int.max_value(), job_time)
  player.into_run()
}
