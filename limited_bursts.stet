// Plays only the bursts of a Run whose taps have limits.
//
// Which taps make up a burst depends on which are admitted, so it can't be worked out beforehand as
// in bursts.stet. Instead a Kernel plays each burst until the jobs have caught up, and then jumps
// to the next arrival.
import parallel
import ./bursts { PartSize }
import ./decisions { Job, Policy }
import ./jumper { Jumper, Landing }
import ./kernel { Admission, Kernel }
import ./player { Player }
import ./proofs/runs { runs_join }
import ./run { Run, RunError, Tap, arrive_in_order }
import ./slack_table { SlackTable }
import ./workload { Obstacle, Workload }

// Returns none if any part fails. The set has to leave some time free, and fit in a Workload.
pub fn play_limited_bursts(
  slack_table: SlackTable,
  policy: Policy,
  taps: [Tap],
  job_time: pure fn(Job) -> Int,
  part_size: PartSize = 64,
) -> Run? {
  proved require arrive_in_order(taps)
  claim if result is some(run) { run.is_valid_for(taps) }

  var jumper = Jumper(slack_table)
  jumper.prepare()
  start = Start { jumper, kernel: Kernel(slack_table, policy) }
  parts = cut_into_parts(slack_table, taps, part_size)
  runs = parallel.map(parts, part => some(start.play(part.taps, job_time)) catch _ { none })
  join(parts, runs)
}

// Puts the parts' Runs together, or returns none if any of them failed.
fn join(parts: [Part], runs: [Run?]) -> Run? {
  proved require runs.size == parts.size
  proved require every at, part in parts {
    if runs[at] is some(run) { run.is_valid_part_for(part.taps) }
  }

  claim if result is some(run) { run.is_valid_part_for(parts.flat_map(part => part.taps)) }

  var whole = Run {}
  for at, part in parts {
    append(edit whole, proof_only(parts[..at].flat_map(done => done.taps)), try runs[at], part.taps)
  }

  whole
}

// Adds the results of some later taps, which were numbered from 0. That they arrive
// after the earlier ones have finished isn't proved, so this checks it.
fn append(edit whole: Run, earlier_taps: ProofOnly<List<Tap>>, later: Run, later_taps: [Tap]) {
  proved require whole.is_valid_part_for(earlier_taps), later.is_valid_part_for(later_taps)
  claim whole.is_valid_part_for(earlier_taps + later_taps)

  end = whole.finish_times.last() else 0
  if later_taps.any(tap => tap.arrival < end) { panic("a tap finished out of turn") }

  count = whole.finish_times.size
  for admission in later.admissions {
    whole.admissions.push(admission.map(told => Admission { ..told, number: count + told.number }))
  }

  whole.finish_times.extend(later.finish_times)
  whole.delays.extend(later.delays)
  proof runs_join(old whole, earlier_taps, later, later_taps, whole)
}

// The taps that one core plays.
type Part { taps: [Tap] }
  claim arrive_in_order(@taps)

// Cuts the list only before taps that are sure to begin a burst. A part that began with a guess
// could admit a tap that's really turned away, and so ask about a cycle that has no taps.
//
// Any stretch has its share of a cycle's free time, less at most one budget of each task. So a
// burst is over once that covers the work of all its taps, whichever of them were admitted.
fn cut_into_parts(slack_table: SlackTable, taps: [Tap], part_size: PartSize) -> List<Part> {
  proved require arrive_in_order(taps)
  claim result.flat_map(part => part.taps) == taps

  budgets = slack_table.tasks.sum(task => i128(task.budget))
  var parts = List<Part>(), first = 0, backlog: i128 = 0
  for index in 1..taps.size {
    invariant 0 <= first < index and parts.flat_map(part => part.taps) == taps[..first]

    previous = taps[index - 1]
    backlog = max(backlog, 0)
      + previous.work
      - slack_table.free_share(taps[index].arrival - previous.arrival)
    if backlog + budgets <= 0 and index - first >= part_size {
      parts.push(Part { taps: taps[first..index] })
      first = index
    }
  }

  if first < taps.size { parts.push(Part { taps: taps[first..] }) }
  parts
}

// What every part begins with. These facts are a type's claims, and not a `proved require` of
// `play`, because a caller's proof can't carry one of those through `parallel.map`.
type Start { jumper: Jumper, kernel: Kernel }
  claim @kernel.now == 0 and @kernel.taps_arrived == 0
  claim @jumper.is_prepared() and @jumper.slack_table == @kernel.slack_table

// Plays some taps, the first of which begins a burst.
fn Start.play(self, taps: [Tap], job_time: pure fn(Job) -> Int) -> Run fails Obstacle | RunError {
  proved require arrive_in_order(taps)
  claim if succeeds { result.is_valid_part_for(taps) }

  var player = Player(@kernel, has_limits: true)
  var workload = Workload(@jumper.slack_table), landing = Landing()
  for at, tap in taps {
    invariant player.offered == taps[..at] and player.has_limits
    invariant player.kernel.now == if at == 0 { 0 } else { taps[at - 1].arrival }

    // The workload is never ahead of the kernel, so it can always jump to the next arrival.
    invariant workload.is_of(@jumper.slack_table.tasks) and workload.reached <= player.kernel.now

    player.play_until_caught_up(tap.arrival, job_time)
    if player.kernel.now < tap.arrival {
      _ = workload.jump_to(tap.arrival, job_time)
      @jumper.land_with(edit landing, workload)
      player.jump_to(tap.arrival, landing.levels)
    }

    player.offer(tap)
  }

  player.play_until_served(Int.max_value(), job_time)
  player.into_run()
}
