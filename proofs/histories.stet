// What a Workload's histories hold, in terms of the times of all the jobs so far.
part of workload

// A ring has as many of the latest totals as fit, apart from any before the job `first`.
spec fn is_ring_of(ring: [Int], all: [Int], first: Int) -> Bool {
  ring.size > 0 and first >= 0 and every job in max(first, all.size - ring.size)..all.size {
    ring[job % ring.size] == all[job]
  }
}

spec fn History.remembers(self, first: Int) -> Bool {
  @totals.size.is_power_of_two()
    and first <= @next_job
    and @task.budget <= @task.period
    and @all_totals.size == @next_job + 1
    and are_totals_of(@all_totals, @task)
    and is_ring_of(@totals, @all_totals, first)
}

// A history has only gained jobs, up to `next_job`.
spec fn History.continues(self, was: History, next_job: Int) -> Bool {
  self == History { ..was, totals: @totals, next_job: @next_job, all_totals: @all_totals }
    and @totals.size == was.totals.size
    and @next_job == next_job
    and was.all_totals.is_prefix_of(@all_totals)
}

spec fn History.has_room_for(self, length: Int) -> Bool { @totals.size > length / @task.period + 1 }

spec fn History.reaches_back_to(self, time: Int) -> Bool {
  @next_job - @task.jobs_before(time) < @totals.size
}

// The latest job before `time` has been measured, if it could be unfinished then.
spec fn History.is_measured_at(self, earliest: Int, time: Int) -> Bool {
  job = @task.jobs_before(time) - 1
  release = job * @task.period
  @measured_job == job or release < earliest or time - release >= @response_time
}

spec fn History.is_of(self, known: JobTimes, level: Int, earliest: Int) -> Bool {
  release = @measured_job * @task.period
  0 <= level < known.tasks.size
    and @task == known.tasks[level]
    and @task.responds_in(known.tasks[..level], @response_time)
    and @all_totals == known.totals[level]
    and @remembers(@task.jobs_before(earliest))
    and release < known.until
    and (release < earliest or known.is_estimate(level, earliest, release, @free_at_release))
}

spec fn are_histories_of(histories: [History], known: JobTimes, earliest: Int) -> Bool {
  histories.size <= known.tasks.size
    and every level in 0..histories.size { histories[level].is_of(known, level, earliest) }
}

// The histories can answer for any time from `earliest` on.
spec fn are_ready(histories: [History], known: JobTimes, earliest: Int) -> Bool {
  are_histories_of(histories, known, earliest)
    and every history in histories { history.reaches_back_to(earliest) }
}

// The earliest that a busy spell could have begun, if it's still going on at `time`.
spec fn Workload.earliest_spell(self, time: Int) -> Int {
  max(time - time % @cycle, time - @longest_spell)
}

spec fn Workload.is_consistent(self) -> Bool {
  last = @tasks().size - 1
  @earliest <= @reached
    and @known.until == @reached
    and starts_cycle(@tasks(), @cycle)
    and @histories.size == @tasks().size
    and are_histories_of(@histories, @known, @earliest)
    and (every history in @histories { history.has_room_for(@longest_spell) })
    and (last < 0 or @tasks()[last].responds_in(@tasks()[..last], @longest_spell))
}

spec fn Workload.follows(self, was: Workload) -> Bool {
  @is_consistent()
    and @tasks() == was.tasks()
    and @cycle == was.cycle
    and @longest_spell == was.longest_spell
}

proof fn Workload.rings_reach_back(self) {
  require @is_consistent(), @reached - @earliest <= @longest_spell
  claim are_ready(@histories, @known, @earliest)

  prove every history in @histories { history.reaches_back_to(@earliest) } by {
    releases_rise(history.task, @earliest, @earliest + @longest_spell)
    releases_rise(history.task, @reached, @earliest + @longest_spell)
  }
}

proof fn ring_takes_one_more(ring: [Int], all: [Int], first: Int, total: Int) {
  require is_ring_of(ring, all, first)
  claim is_ring_of(ring.with_item_at(all.size % ring.size, total), all + [total], first)
}

proof fn histories_forget(histories: [History], known: JobTimes, earliest: Int, later: Int) {
  require are_histories_of(histories, known, earliest), 0 <= earliest <= later <= known.until
  claim are_histories_of(histories, known, later)

  prove every level, history in histories { history.is_of(known, level, later) } by {
    release = history.measured_job * history.task.period
    if release >= later { known.free_time_splits(level, earliest, later, release) }
  }
}

proof fn History.keeps_its_measure(
  self,
  was: History,
  earlier: JobTimes,
  known: JobTimes,
  level: Int,
  earliest: Int,
) {
  require was.is_of(earlier, level, earliest), known.extends(earlier), earliest >= 0
  require @continues(was, @task.jobs_before(known.until)),
    @all_totals == known.totals[level],
    @remembers(@task.jobs_before(earliest))
  claim @is_of(known, level, earliest)

  release = @measured_job * @task.period
  if release >= earliest { known.keeps_free_time(earlier, level, earliest, release) }
}

// The step from one level's free time to the next, as `free_time` and `list_progress` take it.
proof fn History.gives_free_time_below(
  self,
  known: JobTimes,
  level: Int,
  earliest: Int,
  time: Int,
) {
  spec job = @task.jobs_before(time) - 1
  spec release = job * @task.period
  spec is_recent = release >= earliest and time - release < @response_time
  spec before = known.total(level, job)
  spec after = known.total(level, job + 1)
  spec if_finished = known.free(level, earliest, time) - after

  require @is_of(known, level, earliest),
    @reaches_back_to(earliest),
    0 <= earliest <= time <= known.until

  claim @totals[(job + 1) % @totals.size] == after and after >= 0
  claim known.free(level + 1, 0, time) >= known.free(level, 0, time) - after
  claim if is_recent {
    @totals[job % @totals.size] == before
      and 0 <= before <= after <= before + @task.budget
      and known.free(level + 1, 0, time) >= known.free(level, 0, release) - before
      and known.free(level + 1, earliest, time)
        == max(if_finished, known.free(level, earliest, release) - before)
  } else {
    known.free(level + 1, earliest, time) == if_finished
  }

  releases_rise(@task, earliest, time)
  releases_rise(@task, time, known.until)
  totals_rise(@all_totals, @task, 0, max(job, 0))
  known.free_time_below(level, earliest, time)
  known.free_time_below(level, 0, time)
  if time - release >= @response_time {
    free_time_rises(known.tasks[..level], @response_time, time - release)
  }
}

// No job from before `earliest` can be unfinished, and nothing before then affects the free time.
proof fn Workload.looks_back_far_enough(self, level: Int) {
  spec history = @histories[level]
  spec release = (history.next_job - 1) * history.task.period

  require @is_consistent(), @has_just_jumped(), 0 <= level < @histories.size

  claim @known.free(level, @earliest, @reached) == @known.free(level, 0, @reached)
  claim release >= @earliest or @reached - release >= history.response_time

  above = @tasks()[..level]
  last = @tasks().size - 1
  if level < last { first_job_comes_first(@tasks(), level, last, @longest_spell) }
  cycles_repeat(@tasks(), @cycle, @reached - @reached % @cycle)
  @known.estimate_is_exact(level, @earliest, @reached)
  limit = min(history.task.deadline, @longest_spell)
  prove history.response_time <= limit by {
    free_time_rises(above, limit, max(limit, history.response_time - 1))
  }
}
