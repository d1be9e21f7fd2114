// The time that's free when jobs may take less than their budgets. This is what a Workload works
// out, said without its rings and shortcuts.
import ../task {
  Task, cycle_meets_its_demand, demand, demand_is_bounded, free_before, free_time_is_worst_at_first,
  free_time_rises, is_schedulable, max_ticks, starts_cycle,
}

// A task's running totals begin at 0, and rise by at most a budget for each.
pub spec fn are_totals_of(totals: [Int], task: Task) -> Bool {
  totals.size > 0
    and totals[0] == 0
    and every job in 1..totals.size { 0 <= totals[job] - totals[job - 1] <= task.budget }
}

// Each level's running totals, for all the jobs that are released before the time `until`.
pub spec type JobTimes {
  pub readonly tasks: List<Task>,
  pub readonly totals: List<List<Int>>,
  pub readonly until: Int,
}
  claim is_schedulable(@tasks) and @totals.size == @tasks.size and @until >= 0
  claim every level in 0..@tasks.size {
    @totals[level].size == @tasks[level].jobs_before(@until) + 1
      and are_totals_of(@totals[level], @tasks[level])
  }

pub spec fn JobTimes.new(tasks: [Task], totals: [List<Int>], until: Int) -> JobTimes {
  require is_schedulable(tasks) and totals.size == tasks.size and until >= 0
  require every level in 0..tasks.size {
    totals[level].size == tasks[level].jobs_before(until) + 1
      and are_totals_of(totals[level], tasks[level])
  }

  JobTimes { tasks, totals, until }
}

pub spec fn JobTimes.total(self, level: Int, job: Int) -> Int {
  if 0 <= level < @totals.size and 0 <= job < @totals[level].size { @totals[level][job] } else { 0 }
}

// The work that the levels above `level` release before `time`.
pub spec fn JobTimes.work(self, level: Int, time: Int) -> Int {
  claim if time == 0 { result == 0 }

  if level <= 0 or level > @tasks.size { return 0 }
  @work(level - 1, time) + @total(level - 1, @tasks[level - 1].jobs_before(time))
}

// The time that the levels above `level` leave free before `time`, if they have no work left at
// `earliest`. With 0 for that, it's exact.
pub spec fn JobTimes.free(self, level: Int, earliest: Int, time: Int) -> Int {
  decreases time - earliest
  claim if level == 0 { result == time }

  ahead = time - @work(level, time)
  if time <= earliest { ahead } else { max(@free(level, earliest, time - 1), ahead) }
}

// An estimate of the free time is never too high, and looks back at least as far as `earliest`.
pub spec fn JobTimes.is_estimate(self, level: Int, earliest: Int, time: Int, free: Int) -> Bool {
  @free(level, earliest, time) <= free <= @free(level, 0, time)
}

pub proof fn JobTimes.free_time_splits(self, level: Int, earliest: Int, middle: Int, time: Int) {
  require earliest <= middle <= time
  decreases time - middle
  claim @free(level, earliest, time)
    == max(@free(level, earliest, middle), @free(level, middle, time))

  if time > middle { @free_time_splits(level, earliest, middle, time - 1) }
}

pub proof fn totals_rise(totals: [Int], task: Task, early: Int, late: Int) {
  require are_totals_of(totals, task), 0 <= early <= late < totals.size
  decreases late
  claim 0 <= totals[late] - totals[early] <= (late - early) * task.budget

  if early < late { totals_rise(totals, task, early, late - 1) }
}

proof fn JobTimes.work_is_within_demand(self, level: Int, early: Int, late: Int) {
  require 0 <= level <= @tasks.size, 0 <= early <= late <= @until
  decreases level
  claim 0
    <= @work(level, late) - @work(level, early)
    <= demand(@tasks[..level], late) - demand(@tasks[..level], early)

  if level > 0 {
    lowest = @tasks[level - 1]
    @work_is_within_demand(level - 1, early, late)
    totals_rise(@totals[level - 1], lowest, lowest.jobs_before(early), lowest.jobs_before(late))
  }
}

// Shorter jobs never have more work left, so a tick that whole budgets leave free is still free.
pub proof fn JobTimes.beats_worst_case(self, level: Int, earliest: Int, from: Int, time: Int) {
  spec above = @tasks[..level]
  spec free = @free(level, earliest, time)

  require 0 <= level <= @tasks.size, 0 <= earliest <= from <= time <= @until
  decreases time

  claim free + @work(level, time) <= free_before(above, time) + demand(above, time)
  claim free - @free(level, earliest, from) >= free_before(above, time) - free_before(above, from)
  claim free - @free(level, earliest, from) >= free_before(above, time - from)

  free_time_is_worst_at_first(above, from, time - from)
  if time > earliest {
    @beats_worst_case(level, earliest, min(from, time - 1), time - 1)
    @work_is_within_demand(level, time - 1, time)
  }
}

// Neither the work nor the free time is ever far from the clock.
pub proof fn JobTimes.is_bounded(self, level: Int, earliest: Int, time: Int) {
  require 0 <= level <= @tasks.size, 0 <= earliest <= time <= @until
  decreases time
  claim 0 <= @work(level, time) <= time + max_ticks
  claim -max_ticks <= @free(level, earliest, time) and @free(level, 0, time) <= time

  demand_is_bounded(@tasks[..level], time)
  @work_is_within_demand(level, 0, time)
  if time > 0 { @is_bounded(level, 0, time - 1) }
}

// What one more level leaves free. Only its latest job can be unfinished, and only for as long as
// its first job takes in the worst case.
pub proof fn JobTimes.free_time_below(self, level: Int, earliest: Int, time: Int) {
  spec job = @tasks[level].jobs_before(time) - 1
  spec release = job * @tasks[level].period
  spec if_finished = @free(level, earliest, time) - @total(level, job + 1)
  spec if_unfinished = @free(level, earliest, release) - @total(level, job)

  require 0 <= level < @tasks.size, 0 <= earliest <= time <= @until
  decreases time

  claim @free(level + 1, earliest, time)
    == if release >= earliest { max(if_finished, if_unfinished) } else { if_finished }
  claim if release >= earliest
      and free_before(@tasks[..level], time - release) >= @tasks[level].budget {
    if_finished >= if_unfinished
  }

  if release >= earliest { @beats_worst_case(level, earliest, release, time) }
  if time > earliest {
    @free_time_below(level, earliest, time - 1)
    if time - 1 == release {
      free_time_rises(@tasks[..level], @tasks[level].deadline, @tasks[level].period)
    }
  }
}

// An estimate is exact if it looks back to the start of a cycle, or for longer than a busy spell.
pub proof fn JobTimes.estimate_is_exact(self, level: Int, earliest: Int, time: Int) {
  require 0 <= level <= @tasks.size, 0 <= earliest <= time <= @until
  require starts_cycle(@tasks, earliest) or free_before(@tasks[..level], time - earliest) > 0
  claim @free(level, earliest, time) == @free(level, 0, time)

  @free_time_splits(level, 0, earliest, time)
  @beats_worst_case(level, 0, earliest, time)
  if starts_cycle(@tasks, earliest) { cycle_meets_its_demand(@tasks[..level], earliest) }
}

pub spec fn JobTimes.extends(self, earlier: JobTimes) -> Bool {
  @tasks == earlier.tasks
    and @until >= earlier.until
    and every level in 0..@tasks.size { earlier.totals[level].is_prefix_of(@totals[level]) }
}

proof fn JobTimes.keeps_work(self, earlier: JobTimes, level: Int, time: Int) {
  require @extends(earlier), 0 <= level <= @tasks.size, 0 <= time <= earlier.until
  decreases level
  claim @work(level, time) == earlier.work(level, time)

  if level > 0 { @keeps_work(earlier, level - 1, time) }
}

// Later jobs don't change what was free before them.
pub proof fn JobTimes.keeps_free_time(
  self,
  earlier: JobTimes,
  level: Int,
  earliest: Int,
  time: Int,
) {
  require @extends(earlier), 0 <= level <= @tasks.size, 0 <= earliest <= time <= earlier.until
  decreases time
  claim @free(level, earliest, time) == earlier.free(level, earliest, time)

  @keeps_work(earlier, level, time)
  if time > earliest { @keeps_free_time(earlier, level, earliest, time - 1) }
}
