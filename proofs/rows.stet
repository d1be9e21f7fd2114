// Lemmas about the cycles, timelines and rows that a slack table is built from.
part of slack_table

proof fn Cycle.repeats_until(self, tasks: [Task], time: Int) {
  require @is_of(tasks), is_schedulable(tasks), time >= 0, time % @ticks == 0
  claim starts_cycle(tasks, time)
  claim free_before(tasks, time) == time / @ticks * @free

  free_time_after_cycles(tasks, @ticks, time / @ticks, 0)
}

proof fn Cycle.none_is_free_if_full(self, tasks: [Task], time: Int) {
  require @is_of(tasks), is_schedulable(tasks), time >= 0
  claim if @free == 0 { free_before(tasks, time) == 0 }

  free_time_after_cycles(tasks, @ticks, time, 0)
  free_time_rises(tasks, time, time * @ticks)
}

proof fn Timeline.reading_at_release(self, above: [Task], job: Int, laps: Int, index: Int) {
  require @is_of(above, @task)
  require job >= 0, 0 <= index < @readings.size, laps * @readings.size + index == job - 1
  claim u32.wrap(laps * @per_cycle) +% @readings[index] == reading_at(above, job * @task.period)

  if laps >= 0 {
    free_time_after_cycles(above, @readings.size * @task.period, laps, (index + 1) * @task.period)
  }
}

// A period has fewer ticks than the timer can count, so its wrapping loses nothing.
proof fn reading_below(
  above: [Task],
  task: Task,
  job: Int,
  time: Int,
  at_release: Reading,
  reading: Reading,
) {
  require task.is_schedulable_below(above)
  require job >= 0, job * task.period <= time < (job + 1) * task.period
  require at_release == reading_at(above, job * task.period), reading == reading_at(above, time)
  claim reading -% (u32.wrap(job * task.budget) +% min(reading -% at_release, u32(task.budget)))
    == reading_at(above + [task], time)

  free_time_below(above, task, job, time)
  free_time_rises(above, job * task.period, time)
}

// Each job's allowance is at least that of the one before, and less than a period more.
proof fn gain_is_within_period(above: [Task], task: Task, job: Int) {
  require task.is_schedulable_below(above), job >= 0
  claim 0
    <= allowance(above, task, job + 1) - allowance(above, task, job)
    <= task.period - task.budget

  due = job * task.period + task.deadline
  free_time_is_worst_at_first(above, due, task.period)
  free_time_rises(above, task.deadline, task.period)
  free_time_rises(above, due, due + task.period)
}

proof fn readings_give_gain(above: [Task], task: Task, job: Int, reading: Reading, next: Reading) {
  require task.is_schedulable_below(above), job >= 0
  require reading == reading_at(above, task.deadline + job * task.period)
  require next == reading_at(above, task.deadline + (job + 1) * task.period)
  claim next -% reading >= task.budget
  claim (next -% reading) - task.budget
    == allowance(above, task, job + 1) - allowance(above, task, job)

  gain_is_within_period(above, task, job)
}

// A row is right in every later cycle too.
internal proof fn Row.repeats(self, above: [Task], task: Task, job: Int) {
  require @is_of(above, task), is_schedulable(above), job >= 0
  claim @gains[job % @gains.size] == allowance(above, task, job + 1) - allowance(above, task, job)
  claim allowance(above, task, job)
    == allowance(above, task, job % @gains.size)
      + job / @gains.size * (allowance(above, task, @gains.size) - @initial)

  cycle = @gains.size * task.period
  due = job % @gains.size * task.period + task.deadline
  prove job * task.period + task.deadline == job / @gains.size * cycle + due
  free_time_after_cycles(above, cycle, job / @gains.size, due)
  free_time_after_cycles(above, cycle, job / @gains.size, due + task.period)
  free_time_after_cycles(above, cycle, 1, task.deadline)
}

internal proof fn Row.adds_up(self, above: [Task], task: Task, count: Int) {
  require @is_of(above, task), 0 <= count <= @gains.size
  decreases count
  claim @initial + @gains[..count].sum() == allowance(above, task, count)

  if count > 0 { @adds_up(above, task, count - 1) }
}
