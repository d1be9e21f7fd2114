// What only a Run needs of a kernel, which is mostly to jump over the time between taps.
part of kernel

// Jumps to a later time, for which the levels' state has been worked out.
internal fn Kernel.jump_to(edit self, time: Size, levels: [Level]) {
  proved require not @has_waiting_tap(), are_safe(levels, @slack_table, time)
  claim @now == time

  proof safe_counters_fit(levels, @slack_table, time)
  @now = time
  @levels.clear()
  @levels.extend(levels)
  @decider = Decider(@decider.policy, @levels, @now)
}

// Whether the jobs are sure to be where they would be if there had never been a tap.
internal fn Kernel.has_caught_up(self) -> Bool {
  @decider.policy is :background or @levels.all(level => level.release >= @now)
}

// Whether they're sure to be there by `time`, if no tap runs meanwhile. No job is left over when a
// cycle starts, or when the lowest level's job ends.
internal fn Kernel.catches_up_by(self, time: Size) -> Bool {
  lowest = @levels.last() else return true
  @now <= time - time % @slack_table.cycle or lowest.release <= time - lowest.task.deadline
}

// The ticks that a level's next unfinished job has had.
internal fn Kernel.time_used(self, level: Size) -> Size {
  require level < @levels.size

  @levels[level].task.budget - @levels[level].budget_left
}
