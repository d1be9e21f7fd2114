// Lemmas about the cycles, timelines and rows that a slack table is built from.
part of slack_table

proof fn Cycle.repeats_until(self, tasks: [Task], time: Int) {
  require @is_of(tasks), is_schedulable(tasks), time >= 0, time % @ticks == 0
  claim starts_cycle(tasks, time)
  claim free_before(tasks, time) == time / @ticks * @free

  cycles_repeat(tasks, @ticks, time / @ticks)
  free_time_after_cycles(tasks, @ticks, time / @ticks, 0)
}

proof fn Cycle.none_is_free_if_full(self, tasks: [Task], time: Int) {
  require @is_of(tasks), is_schedulable(tasks), time >= 0
  claim if @free == 0 { free_before(tasks, time) == 0 }

  free_time_after_cycles(tasks, @ticks, time, 0)
  free_time_rises(tasks, time, time * @ticks)
}
