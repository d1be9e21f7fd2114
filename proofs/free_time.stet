// Lemmas about the demand of some tasks, and the time that they leave free.
part of task

pub proof fn releases_rise(task: Task, early: Int, late: Int) {
  require 0 <= early <= late
  claim 0 <= task.jobs_before(late) - task.jobs_before(early) <= (late - early) / task.period + 1
}

pub proof fn task_demand_rises(task: Task, early: Int, late: Int) {
  require 0 <= early <= late
  claim 0 <= task.demand_before(early) <= task.demand_before(late)
}

pub proof fn demand_rises(tasks: [Task], early: Int, late: Int) {
  require 0 <= early <= late
  claim 0 <= demand(tasks, early) <= demand(tasks, late)
}

// Free time never falls, and rises no faster than the clock.
pub proof fn free_time_rises(tasks: [Task], early: Int, late: Int) {
  require early <= late
  decreases late - early
  claim 0 <= free_before(tasks, late) - free_before(tasks, early) <= late - early

  if early < late {
    free_time_rises(tasks, early, late - 1)
    if late > 0 { demand_rises(tasks, late - 1, late) }
  }
}

// A task's demand is the same from just after one release until the next.
pub proof fn demand_in_period(task: Task, job_count: Int, time: Int) {
  require time >= 0, job_count >= 0
  claim if time <= job_count * task.period { task.demand_before(time) <= job_count * task.budget }
  claim if time > (job_count - 1) * task.period {
    task.demand_before(time) >= job_count * task.budget
  }
}

// The end of the last free tick before `time`, or 0 if there's been none.
pub spec fn last_free(tasks: [Task], time: Int) -> Int {
  claim 0 <= result <= max(time, 0)
  claim result - demand(tasks, result) == free_before(tasks, time)

  if time <= 0 { return 0 }
  if time - demand(tasks, time) > free_before(tasks, time - 1) { return time }
  last_free(tasks, time - 1)
}

proof fn task_demand_is_worst_at_first(task: Task, start: Int, length: Int) {
  require start >= 0, length >= 0
  claim task.demand_before(start + length) <= task.demand_before(start) + task.demand_before(length)

  job_count = (start + task.period - 1) / task.period + (length + task.period - 1) / task.period
  demand_in_period(task, job_count, start + length)
}

proof fn demand_is_worst_at_first(tasks: [Task], start: Int, length: Int) {
  require start >= 0, length >= 0
  claim demand(tasks, start + length) <= demand(tasks, start) + demand(tasks, length)

  prove every task in tasks {
    task.demand_before(start + length) <= task.demand_before(start) + task.demand_before(length)
  } by {
    task_demand_is_worst_at_first(task, start, length)
  }
}

// Demand is never further ahead of the clock than the first busy spell is long.
pub proof fn demand_is_bounded(tasks: [Task], time: Int) {
  require is_schedulable(tasks), time >= 0
  decreases time
  claim demand(tasks, time) <= time + max_ticks

  if tasks.size > 0 {
    last = tasks.size - 1
    end = last_free(tasks[..last], tasks[last].deadline)
    demand_in_period(tasks[last], 1, end)
    if time <= end {
      demand_rises(tasks, time, end)
    } else {
      demand_is_bounded(tasks, time - end)
      demand_is_worst_at_first(tasks, time - end, end)
    }
  }
}

// No stretch has less free time than the one that begins at tick 0, where all the tasks release a
// job together. That's why a task only has to be tested on its first job.
pub proof fn free_time_is_worst_at_first(tasks: [Task], start: Int, length: Int) {
  require start >= 0, length >= 0
  claim free_before(tasks, start + length) >= free_before(tasks, start) + free_before(tasks, length)

  a = last_free(tasks, start)
  b = last_free(tasks, length)
  demand_is_worst_at_first(tasks, a, b)
}

// What one more task leaves free, at a time in the period of one of its jobs. Its earlier jobs are
// over, and that one has had all that was free since its release, up to its budget.
pub proof fn free_time_below(above: [Task], task: Task, job: Int, time: Int) {
  require task.is_schedulable_below(above)
  require job >= 0, job * task.period <= time <= (job + 1) * task.period
  decreases job + time
  claim free_before(above + [task], time) + job * task.budget
    == max(free_before(above, job * task.period), free_before(above, time) - task.budget)

  if time > job * task.period {
    free_time_below(above, task, job, time - 1)
    demand_in_period(task, job + 1, time)
  } else if job > 0 {
    free_time_below(above, task, job - 1, time)
    free_time_is_worst_at_first(above, (job - 1) * task.period, task.period)
    free_time_rises(above, task.deadline, task.period)
  }
}

// A cycle ends with no work left.
pub proof fn cycle_meets_its_demand(tasks: [Task], cycle: Int) {
  require is_schedulable(tasks), starts_cycle(tasks, cycle)
  decreases tasks.size
  claim free_before(tasks, cycle) == cycle - demand(tasks, cycle)

  if tasks.size > 0 {
    above = tasks[..tasks.size - 1]
    task = tasks[tasks.size - 1]
    cycle_meets_its_demand(above, cycle)
    free_time_below(above, task, cycle / task.period, cycle)
  }
}

pub proof fn upper_tasks_are_schedulable(tasks: [Task], count: Int) {
  require is_schedulable(tasks), 0 <= count <= tasks.size
  claim is_schedulable(tasks[..count])
}

proof fn task_demand_repeats(task: Task, cycle: Int, time: Int) {
  require cycle >= 0, cycle % task.period == 0, time >= 0
  claim task.demand_before(cycle + time) == task.demand_before(cycle) + task.demand_before(time)

  demand_in_period(task, cycle / task.period + (time + task.period - 1) / task.period, cycle + time)
}

// So the same ticks are free in the next.
pub proof fn free_time_repeats(tasks: [Task], cycle: Int, time: Int) {
  require is_schedulable(tasks), starts_cycle(tasks, cycle), time >= 0
  decreases time
  claim free_before(tasks, cycle + time) == free_before(tasks, cycle) + free_before(tasks, time)

  if time > 0 {
    free_time_repeats(tasks, cycle, time - 1)
    cycle_meets_its_demand(tasks, cycle)
    prove every task in tasks {
      task.demand_before(cycle + time) == task.demand_before(cycle) + task.demand_before(time)
    } by {
      task_demand_repeats(task, cycle, time)
    }
  }
}

pub proof fn multiple_of_multiple(large: Int, middle: Int, small: Int) {
  require large >= 0, middle > 0, small > 0, large % middle == 0, middle % small == 0
  claim large % small == 0 and large / small % (middle / small) == 0
}

pub proof fn cycles_repeat(tasks: [Task], cycle: Int, time: Int) {
  require starts_cycle(tasks, cycle), cycle > 0, time >= 0, time % cycle == 0
  claim starts_cycle(tasks, time)
}

pub proof fn free_time_after_cycles(tasks: [Task], cycle: Int, count: Int, time: Int) {
  require is_schedulable(tasks), starts_cycle(tasks, cycle), count >= 0, time >= 0
  decreases count
  claim free_before(tasks, count * cycle + time)
    == count * free_before(tasks, cycle) + free_before(tasks, time)

  if count > 0 {
    free_time_after_cycles(tasks, cycle, count - 1, time)
    free_time_repeats(tasks, cycle, (count - 1) * cycle + time)
  }
}

// No tick is free for a lower level until a task's first job is over.
pub proof fn first_job_comes_first(tasks: [Task], level: Int, lower: Int, time: Int) {
  require 0 <= level < lower <= tasks.size, free_before(tasks[..lower], time) > 0
  claim free_before(tasks[..level], time) > tasks[level].budget

  end = last_free(tasks[..lower], time)
  prove demand(tasks[..lower], end) >= demand(tasks[..level], end) + tasks[level].budget
}
