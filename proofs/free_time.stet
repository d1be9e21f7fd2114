// Lemmas about the demand of some tasks, and the time that they leave free.
part of task

pub proof fn task_demand_rises(task: Task, early: Int, late: Int) {
  require 0 <= early <= late
  claim 0 <= task.demand(early) <= task.demand(late)
}

pub proof fn demand_rises(tasks: [Task], early: Int, late: Int) {
  require 0 <= early <= late
  claim 0 <= demand(tasks, early) <= demand(tasks, late)

  prove every task in tasks { 0 <= task.demand(early) <= task.demand(late) } by {
    task_demand_rises(task, early, late)
  }
}

// Free time never falls, and rises no faster than the clock.
pub proof fn free_time_rises(tasks: [Task], early: Int, late: Int) {
  require early <= late
  decreases late - early
  claim 0 <= free_before(tasks, late) - free_before(tasks, early) <= late - early

  if early < late {
    free_time_rises(tasks, early, late - 1)
    if late > 0 { demand_rises(tasks, late - 1, late) }
  }
}

// If `wanted` ticks weren't free before `time`, they aren't until the demand so far is met too.
proof fn too_little_is_free(tasks: [Task], wanted: Int, time: Int, end: Int) {
  require time >= 0, free_before(tasks, time - 1) < wanted
  decreases end
  claim if end < wanted + demand(tasks, time) { free_before(tasks, end) < wanted }

  if end < time {
    free_time_rises(tasks, end, time - 1)
  } else if end > 0 {
    too_little_is_free(tasks, wanted, time, end - 1)
    demand_rises(tasks, time, end)
  }
}
