// A simulated fixed-priority kernel for a ticket gate. It works out how long its periodic tasks can
// safely be postponed, and gives that time at once to a passenger's card tap.

pub module

import ./task

pub type Ticks = task.Ticks
pub type Task = task.Task
