// A simulated fixed-priority kernel for a ticket gate. It works out how long its periodic tasks can
// safely be postponed, and gives that time at once to a passenger's card tap.

pub module

import ./comparison
import ./decisions
import ./kernel
import ./run
import ./slack_table
import ./task

// Claims can't prove a guard in code that takes a caller's `job_time`. So a guard that needs them
// has to be in a helper that doesn't take it, and isn't `inline`. test/caller.sh checks that.
must only panic explicitly
must terminate

pub type Ticks = task.Ticks
pub type Time = task.Time
pub type Task = task.Task
pub type SlackTable = slack_table.SlackTable
pub type Row = slack_table.Row
pub type EntryLimit = slack_table.EntryLimit
pub type Refusal = slack_table.Refusal

pub type Kernel = kernel.Kernel
pub type Admission = kernel.Admission
pub type Policy = decisions.Policy
pub type Decision = decisions.Decision
pub type Work = decisions.Work
pub type Job = decisions.Job

pub type Tap = run.Tap
pub type Run = run.Run
pub type RunError = run.RunError
pub type Comparison = comparison.Comparison
pub type Summary = comparison.Summary
