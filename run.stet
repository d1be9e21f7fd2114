// The taps that a caller lists, and what becomes of them. simulation.stet says how a Run is made.
part run_rules

import ./decisions { Job, Policy }
import ./kernel { Admission }
import ./simulation { make_run }
import ./slack_table { SlackTable }
import ./task { Ticks }

// A card tap, which needs `work` ticks of the processor. If it has a limit, it's turned away unless
// it can be promised to finish within that many ticks of its arrival.
pub data Tap { arrival: Size, work: Ticks, limit: Ticks? = none }

// Taps and Runs that have no limits print without mentioning them.
pub Tap is Shown {
  fn text(self) -> LogLine {
    limit = @limit else return "Tap \{ arrival: {@arrival}, work: {@work} }"
    "Tap \{ arrival: {@arrival}, work: {@work}, limit: {limit} }"
  }
}

pub fn have_limits(taps: [Tap]) -> Bool { taps.any(tap => tap.limit is not none) }

// The first three cases hold the index of the tap at fault.
pub type RunError = out_of_order(Size) | starved(Size) | clock_ran_out(Size) | bad_job_time(Job)

pub RunError is Shown {
  fn text(self) -> LogLine {
    match self {
      :out_of_order(index) => "tap {index} arrives before the one that's listed ahead of it"
      :starved(index) => "the tasks left no time for tap {index} in two whole cycles"
      :clock_ran_out(index) => "tap {index} wouldn't finish before the clock runs out"
      :bad_job_time(job) =>
        "job {job.number} of task {job.level} has to take from 1 tick up to its budget"
    }
  }
}

// The results for each admitted tap, in the order that they arrived. A tap's delay is the time that
// it spent waiting, so it leaves out the tap's own work.
pub data Run {
  finish_times: List<Int> = [],
  delays: List<Int> = [],
  // What `admission` gives for each listed tap. It's empty if no tap has a limit.
  admissions: List<Admission?> = [],
}

// Runs a new kernel until all the taps have finished. They have to be in order of arrival.
// `job_time` says how long a job really takes. It's only asked about jobs that are released before
// the last tap finishes, and not about cycles that have no taps. For that, a tap that's turned away
// counts as finishing on arrival. A bad time is refused if its job runs while a tap is waiting, or
// could change a tap's answer. Any other job may go unchecked.
pub fn Run.new(
  slack_table: SlackTable,
  policy: Policy,
  taps: [Tap],
  job_time: pure fn(Job) -> Int,
) -> Run fails RunError {
  claim if succeeds { result.is_valid_for(taps) }
  claim (fails :out_of_order(_)) == not arrive_in_order(taps)
  claim if fails :bad_job_time(job) {
    job.level < slack_table.tasks.size
      and not (1 <= job_time(job) <= slack_table.tasks[job.level].budget)
  }

  make_run(slack_table, policy, taps, job_time)
}

// What the tap at `index` in the caller's list was told, or none if it was turned away. Its number
// is its place in `finish_times` and `delays`.
pub fn Run.admission(self, index: Size) -> Admission? {
  require index < max(@admissions.size, @finish_times.size)

  if index < @admissions.size { @admissions[index] } else { Admission { number: index } }
}

pub Run is Shown {
  fn text(self) -> LogLine {
    times: LogLine = "finish_times: {@finish_times}, delays: {@delays}"
    if @admissions.is_empty() { return "Run \{ {times} }" }
    "Run \{ {times}, admissions: {@admissions} }"
  }
}
