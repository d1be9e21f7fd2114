// Plays a list of taps through the kernel, and records when each one finishes.
import ./bursts { FinishTimes }
import ./kernel { Admission, Job, Policy }
import ./limited_bursts { play_bursts }
import ./proofs/runs { runs_join }
import ./replay { replay }
import ./slack_table { SlackTable }
import ./task { Ticks }

// A card tap, which needs `work` ticks of the processor. If it has a limit, it's turned away unless
// it can be promised to finish within that many ticks of its arrival.
pub data Tap { arrival: Size, work: Ticks, limit: Ticks? = none }

// Taps and Runs that have no limits print without mentioning them.
pub Tap is Shown {
  fn text(self) -> LogLine {
    limit = @limit else return "Tap \{ arrival: {@arrival}, work: {@work} }"
    "Tap \{ arrival: {@arrival}, work: {@work}, limit: {limit} }"
  }
}

pub fn have_limits(taps: [Tap]) -> Bool { taps.any(tap => tap.limit is not none) }

// The first three cases hold the index of the tap at fault.
pub type RunError = out_of_order(Size) | starved(Size) | clock_ran_out(Size) | bad_job_time(Job)

pub RunError is Shown {
  fn text(self) -> LogLine {
    match self {
      :out_of_order(index) => "tap {index} arrives before the one that's listed ahead of it"
      :starved(index) => "the tasks left no time for tap {index} in two whole cycles"
      :clock_ran_out(index) => "tap {index} wouldn't finish before the clock runs out"
      :bad_job_time(job) =>
        "job {job.number} of task {job.level} has to take from 1 tick up to its budget"
    }
  }
}

// The results for each admitted tap, in the order that they arrived. A tap's delay is the time that
// it spent waiting, so it leaves out the tap's own work.
pub data Run {
  finish_times: List<Int> = [],
  delays: List<Int> = [],
  // What `admission` gives for each listed tap. It's empty if no tap has a limit.
  admissions: List<Admission?> = [],
}

// What the tap at `index` in the caller's list was told, or none if it was turned away. Its number
// is its place in `finish_times` and `delays`.
pub fn Run.admission(self, index: Size) -> Admission? {
  require index < max(@admissions.size, @finish_times.size)

  if index < @admissions.size { @admissions[index] } else { Admission { number: index } }
}

pub Run is Shown {
  fn text(self) -> LogLine {
    times: LogLine = "finish_times: {@finish_times}, delays: {@delays}"
    if @admissions.is_empty() { return "Run \{ {times} }" }
    "Run \{ {times}, admissions: {@admissions} }"
  }
}

// Each tap gets all of its work, after it has arrived and the one ahead of it has finished.
pub spec fn finish_in_order(taps: [Tap], finish_times: [Int]) -> Bool {
  finish_times.size == taps.size and every at in 0..taps.size {
    start = finish_times[at] - taps[at].work
    start >= taps[at].arrival and (at == 0 or start >= finish_times[at - 1])
  }
}

// The taps finish in order, and each one's delay is the time that it didn't spend on its own work.
pub spec fn Run.serves(self, taps: [Tap]) -> Bool {
  finish_in_order(taps, @finish_times)
    and @delays.size == taps.size
    and every at, tap in taps { @delays[at] == @finish_times[at] - tap.arrival - tap.work }
}

// The taps that weren't turned away. With no admissions, that's all of them.
pub spec fn admitted(taps: [Tap], admissions: [Admission?]) -> [Tap] {
  claim if admissions.size == taps.size { result.size == admitted_count(admissions) }
  claim every tap in result { taps.has(tap) }

  if taps.is_empty() or admissions.size != taps.size { return taps }
  last = taps.size - 1
  earlier = admitted(taps[..last], admissions[..last])
  if admissions[last] is none { earlier } else { earlier + [taps[last]] }
}

pub spec fn admitted_count(admissions: [Admission?]) -> Int {
  admissions.count(admission => admission is not none)
}

// Only a tap with a limit is turned away or gets a promise, and a promise meets its limit.
internal spec fn Tap.may_be_told(self, admission: Admission?, number: Int) -> Bool {
  told = admission else return @limit is not none
  limit = @limit else return told.number == number and told.promise is none
  told.number == number and told.promise is some(promise) and promise <= @arrival + limit
}

pub spec fn are_admissions_of(admissions: [Admission?], taps: [Tap]) -> Bool {
  opaque
  if admissions.is_empty() {
    return every tap in taps { tap.limit is none }
  }

  admissions.size == taps.size and every at in 0..taps.size {
    taps[at].may_be_told(admissions[at], admitted_count(admissions[..at]))
  }
}

// Each tap is told something, and those that are admitted are served, each by any promise.
pub spec fn Run.answers(self, taps: [Tap]) -> Bool {
  opaque
  are_admissions_of(@admissions, taps)
    and @serves(admitted(taps, @admissions))
    and every admission in @admissions {
      if admission is some(told) and told.promise is some(promise) {
        told.number < @finish_times.size and @finish_times[told.number] <= promise
      }
    }
}

// The same, with an admission for every tap, as each part of a Run with limits has.
internal spec fn Run.lists(self, taps: [Tap]) -> Bool {
  @answers(taps) and @admissions.size == taps.size
}

pub spec fn arrive_in_order(taps: [Tap]) -> Bool {
  every at in 1..taps.size { taps[at - 1].arrival <= taps[at].arrival }
}

// Runs a new kernel until all the taps have finished. They have to be in order of arrival.
// `job_time` says how long a job really takes. It's only asked about jobs that are released before
// the last tap finishes, and not about cycles that have no taps. For that, a tap that's turned away
// counts as finishing on arrival. A bad time is refused if its job runs while a tap is waiting, or
// could change a tap's answer. Any other job may go unchecked.
pub fn Run.new(
  slack_table: SlackTable,
  policy: Policy,
  taps: [Tap],
  job_time: pure fn(Job) -> Int,
) -> Run fails RunError {
  claim if succeeds { result.answers(taps) }
  claim (fails :out_of_order(_)) == not arrive_in_order(taps)
  claim if fails :bad_job_time(job) {
    job.level < slack_table.tasks.size
      and not (1 <= job_time(job) <= slack_table.tasks[job.level].budget)
  }

  check_order(taps)
  if have_limits(taps) {
    return play_bursts(slack_table, policy, taps, job_time)
      else replay(slack_table, policy, taps, job_time)
  }

  times = FinishTimes.of(slack_table, [policy], taps, job_time)
    else return replay(slack_table, policy, taps, job_time)
  match policy {
    :slack_stealing => Run.of(taps, take times.slack_stealing)
    :background => Run.of(taps, take times.background)
  }
}

pub fn check_order(taps: [Tap]) fails RunError {
  claim if arrive_in_order(taps) { succeeds } else { fails :out_of_order(_) }

  for index in 1..taps.size {
    if taps[index].arrival < taps[index - 1].arrival { fail :out_of_order(index) }
  }
}

// Each burst's taps are proved to finish in order, but not that it ends before the next begins. So
// this checks the order of them all.
internal fn Run.of(taps: [Tap], take finish_times: List<Int>) -> Run {
  require finish_times.size == taps.size
  claim result.serves(taps) and result.finish_times == finish_times
  claim result.admissions.is_empty()

  var delays = List.filled(taps.size, 0), previous = 0
  for at, tap in taps {
    end = finish_times[at]
    if end < tap.arrival + tap.work or end - tap.work < previous {
      panic("a tap finished out of turn")
    }

    delays[at] = end - tap.arrival - tap.work
    previous = finish_times[at]
  }

  Run { finish_times, delays }
}

// Adds the results of some later taps with limits, which were numbered from 0. That they arrive
// after the earlier ones have finished isn't proved, so this checks it.
internal fn Run.append(
  edit self,
  earlier_taps: ProofOnly<List<Tap>>,
  later: Run,
  later_taps: [Tap],
) {
  proved require @lists(earlier_taps), later.lists(later_taps)
  claim @lists(earlier_taps + later_taps)

  end = @finish_times.last() else 0
  if later_taps.any(tap => tap.arrival < end) { panic("a tap finished out of turn") }

  count = @finish_times.size
  for admission in later.admissions {
    @admissions.push(admission.map(told => Admission { ..told, number: count + told.number }))
  }

  @finish_times.extend(later.finish_times)
  @delays.extend(later.delays)
  proof runs_join(old self, earlier_taps, later, later_taps, self)
}
