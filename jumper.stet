// Gives the levels' state at a later time, so that a Run can jump there without playing the
// schedule before it. Each way of making a Run does that through a Jumper.
import ./levels { Level, are_safe }
import ./proofs/resuming { keeping_up_leaves_slack, resumed_level_has_kept_up }
import ./proofs/safety { cycle_starts_safely }
import ./row_totals { RowTotals }
import ./slack_table { SlackTable }
import ./workload { Progress, Workload }

// The cores of a Run share one Jumper, and each has a Landing of its own.
pub type Jumper {
  pub readonly slack_table: read SlackTable,
  // These take a pass over the whole table, so they're none until a Run calls `prepare`.
  row_totals: List<RowTotals>? = none,
}
  claim if @row_totals is some(row_totals) { are_row_totals(row_totals, @slack_table) }

spec fn are_row_totals(row_totals: [RowTotals], slack_table: SlackTable) -> Bool {
  row_totals.size == slack_table.rows.size
    and every level, totals in row_totals { totals.is_of(slack_table.rows[level]) }
}

// Where the latest jump landed. Each jump reuses its memory.
pub type Landing { pub levels: List<Level> = [], progress: List<Progress> = [] }

pub fn Landing.new() -> Landing { Landing {} }

pub fn Jumper.new(slack_table: SlackTable) -> Jumper { Jumper { slack_table } }

pub spec fn Jumper.is_prepared(self) -> Bool { @row_totals is not none }

pub fn Jumper.prepare(edit self) {
  claim @is_prepared() and @slack_table == old @slack_table

  if @row_totals is none { @row_totals = @slack_table.rows.map(row => RowTotals(row)) }
}

// Lands at the start of a cycle. No job outlasts its cycle, so every cycle starts in the same
// state, whatever happened before it.
pub fn Jumper.land_at_cycle_start(self, edit landing: Landing, start: Size) {
  proved require start % @slack_table.cycle == 0
  claim are_safe(landing.levels, @slack_table, start)

  landing.levels.clear()
  for index in 0..@slack_table.tasks.size { landing.levels.push(Level(@slack_table, index, start)) }

  proof cycle_starts_safely(landing.levels, @slack_table, start)
}

// Lands where a workload has just jumped to, in a schedule with no taps.
pub fn Jumper.land_with(self, edit landing: Landing, workload: Workload) {
  proved require @is_prepared(), workload.is_of(@slack_table.tasks), workload.has_just_jumped()
  claim are_safe(landing.levels, @slack_table, workload.reached)

  workload.list_progress(edit landing.progress)
  @resume(edit landing.levels, landing.progress, proof_only(workload.reached))
}

// Lands at `time`, as if every job that's released before then were over.
pub fn Jumper.land_idle_at(self, edit landing: Landing, time: Size) {
  proved require @is_prepared()
  claim are_safe(landing.levels, @slack_table, time)

  progress = @slack_table.tasks.map(task => Progress { job: time.ceil_div(task.period), used: 0 })
  @resume(edit landing.levels, progress, proof_only(time))
}

// Sets the levels to the state that their jobs have reached.
fn Jumper.resume(self, edit levels: List<Level>, progress: [Progress], now: ProofOnly<Size>) {
  spec tasks = @slack_table.tasks

  proved require @is_prepared(), progress.size == tasks.size
  proved require every level, task in tasks { progress[level].keeps_up(tasks[..level], task, now) }
  claim are_safe(levels, @slack_table, now)

  row_totals = @row_totals else never
  levels.clear()
  for index in 0..@slack_table.tasks.size {
    Progress { job, used } = progress[index]
    levels.push(Level.resume(@slack_table, index, row_totals[index], job, used))
    proof resumed_level_has_kept_up(levels[index], progress[index], @slack_table, index, now)
  }

  proof keeping_up_leaves_slack(levels, @slack_table, now, levels.size)
}
