// Gives the levels' state at a later time, so that a Run can jump there without playing the
// schedule before it. Each way of making a Run does that through a Jumper.
import ./levels { Level, are_safe }
import ./proofs/resuming { keeping_up_leaves_slack, resumed_level_has_kept_up }
import ./row_totals { RowTotals }
import ./slack_table { SlackTable }
import ./workload { Progress, Workload }

pub type Jumper {
  pub readonly slack_table: read SlackTable,
  // These take a pass over the whole table, so a Run that never jumps doesn't build them.
  row_totals: Frozen<List<RowTotals>>? = none,
  // How far the jobs have got at the latest jump. It's only kept so as to reuse its memory.
  progress: List<Progress> = [],
}
  claim if @row_totals is some(row_totals) { are_row_totals(row_totals, @slack_table) }

spec fn are_row_totals(row_totals: [RowTotals], slack_table: SlackTable) -> Bool {
  row_totals.size == slack_table.rows.size
    and every level, totals in row_totals { totals.is_of(slack_table.rows[level]) }
}

pub fn Jumper.new(slack_table: SlackTable) -> Jumper { Jumper { slack_table } }

// Does the work that would otherwise fall to the first jump, so that later copies can share it.
pub fn Jumper.prepare(edit self) {
  claim @row_totals is not none

  if @row_totals is none {
    @row_totals = Frozen.of(@slack_table.rows.map(row => RowTotals(row)))
  }
}

// The levels at the time that a workload has just jumped to, in a schedule with no taps. They reuse
// the memory of `spare`.
pub fn Jumper.levels_from(
  edit self,
  workload: Workload,
  take spare: List<Level> = [],
) -> List<Level> {
  proved require workload.is_of(@slack_table.tasks), workload.has_just_jumped()
  claim are_safe(result, @slack_table, workload.reached)

  workload.list_progress(edit @progress)
  @resume(spare, proof_only(workload.reached))
}

// The levels at `time`, as if every job that's released before then were over.
pub fn Jumper.idle_levels_at(edit self, time: Size) -> List<Level> {
  claim are_safe(result, @slack_table, time)

  @progress = @slack_table.tasks.map(task => Progress { job: time.ceil_div(task.period), used: 0 })
  @resume([], proof_only(time))
}

// Fills `levels` with the state that the jobs have reached.
fn Jumper.resume(edit self, take levels: List<Level>, now: ProofOnly<Size>) -> List<Level> {
  spec tasks = (old @slack_table).tasks

  proved require @progress.size == tasks.size
  proved require every level, task in tasks { @progress[level].keeps_up(tasks[..level], task, now) }
  claim are_safe(result, @slack_table, now)

  @prepare()
  row_totals = @row_totals else never
  levels.clear()
  for index in 0..@slack_table.tasks.size {
    Progress { job, used } = @progress[index]
    levels.push(Level.resume(@slack_table, index, row_totals[index], job, used))
    proof resumed_level_has_kept_up(levels[index], @progress[index], @slack_table, index, now)
  }

  proof keeping_up_leaves_slack(levels, @slack_table, now, levels.size)
  levels
}
