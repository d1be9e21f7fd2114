// Finds the total of a slack table's row up to any job, which a Run needs in order to jump there.
import ./slack_table { Row }

must not panic

// The checkpoints are the totals before every so many of the gains.
pub type RowTotals { checkpoints: List<Int>, per_cycle: Int }

const checkpoint_spacing = 256

pub spec fn RowTotals.is_of(self, row: Row) -> Bool {
  @per_cycle == row.gains.sum()
    and @checkpoints.size * checkpoint_spacing >= row.gains.size
    and every at, total in @checkpoints {
      total == row.gains[..min(at * checkpoint_spacing, row.gains.size)].sum()
    }
}

pub fn RowTotals.new(row: Row) -> RowTotals {
  claim result.is_of(row)

  var checkpoints = List<Int>(), total = 0, start = 0
  while start < row.gains.size {
    invariant start == min(checkpoints.size * checkpoint_spacing, row.gains.size)

    checkpoints.push(total)
    end = min(start + checkpoint_spacing, row.gains.size)
    total += row.gains[start..end].sum(gain => Int(gain))
    start = end
  }

  RowTotals { checkpoints, per_cycle: total }
}

// The row's initial slack, plus the gains of all the jobs before this one.
pub spec fn row_total_before(row: Row, job: Int) -> Int {
  require job >= 0

  row.initial + job / row.gains.size * row.gains.sum() + row.gains[..job % row.gains.size].sum()
}

pub fn RowTotals.before(self, row: Row, job: Size) -> Int {
  proved require @is_of(row), row_total_before(row, job) <= Int.max_value()
  claim result == row_total_before(row, job)

  index = job % row.gains.size
  checkpoint = index / checkpoint_spacing
  rest = row.gains[checkpoint * checkpoint_spacing..index].sum(gain => Int(gain))
  job / row.gains.size * @per_cycle + @checkpoints[checkpoint] + rest + row.initial
}
