// Compares the delays of the same taps under slack stealing and under background service.
import unicode
import ./decisions { Job }
import ./run { Run, RunError, Tap, arrive_in_order }
import ./simulation { make_both_runs }
import ./slack_table { SlackTable }

pub data Comparison { slack_stealing: Run, background: Run }

// Makes a Run with each policy. A job takes the same time in both, but each admits taps for itself.
pub fn Comparison.new(
  slack_table: SlackTable,
  taps: [Tap],
  job_time: pure fn(Job) -> Int,
) -> Comparison fails RunError {
  claim if succeeds {
    result.slack_stealing.is_valid_for(taps) and result.background.is_valid_for(taps)
  }

  claim (fails :out_of_order(_)) == not arrive_in_order(taps)
  claim if fails :bad_job_time(job) {
    job.level < slack_table.tasks.size
      and not (1 <= job_time(job) <= slack_table.tasks[job.level].budget)
  }

  (slack_stealing, background) = make_both_runs(slack_table, taps, job_time)
  Comparison { slack_stealing, background }
}

// A table with a row for each policy. Its figures cover the admitted taps, and if any tap has a
// limit, a last column counts the rest.
pub Comparison is Shown {
  fn text(self) -> Text {
    var titles: List<Text> = ["Delay in ticks", "mean", "median", "99%", "worst", "not delayed"]
    if not @slack_stealing.admissions.is_empty() { titles.push("turned away") }
    rows: List<List<Text>> = [
      titles,
      table_row("slack stealing", @slack_stealing),
      table_row("background", @background),
    ]

    unicode.format_table(rows, [:left, :right, :right, :right, :right, :right, :right]).trim_end()
  }
}

fn table_row(title: Str, run: Run) -> List<Text> {
  if run.admissions.is_empty() { return delay_cells(title, run) else [title, "no taps"] }

  var row = delay_cells(title, run) else [title, "-", "-", "-", "-", "-"]
  row.push("{run.admissions.count(admission => admission is none)} of {run.admissions.size}")
  row
}

fn delay_cells(title: Str, run: Run) -> List<Text>? {
  summary = try Summary.of(run.delays)
  [
    title,
    summary.mean.to_fixed(1),
    "{summary.median}",
    "{summary.percentile_99}",
    "{summary.worst}",
    "{summary.undelayed_count} of {run.delays.size}",
  ]
}

// The median and the 99th percentile go by nearest rank, so each is a delay that some tap had.
pub data Summary { mean: F64, median: Int, percentile_99: Int, worst: Int, undelayed_count: Size }

// Returns none if there are no delays.
pub fn Summary.of(take delays: List<Int>) -> Summary? {
  delays.sort_by_int(delay => delay)
  worst = try delays.last()
  Summary {
    mean: delays.sum(delay => F64(delay)) / F64(delays.size),
    median: percentile(delays, 50),
    percentile_99: percentile(delays, 99),
    worst,
    undelayed_count: delays.count(delay => delay == 0),
  }
}

fn percentile(sorted_delays: [Int], percent: Int) -> Int {
  require sorted_delays.size > 0, 1 <= percent <= 100

  sorted_delays[(sorted_delays.size * percent).ceil_div(100) - 1]
}
