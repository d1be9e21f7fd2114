// Times the kernel's decisions and the largest tables.
import slackgate { Kernel, SlackTable, Task, Ticks }

// Tasks with equal shares of a load, which is in thousandths of the processor.
fn tasks_with(periods: [Ticks], load: Int) -> List<Task> {
  periods.map(period => {
    Task { period, budget: period * load / 1_000 / periods.size, deadline: period }
  })
}

fn table_with_levels(count: Size) -> SlackTable {
  periods = [2_000, 4_000, 5_000, 10_000, 20_000, 50_000, 100_000, 200_000]
  SlackTable(tasks_with(List.filled_by(count, level => Ticks(periods[level * 8 / count])), 800))
}

fn time_decisions(level_count: Size) {
  count = 20_000_000
  var kernel = Kernel(table_with_levels(level_count))
  start = Clock.monotonic()
  for step in 0..count {
    if step % 13 == 0 { kernel.add_tap() }
    kernel.advance(kernel.decide().ticks, is_finished: step % 3 == 0)
  }

  nanoseconds = (Clock.monotonic() - start).micros() * 1_000 / count
  Console.print("{level_count} levels: {nanoseconds} ns a decision, up to tick {kernel.now}")
}

// Periods that have no common factor bring the table close to its default limit.
fn time_table(load: Int) {
  start = Clock.monotonic()
  slack_table = SlackTable(tasks_with([1_009, 4_099, 400_009], load))
  elapsed = Clock.monotonic() - start
  Console.print("{slack_table.entry_count()} entries at {load / 10}% load: {elapsed}")
}

fn main() {
  for level_count in [4, 8, 64] { time_decisions(level_count) }
  for load in [500, 990] { time_table(load) }
}
