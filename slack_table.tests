import random
import ./model { Model }
import ./plain_table { plain_rows }
import ./samples { periodic, random_tasks, random_wide_tasks }

test "a table that was worked out by hand" {
  // The first task runs in ticks 0, 4, 8, 12 and 16, so it leaves 4, 9 and 13 ticks free before
  // the second's deadlines at 6, 12 and 18.
  slack_table = SlackTable([periodic(4, 1), periodic(6, 2)])
  expect slack_table.rows == [Row { initial: 3, gains: [3] }, Row { initial: 2, gains: [3, 2] }]
  expect slack_table.cycle == 12 and slack_table.entry_count() == 3
}

test "periods that divide each other need one entry each" {
  slack_table = SlackTable([periodic(10, 1), periodic(1_000, 100), periodic(1_000_000, 100_000)])
  expect slack_table.cycle == 1_000_000 and slack_table.entry_count() == 3
}

expect SlackTable([]).entry_count() == 0
expect SlackTable([periodic(2, 1), periodic(4, 2)]) succeeds
expect SlackTable([periodic(4, 2), periodic(2, 1)]) fails :misses_deadline(1)
expect SlackTable([periodic(4, 5)]) fails :misses_deadline(0)
expect SlackTable([Task { period: 4, budget: 1, deadline: 5 }]) fails :deadline_after_period(0)

fn refusal_of(tasks: [Task], max_entries: EntryLimit = default_max_entries) -> Text {
  _ = SlackTable(tasks, max_entries) catch e { return "{e}" }
  "accepted"
}

test "a refusal blames the first task that's at fault" {
  expect refusal_of([periodic(10, 6), Task { period: 10, budget: 5, deadline: 11 }])
    == "task 1 has a deadline that's longer than its period"
  expect refusal_of([
    periodic(10, 6),
    periodic(10, 5),
    Task { period: 10, budget: 1, deadline: 11 },
  ]) == "task 1 can miss its deadline, even with no taps"
}

test "a slow task is only blamed if the rows above it fit in the table" {
  tasks = [periodic(7, 1), periodic(11, 1), periodic(13, 13)]
  expect SlackTable(tasks, max_entries: 7) fails :too_large(7)
  expect SlackTable(tasks, max_entries: 8) fails :misses_deadline(2)
}

expect SlackTable([], max_entries: 0) succeeds

test "a table may have as many entries as the limit, and no more" {
  tasks = [periodic(7, 1), periodic(11, 1), periodic(13, 1)]
  expect SlackTable(tasks, max_entries: 85).entry_count() == 1 + 7 + 77
  expect SlackTable(tasks, max_entries: 84) fails :too_large(84)
}

test "a table of any number of levels is accepted exactly if its entries are within the limit" (
  seed: u32,
) {
  var rng = random.new(seed)
  tasks = random_wide_tasks(edit rng)
  needed = plain_rows(tasks).sum(row => row.gains.size)
  expect SlackTable(tasks, max_entries: needed).entry_count() == needed
  expect SlackTable(tasks, max_entries: needed - 1) fails :too_large(_)
}

test "1 kHz, 60 Hz and 30 Hz are refused with a hint, and accepted if a period moves by a tick" {
  (sensor, screen) = (periodic(1_000, 100), periodic(16_667, 1_666))
  expect refusal_of([sensor, screen, periodic(33_333, 3_333)])
    == "the slack table would have more entries than max_entries (4194304); "
      + "periods that are multiples of one another need far fewer"
  expect SlackTable([sensor, screen, periodic(33_334, 3_333)]).entry_count() == 1_501
}

test "every refusal for size gives a way out, and it works" (seed: u32) {
  var rng = random.new(seed)
  var periods = List.filled_by(rng.between(2, 6), _ => rng.between(100, 10_000))
  periods.sort()
  limit = rng.between(periods.size, 1_000)
  refusal = refusal_of(periods.map(period => periodic(period, 1)), limit)
  if refusal == "accepted" { return }
  expect refusal.ends_with("({limit}); periods that are multiples of one another need far fewer")

  for at in 1..periods.size { periods[at] = periods[at].round_up(periods[at - 1]) }

  expect SlackTable(periods.map(period => periodic(period, 1)), limit).entry_count() == periods.size
}

test "a cycle that wouldn't fit in an Int is refused" {
  tasks = [periodic((1 << 30) - 5, 1), periodic(max_ticks, 1), periodic(max_ticks - 1, 1)]
  expect SlackTable(tasks, max_entries: 1 << 30) fails :too_large(_)
}

test "the longest period works below the shortest" {
  slack_table = SlackTable([periodic(2, 1), periodic(max_ticks, 1 << 30), periodic(max_ticks, 1)])
  expect slack_table.rows[1] == Row { initial: (1 << 30) - 1, gains: [1 << 30, (1 << 30) - 1] }
  expect slack_table.rows[2].initial == (1 << 30) - 2
}

test "a slow task below a full processor is refused promptly" {
  tasks = [periodic(2, 1), periodic(2, 1), periodic(max_ticks, 1)]
  expect SlackTable(tasks) fails :misses_deadline(2)
}

test "a long row is built promptly below tasks that leave one tick in three million" {
  periods: List<Ticks> = [2, 3, 7, 43, 1_807, 3_263_442 + 43]
  gains = SlackTable(periods.map(period => periodic(period, 1))).rows[5].gains
  expect gains.size == 3_263_442 / 43 and gains.sum() == 1
}

fn expect_rows_match_idle_time(tasks: [Task]) {
  for level, row in SlackTable(tasks).rows {
    var plain = Model(tasks[..=level]), idle = 0, total = Int(row.initial)
    expect row.initial == plain.slack(level)
    for job in 0..=2 * row.gains.size {
      while plain.now < job * tasks[level].period + tasks[level].deadline {
        if plain.ready_level() is some(ready) {
          plain.run_job(ready, tasks[ready].budget)
        } else {
          plain.now += 1
          idle += 1
        }
      }

      expect total == idle
      total += row.gains[job % row.gains.size]
    }
  }
}

test "a row adds up to the time that's idle at its level before each deadline" (seed: u32) {
  var rng = random.new(seed)
  expect_rows_match_idle_time(random_tasks(edit rng))
}

test "long rows add up to the idle time, for busy tasks whose periods have no common factor" {
  expect_rows_match_idle_time([periodic(13, 4), periodic(37, 12), periodic(401, 135)])
  expect_rows_match_idle_time([periodic(2, 1), periodic(3, 1), periodic(7, 1), periodic(43, 1)])
}

test "rows are the plain ones, with periods of any length" (seed: u32) {
  var rng = random.new(seed)
  tasks = random_wide_tasks(edit rng)
  expect SlackTable(tasks).rows == plain_rows(tasks)
}

test "rows of several blocks are the plain ones, though their readings wrap many times" {
  unit = 10_000_000
  tasks = [
    periodic(73 * unit, 20 * unit + 1),
    Task { period: 127 * unit, budget: 30 * unit + 7, deadline: 100 * unit + 3 },
    Task { period: 401 * unit, budget: 60 * unit, deadline: each(333 * unit + 1, 401 * unit) },
  ]
  rows = SlackTable(tasks).rows
  expect rows[2].gains.size > 2 * block_size and rows == plain_rows(tasks)
}
