// A program that uses the package. It drives a kernel by hand to draw a small schedule, and then
// compares the two policies over a rush hour at a ticket gate, with and without time limits.
import random
import slackgate { Comparison, Job, Kernel, Policy, SlackTable, Tap, Task }

// A tick is a microsecond here.
const gate_tasks = [
  Task { period: 2_000, budget: 400, deadline: 2_000 },         // Read the light beams.
  Task { period: 5_000, budget: 1_000, deadline: 5_000 },       // Drive the door's motor.
  Task { period: 20_000, budget: 4_000, deadline: 20_000 },     // Track the passengers.
  Task { period: 50_000, budget: 7_000, deadline: 40_000 },     // Check that the door is clear.
  Task { period: 200_000, budget: 24_000, deadline: 200_000 },  // Test the sensors.
]

// Draws each tick of a schedule in which a tap arrives at tick 1, and needs four ticks.
fn timeline(policy: Policy) -> Text {
  sensor = Task { period: 5, budget: 2, deadline: 5 }
  door = Task { period: 15, budget: 5, deadline: 15 }
  var kernel = Kernel(SlackTable([sensor, door]), policy), line = "", tap_work_left = 4
  while kernel.now < 30 {
    if kernel.now == 1 { kernel.add_tap() }
    match kernel.decide().work {
      :tap(_) => {
        line.push('T')
        tap_work_left -= 1
        kernel.advance(1, is_finished: tap_work_left == 0)
      }
      :job(job) => {
        line.add(["s", "d"][job.level])
        kernel.advance(1)
      }
      :idle => {
        line.push('.')
        kernel.advance(1)
      }
    }
  }

  line
}

// Offers a kernel three cards at once, each of which has to be answered within 200 ms.
fn offer_cards() {
  var kernel = Kernel(SlackTable(gate_tasks))
  for work in [20_000, 15_000, 5_000] {
    if kernel.offer_tap(work, limit: 200_000)?.promise is some(promise) {
      Console.print("{work} ticks of work: promised by tick {promise}")
    } else {
      Console.print("{work} ticks of work: turned away")
    }
  }
}

// About one passenger a second, each of whose cards takes 1 to 6 ms to answer.
fn rush_hour() -> List<Tap> {
  var rng = random.new(1), taps = List<Tap>(), arrival = 0
  for _ in 0..3_600 {
    arrival += rng.between(500_000, 1_500_000)
    taps.push(Tap { arrival, work: rng.between(1_000, 6_000) })
  }

  taps
}

// A job takes between 70% and all of its budget.
fn job_time(job: Job) -> Int {
  budget = gate_tasks[job.level].budget
  var rng = random.stream(job.level, job.number)
  rng.between(budget * 7 / 10, budget)
}

fn main() {
  Console.print("A tap (T) arrives at tick 1, among sensor (s) and door (d) jobs.")
  Console.print("slack stealing  {timeline(:slack_stealing)}")
  Console.print("background      {timeline(:background)}")

  slack_table = SlackTable(gate_tasks)
  Console.print(
    "\nA rush hour, in microseconds, from a table of {slack_table.entry_count()} entries."
  )
  Console.print("{Comparison(slack_table, rush_hour(), job_time)}")

  Console.print("\nThe same, with a limit of 10 ms on each tap.")
  hurried = rush_hour().map(tap => Tap { ..tap, limit: 10_000 })
  Console.print("{Comparison(slack_table, hurried, job_time)}")

  Console.print("\nThree slow cards arrive at tick 0, each with a limit of 200 ms.")
  offer_cards()
}
