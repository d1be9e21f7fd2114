// Runs whose taps have limits.
import random
import ./comparison { Comparison }
import ./decisions { Policy }
import ./kernel { Admission }
import ./model { model_finish_times }
import ./run { Run, Tap }
import ./samples { door, limited, periodic, random_short_taps, random_tasks, tap, uniform_job_time }
import ./slack_table { SlackTable }
import ./task { Task }

fn promised(number: Size, promise: Size) -> Admission? { Admission { number, promise } }

test "a tap is admitted exactly if its promise meets its limit" {
  slack_table = SlackTable([door])
  expect Run(slack_table, :slack_stealing, [limited(0, 4, 4)], _ => 6)
    == Run { finish_times: [4], delays: [0], admissions: [promised(0, 4)] }
  expect Run(slack_table, :background, [limited(0, 4, 4)], _ => 6) == Run { admissions: [none] }
  expect Run(slack_table, :background, [limited(0, 4, 10)], _ => 6)
    == Run { finish_times: [10], delays: [6], admissions: [promised(0, 10)] }
}

test "the times cover the admitted taps, and each policy admits its own" {
  taps = [limited(0, 5, 10), limited(0, 5, 11), limited(1, 3, 13), limited(2, 1, 18), tap(2, 1)]
  expect Run(SlackTable([door]), :slack_stealing, taps, _ => 6) == Run {
    finish_times: [11, 14, 21],
    delays: [6, 10, 18],
    admissions: [none, promised(0, 11), promised(1, 14), none, Admission { number: 2 }],
  }

  background = Run(SlackTable([door]), :background, taps, _ => 6)
  expect background.finish_times == [9, 10, 17]
  expect List.filled_by(5, index => background.admission(index))
    == [none, none, promised(0, 9), promised(1, 10), Admission { number: 2 }]
}

test "below a short deadline, stealing admits a tap that background service turns away" {
  slack_table = SlackTable([Task { period: 10, budget: 2, deadline: 3 }])
  taps = [limited(0, 2, 3), limited(0, 2, 4), limited(9, 2, 2)]
  Comparison { slack_stealing, background } = Comparison(slack_table, taps, _ => 2)
  expect slack_stealing.admissions == [none, promised(0, 4), promised(1, 11)]
  expect slack_stealing.finish_times == [4, 11]
  expect background.admissions == [none, promised(0, 4), none] and background.finish_times == [4]
}

test "a promise counts time that's given back at the very tick of arrival, and none after" {
  slack_table = SlackTable([door])
  expect Run(slack_table, :slack_stealing, [limited(2, 12, 12)], _ => 2)
    == Run { finish_times: [14], delays: [0], admissions: [promised(0, 14)] }
  expect Run(slack_table, :slack_stealing, [limited(2, 12, 22)], _ => 3)
    == Run { finish_times: [18], delays: [4], admissions: [promised(0, 24)] }
  expect Run(slack_table, :slack_stealing, [limited(2, 12, 21)], _ => 3).admission(0) is none
}

test "a full processor promises only the time that it has been given back" {
  full = SlackTable([Task { period: 10, budget: 10, deadline: 10 }])
  policy = each(Policy.all)
  patient = limited(5, 1, 4_294_967_295)
  expect Run(full, policy, [patient], _ => 10) == Run { admissions: [none] }
  expect Run(full, policy, [patient, tap(6, 1)], _ => 10) fails :starved(1)
  expect Run(full, policy, [limited(7, 4, 100), limited(7, 3, 3)], _ => 7)
    == Run { finish_times: [10], delays: [0], admissions: [none, promised(0, 10)] }
}

test "a tap is turned away if an early finish could make it late" {
  slack_table = SlackTable([periodic(20, 5), periodic(15, 3), periodic(20, 3)])
  (third, end) = each((3, 28), (1, 31))
  times = [5, 3, third]
  expect Run(slack_table, :slack_stealing, [tap(0, 14)], job => times[job.level]).finish_times
    == [end]
  expect Run(slack_table, :slack_stealing, [limited(0, 14, 30)], job => times[job.level])
    == Run { admissions: [none] }

  taps = [limited(0, 14, 39)]
  stealing = Run(slack_table, :slack_stealing, taps, job => times[job.level])
  expect stealing.finish_times == [end] and stealing.admission(0)?.promise is some(31..=39)
  expect Run(slack_table, :background, taps, job => times[job.level]).admission(0)
    == promised(0, 39)
}

test "admitted taps keep their promises, and finish as if the others had never come" (
  seed: u32,
  policy: Policy,
) {
  var rng = random.new(seed)
  tasks = random_tasks(edit rng)
  taps = random_short_taps(edit rng).map(plain => {
    if rng.chance(0.8) { Tap { ..plain, limit: rng.between(1, 40) } } else { plain }
  })

  run = Run(SlackTable(tasks), policy, taps, job => uniform_job_time(tasks, seed, job)) catch e {
    expect e is :starved(index) and taps[index].limit is none and SlackTable(tasks).is_full()
    return
  }

  var admitted = List<Tap>(), admissions = List<Admission>()
  for index, listed in taps {
    admission = run.admission(index) else {
      expect listed.limit is not none
      continue
    }

    expect admission.number == admitted.size
      and (admission.promise is none) == (listed.limit is none)
    if admission.promise is some(promise) and listed.limit is some(limit) {
      expect run.finish_times[admission.number] <= promise <= listed.arrival + limit
    }

    admitted.push(listed)
    admissions.push(admission)
  }

  expect run.finish_times
    == model_finish_times(tasks, policy, admitted, job => uniform_job_time(tasks, seed, job))
  again = Run(SlackTable(tasks), policy, admitted, job => uniform_job_time(tasks, seed, job))
  background =
    model_finish_times(tasks, :background, admitted, job => uniform_job_time(tasks, seed, job))
  for number, end in background {
    expect run.finish_times[number] <= end and again.admission(number) == admissions[number]
  }
}
