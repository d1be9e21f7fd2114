// The spec functions in which the claims about a Run are stated. Three of them build on each other:
// - `has_valid_times_for` is given just the admitted taps, and covers their times and delays.
// - `is_valid_for` is given the caller's whole list, and adds the admissions and promises.
// - `is_valid_part_for` adds that no admission is left out, so that parts can be joined.
part of run

// Each tap gets all of its work, after it has arrived and the one ahead of it has finished.
pub spec fn finish_in_order(taps: [Tap], finish_times: [Int]) -> Bool {
  finish_times.size == taps.size and every at in 0..taps.size {
    start = finish_times[at] - taps[at].work
    start >= taps[at].arrival and (at == 0 or start >= finish_times[at - 1])
  }
}

// The taps finish in order, and each one's delay is the time that it didn't spend on its own work.
pub spec fn Run.has_valid_times_for(self, taps: [Tap]) -> Bool {
  finish_in_order(taps, @finish_times)
    and @delays.size == taps.size
    and every at, tap in taps { @delays[at] == @finish_times[at] - tap.arrival - tap.work }
}

// The taps that weren't turned away. With no admissions, that's all of them.
pub spec fn admitted(taps: [Tap], admissions: [Admission?]) -> [Tap] {
  claim if admissions.size == taps.size { result.size == admitted_count(admissions) }
  claim every tap in result { taps.has(tap) }

  if taps.is_empty() or admissions.size != taps.size { return taps }
  last = taps.size - 1
  earlier = admitted(taps[..last], admissions[..last])
  if admissions[last] is none { earlier } else { earlier + [taps[last]] }
}

pub spec fn admitted_count(admissions: [Admission?]) -> Int {
  admissions.count(admission => admission is not none)
}

// Only a tap with a limit is turned away or gets a promise, and a promise meets its limit.
internal spec fn Tap.may_be_told(self, admission: Admission?, number: Int) -> Bool {
  told = admission else return @limit is not none
  limit = @limit else return told.number == number and told.promise is none
  told.number == number and told.promise is some(promise) and promise <= @arrival + limit
}

pub spec fn are_admissions_of(admissions: [Admission?], taps: [Tap]) -> Bool {
  opaque
  if admissions.is_empty() {
    return every tap in taps { tap.limit is none }
  }

  admissions.size == taps.size and every at in 0..taps.size {
    taps[at].may_be_told(admissions[at], admitted_count(admissions[..at]))
  }
}

// Each tap is told something, and those that are admitted are served, each by any promise.
pub spec fn Run.is_valid_for(self, taps: [Tap]) -> Bool {
  opaque
  are_admissions_of(@admissions, taps)
    and @has_valid_times_for(admitted(taps, @admissions))
    and every admission in @admissions {
      if admission is some(told) and told.promise is some(promise) {
        told.number < @finish_times.size and @finish_times[told.number] <= promise
      }
    }
}

// The same, with an admission for every tap, as each part of a Run with limits has.
internal spec fn Run.is_valid_part_for(self, taps: [Tap]) -> Bool {
  @is_valid_for(taps) and @admissions.size == taps.size
}

// Callers' claims may use these older names.
pub spec fn Run.serves(self, taps: [Tap]) -> Bool { @has_valid_times_for(taps) }
pub spec fn Run.answers(self, taps: [Tap]) -> Bool { @is_valid_for(taps) }

pub spec fn arrive_in_order(taps: [Tap]) -> Bool {
  every at in 1..taps.size { taps[at - 1].arrival <= taps[at].arrival }
}
