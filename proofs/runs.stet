// Lemmas about a Run's admissions, as one more tap is offered or a later part is added.
import ../kernel { Admission }
import ../run { Run, Tap, admitted, admitted_count, are_admissions_of }

// The later admissions follow the earlier ones, with their numbers raised by `count`.
pub spec fn are_joined(
  earlier: [Admission?],
  later: [Admission?],
  count: Int,
  whole: [Admission?],
) -> Bool {
  whole.size == earlier.size + later.size
    and whole[..earlier.size] == earlier
    and every at in 0..later.size {
      if later[at] is some(told) {
        whole[earlier.size + at] is some(joined)
          and joined.number == count + told.number
          and joined.promise == told.promise
      } else {
        whole[earlier.size + at] is none
      }
    }
}

proof fn admitted_taps_join(
  earlier: [Admission?],
  earlier_taps: [Tap],
  later: [Admission?],
  later_taps: [Tap],
  whole: [Admission?],
  size: Int,
) {
  require earlier.size == earlier_taps.size, later.size == later_taps.size, 0 <= size <= later.size
  require are_joined(earlier, later, admitted_count(earlier), whole)
  decreases size
  claim admitted(earlier_taps + later_taps[..size], whole[..earlier.size + size])
    == admitted(earlier_taps, earlier) + admitted(later_taps[..size], later[..size])

  if size > 0 {
    admitted_taps_join(earlier, earlier_taps, later, later_taps, whole, size - 1)
  }
}

pub proof fn runs_join(
  earlier: Run,
  earlier_taps: [Tap],
  later: Run,
  later_taps: [Tap],
  whole: Run,
) {
  spec taps = earlier_taps + later_taps

  require earlier.is_valid_part_for(earlier_taps), later.is_valid_part_for(later_taps)
  require are_joined(
    earlier.admissions, later.admissions, earlier.finish_times.size, whole.admissions,
  )
  require whole.finish_times == earlier.finish_times + later.finish_times
  require whole.delays == earlier.delays + later.delays
  require every tap in later_taps { tap.arrival >= (earlier.finish_times.last() else 0) }

  claim whole.is_valid_for(taps)

  prove every at in 0..taps.size {
    taps[at].may_be_told(whole.admissions[at], admitted_count(whole.admissions[..at]))
  } by {
    if at >= earlier_taps.size {
      size = at - earlier_taps.size
      admitted_taps_join(
        earlier.admissions, earlier_taps, later.admissions, later_taps, whole.admissions, size,
      )
    }
  }

  admitted_taps_join(
    earlier.admissions, earlier_taps, later.admissions, later_taps, whole.admissions,
    later_taps.size,
  )
  prove whole.has_valid_times_for(
    admitted(earlier_taps, earlier.admissions) + admitted(later_taps, later.admissions)
  )
}

pub proof fn one_more_admission(
  admissions: [Admission?],
  taps: [Tap],
  admission: Admission?,
  tap: Tap,
  has_limits: Bool,
) {
  spec after = if has_limits { admissions + [admission] } else { admissions }
  spec earlier = admitted(taps, admissions)

  require are_admissions_of(admissions, taps), tap.may_be_told(admission, earlier.size)
  require if has_limits {
    admissions.size == taps.size
  } else {
    admissions.is_empty() and tap.limit is none
  }

  claim are_admissions_of(after, taps + [tap])
  claim admitted(taps + [tap], after) == if admission is none { earlier } else { earlier + [tap] }
}
