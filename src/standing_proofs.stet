// Compares two histories, for the rules that a call-off or a switch does its member no favor and no
// harm. The claims say when the two agree, which those rules' proofs rest on. No standing needs
// this.
part of standing

pub fn have_same_deadline(a: History, b: History, day: Day) -> Bool {
  spec has_same_visits = a.visits.size == b.visits.size and every i, visit in a.visits {
    visit == b.visits[i] or (gives_no_time(visit) and gives_no_time(b.visits[i]))
  }

  claim result == (deadline(a, day) == deadline(b, day))
  claim if have_same_cycles(a, b) and have_same_work_and_call_offs(a, b, day) { result }

  // So a booking that's pending, missed or canceled has no bearing on a deadline.
  claim if have_same_cycles(a, b) and has_same_visits { result }

  (first, second) = (deadline(a, day), deadline(b, day))
  prove if has_same_visits { a.shifts_worked(day) == b.shifts_worked(day) }
  prove if have_same_cycles(a, b) {
    every cycles: Int { a.shifts_due(cycles) == b.shifts_due(cycles) }
  }

  prove if have_same_cycles(a, b) and a.shifts_worked(day) == b.shifts_worked(day) {
    a.oldest_unsettled(day) == b.oldest_unsettled(day)
  }

  prove if has_call_offs_of(a, b) and has_call_offs_of(b, a) {
    every limit: Int { is_too_soon(a, limit, day) == is_too_soon(b, limit, day) }
  }

  first == second
}

// Whether they also give the same answer at the door.
pub fn have_same_rights(a: History, b: History, day: Day) -> Bool {
  spec limit = deadline(a, day)
  spec has_same_makeups = a.visits.any(
    visit => visit.booked_on <= limit and is_live_spec(visit, day)
  ) == b.visits.any(visit => visit.booked_on <= limit and is_live_spec(visit, day))

  claim if result {
    limit == deadline(b, day) and on(a, day).may_shop() == on(b, day).may_shop()
  }

  claim if have_same_cycles(a, b) and have_same_work_and_call_offs(a, b, day) {
    result == (day <= limit or has_same_makeups)
  }

  have_same_deadline(a, b, day) and on(a, day).may_shop() == on(b, day).may_shop()
}

spec fn have_same_cycles(a: History, b: History) -> Bool {
  a.started == b.started and every cycle: Int { a.excused.has(cycle) == b.excused.has(cycle) }
}

pub spec fn have_same_work_and_call_offs(a: History, b: History, day: Day) -> Bool {
  a.shifts_worked(day) == b.shifts_worked(day) and has_call_offs_of(a, b) and has_call_offs_of(b, a)
}

spec fn has_call_offs_of(a: History, b: History) -> Bool {
  every visit in b.visits { visit.outcome is not :called_off(_) or a.visits.has(visit) }
}

spec fn gives_no_time(visit: Visit) -> Bool { visit.outcome is :pending | :missed | :canceled(_) }
