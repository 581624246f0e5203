// Works out a member's standing on any day from their history. No standing is ever saved.
import ../share/days { Day }
import ../share/policy { grace_days }
import ./history { History, Visit }

part standing_proofs

pub type Standing =
  | good(next_due: Day)
  | owes(deadline: Day)
  | makeup_booked(deadline: Day)  // The deadline may have passed.
  | suspended(deadline: Day)

pub fn Standing.may_shop(self) -> Bool {
  claim result == (self is :good(_) | :owes(_) | :makeup_booked(_))

  self is not :suspended(_)
}

// The standing at the end of `day`, or so far if that's today.
pub fn on(history: History, day: Day) -> Standing {
  spec worked = history.shifts_worked(day)
  spec last_day = deadline(history, day)
  spec has_makeup =
    history.visits.any(visit => visit.booked_on <= last_day and is_live_spec(visit, day))

  claim (result is :good(_)) == (worked >= history.shifts_due(history.cycles_ended(day)))
  claim match result {
    :good(next_due) => next_due == history.cycle_end(history.oldest_unsettled(day))
    :makeup_booked(shown) => shown == last_day and has_makeup
    :owes(shown) => shown == last_day and not has_makeup and day <= last_day
    :suspended(shown) => shown == last_day and not has_makeup and day > last_day
  }

  // Nobody is suspended while they have an upcoming makeup that they booked by their deadline.
  claim every visit in history.visits {
    if visit.outcome is :pending and visit.booked_on <= min(day, last_day) and day <= visit.day {
      result.may_shop()
    }
  }

  // Nobody is suspended who has worked all the shifts that were due two weeks ago.
  claim if worked >= history.shifts_due(history.cycles_ended(day - 14)) { result.may_shop() }

  // Nobody who hasn't goes on shopping, once all their bookings are over two weeks behind them.
  claim if worked < history.shifts_due(history.cycles_ended(day - 14))
      and history.visits.all(visit => visit.day + 14 < day and not is_live_spec(visit, day)) {
    not result.may_shop()
  }

  due = history.cycle_end(history.oldest_unsettled(day))
  if day <= due { return :good(due) }

  limit = deadline(history, day)
  if history.visits.any(visit => protects(visit, limit, day)) { return :makeup_booked(limit) }
  if day <= limit { :owes(limit) } else { :suspended(limit) }
}

// ## Bookings that protect their member

// The positions of the visits that keep their member from being suspended over this deadline.
pub fn protecting(history: History, limit: Day, day: Day) -> List<Size> {
  var found = List<Size>()
  for i, visit in history.visits {
    if protects(visit, limit, day) { found.push(i) }
  }

  found
}

fn protects(visit: Visit, limit: Day, day: Day) -> Bool {
  visit.booked_on <= limit and is_live(visit, day)
}

// A booking is live from when it's made until it's marked, canceled or called off. One that nobody
// has marked lasts a while after its shift, since they may well have worked it. This is at the end
// of `day`.
pub fn is_live(visit: Visit, day: Day) -> Bool {
  claim result == is_live_spec(visit, day)

  is_over = match visit.outcome {
    :pending => day > visit.day + grace_days
    :worked | :missed => day >= visit.day
    :canceled(when) | :called_off(when) => day >= when
  }

  visit.booked_on <= day and not is_over
}

// ## Deadlines

// The last day to work or book a makeup for the oldest unsettled cycle.
fn deadline(history: History, day: Day) -> Day {
  deadline_of(history, history.oldest_unsettled(day), day)
}

// A cycle's deadline, with the call-offs that have been made by `day`.
fn deadline_of(history: History, cycle: Int, day: Day) -> Day {
  spec usual = history.cycle_end(cycle) + 14

  claim result >= usual
  claim result == usual
    or history.visits.any(visit => visit.outcome is :called_off(_) and result == visit.day + 14)
  claim every visit in history.visits {
    if visit.outcome is :called_off(when) and when <= day and visit.booked_on <= result {
      result >= visit.day + 14
    }
  }

  // It's put off no further than that calls for, so a shift that was booked too late doesn't count.
  claim every earlier in usual..result { is_too_soon(history, earlier, day) }

  var limit = history.cycle_end(cycle) + grace_days
  while history.visits.first_where(visit => puts_off(visit, limit, day)) is some(called_off) {
    limit = called_off.day + grace_days
  }

  limit
}

// It isn't a member's fault if the co-op calls off their makeup, so they get time to find another.
fn puts_off(visit: Visit, limit: Day, day: Day) -> Bool {
  :called_off(when) = visit.outcome else return false
  when <= day and visit.booked_on <= limit and limit < visit.day + grace_days
}

// The earliest deadline that a booking was made by, among the cycles that are neither settled nor
// excused. That cycle may not have ended yet.
pub fn first_deadline_met(history: History, booked_on: Day, day: Day) -> Day {
  claim booked_on <= result
  claim any cycle: Int { is_open_deadline(history, cycle, result, day) }
  claim every cycle: Int {
    every other in booked_on..result { not is_open_deadline(history, cycle, other, day) }
  }

  var cycle = history.oldest_unsettled(day)
  while history.excused.has(cycle) or deadline_of(history, cycle, day) < booked_on {
    invariant every earlier: Int {
      every other: Int {
        if earlier < cycle and is_open_deadline(history, earlier, other, day) { other < booked_on }
      }
    }

    cycle += 1
  }

  deadline_of(history, cycle, day)
}

// ## The claims' own definitions
// The code doesn't use these, so that one slip can't change both.

// What `is_live` has to say, by NOTES.md.
spec fn is_live_spec(visit: Visit, day: Int) -> Bool {
  last_day = match visit.outcome {
    :pending => visit.day + 14
    :worked | :missed => visit.day - 1
    :canceled(when) | :called_off(when) => when - 1
  }

  visit.booked_on <= day <= last_day
}

// Whether a cycle is neither settled nor excused, and this is its deadline.
spec fn is_open_deadline(history: History, cycle: Int, limit: Int, day: Day) -> Bool {
  usual = history.started + cycle * 28 + 27 + 14
  cycle >= history.oldest_unsettled(day)
    and not history.excused.has(cycle)
    and usual <= limit
    and not is_too_soon(history, limit, day)
    and every earlier in usual..limit { is_too_soon(history, earlier, day) }
}

// Whether this deadline would leave under two weeks after a called-off shift that was booked by it.
spec fn is_too_soon(history: History, limit: Int, day: Int) -> Bool {
  any visit in history.visits {
    visit.outcome is :called_off(when) and when <= day and visit.booked_on <= limit < visit.day + 14
  }
}
