// What a member's card advises: when they're warned, and when they're offered a shift. The page
// only puts this into words. No standing depends on it.
import ../share/days { Day }
import ./clock { WallTime }
import ./history { History, Visit }
import ./replay
import ./standing
import ./state { Booking, State }

// Why a member who has a makeup booked may still need another.
pub type Doubt =
  | rests_on_a_mark  // Only shifts that have started protect them, and those may have been missed.
  | too_few_booked

pub data Advice {
  shifts_unmarked: Int,
  doubt: Doubt?,
  unmet_deadline: Day?,  // Working all their bookings wouldn't keep them from missing this one.
  offers_member_a_shift: Bool,  // on their own first screen
  offers_coordinator_a_shift: Bool,  // on the member's page
}

// `rows` are the member's bookings, in the same order as the history's visits.
pub fn advice(db: State, rows: [(Text, Booking)], history: History, now: WallTime) -> Advice {
  // These include a shift that's over, for the two weeks that it waits for its mark.
  live_bookings = history.visits.count(visit => standing.is_live(visit, now.day))
  owed = history.shifts_owed(now.day)

  var doubt: Doubt? = none
  if standing.on(history, now.day) is :makeup_booked(deadline) {
    protecting = standing.protecting(history, deadline, now.day)
    if protecting.all(i => awaits_mark(db, rows[i].1, now)) {
      doubt = :rests_on_a_mark
    } else if live_bookings < owed {
      doubt = :too_few_booked
    }
  }

  unmet = unmet_deadline(history, now.day)
  is_warned = doubt == :rests_on_a_mark or unmet is not none
  Advice {
    shifts_unmarked: rows.count(((_, booking)) => awaits_mark(db, booking, now)),
    doubt,
    unmet_deadline: unmet,
    offers_member_a_shift: is_warned or live_bookings < max(owed, 1),
    offers_coordinator_a_shift: is_warned,
  }
}

fn awaits_mark(db: State, booking: Booking, now: WallTime) -> Bool {
  shift = db.shift_of(booking)
  replay.outcome_of(booking, shift) is :pending and shift.span.has_started(now)
}

// ## Looking ahead

// For a member who has a makeup booked, the deadline of the first cycle that has ended and would
// suspend them even so.
pub fn unmet_deadline(history: History, today: Day) -> Day? {
  spec plan = as_planned(history, today)
  spec has_makeup = standing.on(history, today) is :makeup_booked(_)

  // Nobody who works all their bookings is suspended over such a cycle without having been warned.
  claim if has_makeup and result is none {
    every day: Day {
      if today <= day and is_behind(plan, today, day) { standing.on(plan, day).may_shop() }
    }
  }

  // And nobody is warned for nothing, or of a later deadline than the first that they'd miss.
  claim if result is some(deadline) {
    has_makeup and any day: Day {
      today <= day
        and is_behind(plan, today, day)
        and standing.on(plan, day) == :suspended(deadline)
        and every earlier: Day {
          if today <= earlier < day { standing.on(plan, earlier).may_shop() }
        }
    }
  }

  if standing.on(history, today) is not :makeup_booked(_) { return none }

  planned = as_planned(history, today)
  due = history.shifts_worked(today) + history.shifts_owed(today)
  prove due == plan.shifts_due(plan.cycles_ended(today))
  var day = today
  while planned.shifts_worked(day) < due {
    invariant every earlier: Day {
      if today <= earlier < day { standing.on(plan, earlier).may_shop() }
    }

    if standing.on(planned, day) is :suspended(deadline) { return deadline }
    day += 1
  }

  none
}

// The history that they'd have by working each booking on its day, and booking nothing more. One
// that has gone two weeks without a mark is no longer live, so it isn't relied on.
fn as_planned(history: History, today: Day) -> History {
  claim (result.started, result.excused) == (history.started, history.excused)
  claim result.visits.size == history.visits.size
  claim every i, visit in history.visits {
    is_booked = visit.outcome == :pending and visit.booked_on <= today <= visit.day + 14
    result.visits[i] == if is_booked { Visit { ..visit, outcome: :worked } } else { visit }
  }

  visits = history.visits.map(visit => {
    is_booked = visit.outcome is :pending and standing.is_live(visit, today)
    if is_booked { Visit { ..visit, outcome: :worked } } else { visit }
  })

  History { ..history, visits }
}

// Whether, on `day`, a cycle that ended before `today` is still neither settled nor excused.
spec fn is_behind(history: History, today: Day, day: Day) -> Bool {
  history.shifts_worked(day) < history.shifts_due(history.cycles_ended(today))
}
