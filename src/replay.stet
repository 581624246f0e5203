// Turns a member's saved rows into the history that their standing is worked out from.
import ./history { History, Outcome, Visit }
import ./state { Booking, Shift, State }

pub fn visit_of(booking: Booking, shift: Shift) -> Visit {
  claim result.day == shift.slot.day and result.booked_on == booking.booked_on
  claim (result.outcome is :worked) == (booking.marks.last()?.mark == :worked)

  outcome: Outcome = match (booking.mark(), booking.canceled_on, shift.called_off_on) {
    (some(:worked), _, _) => :worked
    (some(:missed), _, _) => :missed
    (none, some(day), _) => :canceled(day)
    (none, none, some(day)) => :called_off(day)
    (none, none, none) => :pending
  }

  Visit { day: shift.slot.day, booked_on: booking.booked_on, outcome }
}

// Only the last mark counts. What came before it, and who made it and when, make no difference.
pub proof fn corrections_leave_no_trace(corrected: Booking, always_right: Booking, shift: Shift) {
  claim if corrected.marks.last()?.mark == always_right.marks.last()?.mark
      and identical(Booking { ..corrected, marks: always_right.marks }, always_right) {
    visit_of(corrected, shift) == visit_of(always_right, shift)
  }
}

// A member's bookings and their ids, in the order that they were made.
pub fn bookings_of(db: State, member_id: Str) -> List<(Text, Booking)> {
  db.bookings.all_with_key(it => it.member, member_id).to_list()
}

// The visits are in the same order as `bookings_of`.
pub fn history_of(db: State, member_id: Str) -> History {
  membership = db.memberships.get(member_id) else panic("only a member has a history")
  var history = History { started: membership.started }
  for row in db.excuses.all().under(member_id) { history.excused.push(row.key().1) }
  for (_, booking) in bookings_of(db, member_id) {
    history.visits.push(visit_of(booking, db.shift_of(booking)))
  }

  history
}
