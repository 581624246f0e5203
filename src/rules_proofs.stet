// Why a switch keeps its member's deadline and right to shop. The server runs none of this.
part of rules

// Whether all that has changed is that one pending booking was given up for another.
spec fn is_a_switch(
  before: State,
  after: State,
  from_id: Text,
  id: Text,
  taken: Booking,
  today: Day,
) -> Bool {
  identical(after, State { ..before, bookings: after.bookings, regular_dates: after.regular_dates })
    and not before.bookings.has(id)
    and after.bookings.size() == before.bookings.size() + 1
    and identical(after.bookings.row(id), some(taken))
    and before.bookings.row(from_id) is some(was)
    and identical(after.bookings.row(from_id), some(Booking { ..was, canceled_on: today }))
    and every other: Text {
      other == from_id
        or other == id
        or identical(after.bookings.row(other), before.bookings.row(other))
    }
    and replay.worked_by(after, taken.member_id, today)
      == replay.worked_by(before, taken.member_id, today)
    and taken.switch?.from_id == from_id
    and was.member_id == taken.member_id
    and is_pending_from(before, from_id, today)
    and is_pending_from(after, id, today)
}

// Whether this booking is pending, and its shift is today or later.
spec fn is_pending_from(db: State, id: Text, today: Day) -> Bool {
  db.bookings.row(id) is some(booking)
    and db.shifts.row(booking.shift_id) is some(shift)
    and replay.outcome_of(booking, shift) == :pending
    and today <= shift.span.day
}

// The member's histories before and after have the same work and call-offs, and their live bookings
// count from the same days.
proof fn switch_trades_like_for_like(
  before: State,
  after: State,
  from_id: Text,
  id: Text,
  taken: Booking,
  today: Day,
  first: History,
  second: History,
) {
  spec member_id = taken.member_id
  spec is_switch = is_a_switch(before, after, from_id, id, taken, today)

  require replay.has_their_visits(before, member_id, first)
  require replay.has_their_visits(after, member_id, second)

  claim if is_switch { standing.have_same_work_and_call_offs(first, second, today) }
  claim if is_switch { has_live_bookings_of(first, second, today) }
  claim if is_switch { has_live_bookings_of(second, first, today) }

  proof replay.visits_go_by_ids(before, member_id, first)
  proof replay.visits_go_by_ids(after, member_id, second)
  spec steps = before.bookings.size()
  prove every other: Text {
    if is_switch and replay.first_made(before, other, steps) is some(day) {
      replay.first_made(after, other, steps) == day
        and replay.first_made(after, other, steps + 1) == day
    }
  } by {
    replay.first_made_stays(before, after, other, steps, steps)
    replay.first_made_stays(before, after, other, steps, steps + 1)
  }

  prove every other: Text {
    if is_switch and other != from_id and other != id {
      replay.visit_with(after, member_id, other) == replay.visit_with(before, member_id, other)
    }
  }

  prove if is_switch {
    replay.visit_with(before, member_id, from_id) is some(given_up)
      and given_up.outcome == :pending
      and today <= given_up.day
      and replay.visit_with(after, member_id, from_id)?.outcome == :canceled(today)
      and replay.visit_with(after, member_id, id) is some(visit)
      and visit.outcome == :pending
      and today <= visit.day
      and visit.booked_on == given_up.booked_on
  }
}

spec fn has_live_bookings_of(a: History, b: History, today: Day) -> Bool {
  every visit in b.visits {
    if standing.is_live(visit, today) {
      any other in a.visits {
        other.booked_on == visit.booked_on and standing.is_live(other, today)
      }
    }
  }
}
