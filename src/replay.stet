// Turns a member's saved rows into the history that their standing is worked out from.
import ../share/days { Day }
import ./history { History, Outcome, Visit }
import ./lemmas { same_count }
import ./state { Booking, Marking, Shift, State }

part replay_proofs

// The visits are in the same order as `bookings_of`.
pub fn history_of(db: State, member_id: Str) -> History {
  spec rows = rows_of(db, member_id)

  claim result.started == db.memberships.row(member_id)?.started
  claim result.excused == excused_cycles(db, member_id)
  claim every cycle: Int {
    result.excused.has(cycle) == db.excuses.has((member_id, cycle))
  }

  // Each of their bookings is one visit, and there are no others.
  claim result.visits.size == rows.size
  claim every i, (_, booking) in rows {
    db.shifts.row(booking.shift_id) is some(shift)
      and result.visits[i].day == shift.span.day
      and result.visits[i].outcome == outcome_of(booking, shift)
  }

  // A switched booking counts as made when the first one was. No mark or excuse has a say in that.
  claim every i, (id, _) in rows {
    first_made(db, id, db.bookings.size()) == result.visits[i].booked_on
  }

  membership = db.memberships.get(member_id) else panic("only a member has a history")
  var history = History { started: membership.started, excused: excused_cycles(db, member_id) }
  bookings = bookings_of(db, member_id)
  for i, (_, booking) in bookings {
    invariant history.visits.size == i
    invariant every j in 0..i {
      every steps: Int {
        steps < j or first_made(db, bookings[j].0, steps) == history.visits[j].booked_on
      }
    }

    booked_on = match booking.switch {
      some(switch) => history.visits[position_of(bookings[..i], switch.from_id)].booked_on
      none => booking.booked_on
    }

    shift = db.shift_of(booking)
    history.visits.push(Visit {
      day: shift.span.day,
      booked_on,
      outcome: outcome_of(booking, shift),
    })
  }

  history
}

fn excused_cycles(db: State, member_id: Str) -> List<Int> {
  db.excuses.all().under(member_id).keys().map(key => key.1)
}

pub fn outcome_of(booking: Booking, shift: Shift) -> Outcome {
  spec is_set_aside = shift.called_off_on is not none
    and booking.place != :walk_in
    and booking.marks.last()?.mark == :missed
  spec last_mark = if is_set_aside { none } else { booking.marks.last()?.mark }
  spec is_own_call_off = shift.called_off_by == booking.member_id

  claim match result {
    :worked => last_mark == :worked
    :missed => last_mark == :missed
    :canceled(day) => last_mark is none
      and if booking.canceled_on is none {
        is_own_call_off and shift.called_off_on == day
      } else {
        booking.canceled_on == day
      }
    :called_off(day) => last_mark is none
      and booking.canceled_on is none
      and shift.called_off_on == day
      and not is_own_call_off
    :pending => last_mark is none and booking.canceled_on is none and shift.called_off_on is none
  }

  // A call-off sets a missed mark aside. But a walk-in wouldn't be on the shift without their
  // marks, so they get no time for it. Nor does the coordinator who called it off.
  match (booking.mark(), booking.canceled_on, shift.called_off_on) {
    (some(:worked), _, _) => :worked
    (some(:missed), _, off) if off is none or booking.place is :walk_in => :missed
    (_, some(day), _) => :canceled(day)
    (_, none, some(day)) if shift.called_off_by == booking.member_id => :canceled(day)
    (_, none, some(day)) => :called_off(day)
    (_, none, none) => :pending
  }
}

// A member's bookings and their ids, in the order that they were made.
pub fn bookings_of(db: State, member_id: Str) -> List<(Text, Booking)> {
  claim identical(result, rows_of(db, member_id))

  found = db.bookings.all_with_key(it => it.member, member_id).to_list()
  proof same_members_sorted(found, rows_of(db, member_id), (a, b) => a.0 < b.0)
  found
}

// Where a booking is among a member's, which are in the order of their ids.
pub fn position_of(bookings: [(Text, Booking)], id: Str) -> Size {
  claim result < bookings.size and bookings[result].0 == id

  at = bookings.partition_point(row => row.0 < id)
  if at == bookings.size or bookings[at].0 != id { panic("it's one of the member's bookings") }
  at
}

// What one of the member's bookings is in their history.
pub fn visit_of(db: State, member_id: Str, id: Str) -> Visit {
  claim visit_with(db, member_id, id) == result

  history_of(db, member_id).visits[position_of(bookings_of(db, member_id), id)]
}

// ## The claims' own definitions

// What `bookings_of` gives, found by looking at every booking and not by an index.
pub spec fn rows_of(db: State, member_id: Str) -> [(Text, Booking)] {
  db.bookings.entries().filter(row => row.1.member_id == member_id)
}

// The day that this booking was made, or else the first of those that it was switched from. It's
// none unless that's found within `steps` switches.
pub spec fn first_made(db: State, id: Text, steps: Int) -> Day? {
  booking = try db.bookings.row(id)
  switch = booking.switch else return booking.booked_on
  if steps > 0 { first_made(db, switch.from_id, steps - 1) } else { none }
}

// The visit that the booking with this id is in the member's history, if it's theirs.
pub spec fn visit_with(db: State, member_id: Str, id: Text) -> Visit? {
  booking = try db.bookings.row(id)
  if booking.member_id != member_id { return none }
  shift = try db.shifts.row(booking.shift_id)
  booked_on = try first_made(db, id, db.bookings.size())
  Visit { day: shift.span.day, booked_on, outcome: outcome_of(booking, shift) }
}
