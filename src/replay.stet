// Turns a member's saved rows into the history that their standing is worked out from.
import ../share/days { Day }
import ./history { History, Outcome, Visit }
import ./lemmas { same_count }
import ./state { Booking, Marking, Shift, State }

pub fn outcome_of(booking: Booking, shift: Shift) -> Outcome {
  spec is_set_aside = shift.called_off_on is not none
    and booking.place != :walk_in
    and booking.marks.last()?.mark == :missed
  spec last_mark = if is_set_aside { none } else { booking.marks.last()?.mark }
  spec is_own_call_off = shift.called_off_by == booking.member_id

  claim match result {
    :worked => last_mark == :worked
    :missed => last_mark == :missed
    :canceled(day) => last_mark is none
      and if booking.canceled_on is none {
        is_own_call_off and shift.called_off_on == day
      } else {
        booking.canceled_on == day
      }
    :called_off(day) => last_mark is none
      and booking.canceled_on is none
      and shift.called_off_on == day
      and not is_own_call_off
    :pending => last_mark is none and booking.canceled_on is none and shift.called_off_on is none
  }

  // A call-off sets a missed mark aside. But a walk-in wouldn't be on the shift without their
  // marks, so they get no time for it. Nor does the coordinator who called it off.
  match (booking.mark(), booking.canceled_on, shift.called_off_on) {
    (some(:worked), _, _) => :worked
    (some(:missed), _, off) if off is none or booking.place is :walk_in => :missed
    (_, some(day), _) => :canceled(day)
    (_, none, some(day)) if shift.called_off_by == booking.member_id => :canceled(day)
    (_, none, some(day)) => :called_off(day)
    (_, none, none) => :pending
  }
}

// Only the last mark counts. What came before it, and who made it and when, make no difference.
pub proof fn corrections_leave_no_trace(corrected: Booking, always_right: Booking, shift: Shift) {
  claim if corrected.marks.last()?.mark == always_right.marks.last()?.mark
      and identical(Booking { ..corrected, marks: always_right.marks }, always_right) {
    outcome_of(corrected, shift) == outcome_of(always_right, shift)
  }
}

// Nobody who signed up counts as having missed a shift that was called off.
pub proof fn call_offs_set_marks_aside(booking: Booking, shift: Shift) {
  claim if shift.called_off_on is not none
      and booking.place is not :walk_in
      and booking.marks.last()?.mark != :worked {
    outcome_of(booking, shift) == outcome_of(Booking { ..booking, marks: [] }, shift)
  }
}

// A member's bookings and their ids, in the order that they were made.
pub fn bookings_of(db: State, member_id: Str) -> List<(Text, Booking)> {
  claim identical(result, rows_of(db, member_id))

  found = db.bookings.all_with_key(it => it.member, member_id).to_list()
  proof same_members_sorted(found, rows_of(db, member_id), (a, b) => a.0 < b.0)
  found
}

// The same, found by looking at every booking and not by an index.
pub spec fn rows_of(db: State, member_id: Str) -> [(Text, Booking)] {
  db.bookings.entries().filter(row => row.1.member_id == member_id)
}

// The day that this booking was made, or else the first of those that it was switched from. It's
// none unless that's found within `steps` switches.
pub spec fn first_made(db: State, id: Text, steps: Int) -> Day? {
  booking = try db.bookings.row(id)
  switch = booking.switch else return booking.booked_on
  if steps > 0 { first_made(db, switch.from_id, steps - 1) } else { none }
}

// Every booking that there was has the day that it had, and came from the same switch or from none.
pub spec fn keeps_origins(before: State, after: State) -> Bool {
  every id: Text {
    if before.bookings.row(id) is some(was) {
      after.bookings.row(id) is some(now)
        and now.booked_on == was.booked_on
        and now.switch?.from_id == was.switch?.from_id
    }
  }
}

// Nothing that's done later changes the day that a booking counts as made on.
pub proof fn first_made_stays(before: State, after: State, id: Text, steps: Int, more: Int) {
  claim if keeps_origins(before, after)
      and steps <= more
      and first_made(before, id, steps) is some(day) {
    first_made(after, id, more) == day
  }

  if steps > 0 and before.bookings.row(id)?.switch is some(switch) {
    first_made_stays(before, after, switch.from_id, steps - 1, more - 1)
  }
}

// The visits are in the same order as `bookings_of`.
pub fn history_of(db: State, member_id: Str) -> History {
  spec rows = rows_of(db, member_id)

  claim result.started == db.memberships.row(member_id)?.started
  claim result.excused == excused_cycles(db, member_id)
  claim every cycle: Int {
    result.excused.has(cycle) == db.excuses.has((member_id, cycle))
  }

  // Each of their bookings is one visit, and there are no others.
  claim result.visits.size == rows.size
  claim every i, (_, booking) in rows {
    db.shifts.row(booking.shift_id) is some(shift)
      and result.visits[i].day == shift.span.day
      and result.visits[i].outcome == outcome_of(booking, shift)
  }

  // A switched booking counts as made when the first one was. No mark or excuse has a say in that.
  claim every i, (id, _) in rows {
    first_made(db, id, db.bookings.size()) == result.visits[i].booked_on
  }

  membership = db.memberships.get(member_id) else panic("only a member has a history")
  var history = History { started: membership.started, excused: excused_cycles(db, member_id) }
  bookings = bookings_of(db, member_id)
  for i, (_, booking) in bookings {
    invariant history.visits.size == i
    invariant every j in 0..i {
      every steps: Int {
        steps < j or first_made(db, bookings[j].0, steps) == history.visits[j].booked_on
      }
    }

    booked_on = match booking.switch {
      some(switch) => history.visits[position_of(bookings[..i], switch.from_id)].booked_on
      none => booking.booked_on
    }

    shift = db.shift_of(booking)
    history.visits.push(Visit {
      day: shift.span.day,
      booked_on,
      outcome: outcome_of(booking, shift),
    })
  }

  history
}

fn excused_cycles(db: State, member_id: Str) -> List<Int> {
  db.excuses.all().under(member_id).keys().map(key => key.1)
}

// Where a booking is among a member's, which are in the order of their ids.
pub fn position_of(bookings: [(Text, Booking)], id: Str) -> Size {
  claim result < bookings.size and bookings[result].0 == id

  at = bookings.partition_point(row => row.0 < id)
  if at == bookings.size or bookings[at].0 != id { panic("it's one of the member's bookings") }
  at
}

// What one of the member's bookings is in their history.
pub fn visit_of(db: State, member_id: Str, id: Str) -> Visit {
  claim visit_with(db, member_id, id) == result

  history_of(db, member_id).visits[position_of(bookings_of(db, member_id), id)]
}

// The same as `history_of`, for a proof about a change that adds a booking. That shifts positions
// in the list of visits, so these claims go by ids and totals.
pub fn history_by_ids(db: State, member_id: Str) -> History {
  claim identical(result, history_of(db, member_id))
  claim every day: Day { result.shifts_worked(day) == worked_by(db, member_id, day) }
  claim every visit in result.visits {
    any id: Text { visit_with(db, member_id, id) == visit }
  }

  claim every id: Text {
    if db.bookings.row(id)?.member_id == member_id {
      visit_with(db, member_id, id) is some(visit) and result.visits.has(visit)
    }
  }

  history = history_of(db, member_id)
  spec rows = rows_of(db, member_id)
  prove every day: Day {
    history.shifts_worked(day) == rows.count(row => is_worked_by(db, row.1, day))
  } by {
    same_count(
      history.visits,
      rows,
      visit => visit.day <= day and visit.outcome == :worked,
      row => is_worked_by(db, row.1, day),
    )
  }

  history
}

pub spec fn worked_by(db: State, member_id: Str, day: Int) -> Int {
  db.bookings.entries().count(row => row.1.member_id == member_id and is_worked_by(db, row.1, day))
}

spec fn is_worked_by(db: State, booking: Booking, day: Int) -> Bool {
  booking.marks.last()?.mark == :worked
    and db.shifts.row(booking.shift_id) is some(shift)
    and shift.span.day <= day
}

// The visit that the booking with this id is in the member's history, if it's theirs.
pub spec fn visit_with(db: State, member_id: Str, id: Text) -> Visit? {
  booking = try db.bookings.row(id)
  if booking.member_id != member_id { return none }
  shift = try db.shifts.row(booking.shift_id)
  booked_on = try first_made(db, id, db.bookings.size())
  Visit { day: shift.span.day, booked_on, outcome: outcome_of(booking, shift) }
}

// Nothing calls this. It proves that rewriting a booking's marks changes nobody's history, as long
// as the last one says the same. So it doesn't matter whether that mark is a correction.
pub fn corrections_change_no_history(
  edit db: State,
  id: Str,
  marks: List<Marking>,
  member_id: Str,
) -> Bool fails nothing {
  claim result

  booking = db.bookings.get(id) else return true
  if marks.last()?.mark != booking.marks.last()?.mark { return true }

  before = history_of(db, member_id)
  db.bookings.put(id, Booking { ..booking, marks })
  spec steps = db.bookings.size()
  prove every other: Text {
    if first_made(old db, other, steps) is some(day) { first_made(db, other, steps) == day }
  } by {
    first_made_stays(old db, db, other, steps, steps)
  }

  after = history_of(db, member_id)
  spec (old_rows, rows) = (rows_of(old db, member_id), rows_of(db, member_id))
  prove rows.size == old_rows.size
  prove every i, row in rows { row.0 == old_rows[i].0 }
  prove every i, visit in after.visits { visit.booked_on == before.visits[i].booked_on }
  prove every i, visit in after.visits { visit == before.visits[i] }
  after == before
}

// Nothing calls this either. It proves that no regular shift or held date is part of a history.
pub fn held_dates_change_no_history(edit db: State, other: State, member_id: Str) -> Bool {
  claim result

  before = history_of(db, member_id)
  db.regulars = copy other.regulars
  db.regular_dates = copy other.regular_dates
  history_of(db, member_id) == before
}
