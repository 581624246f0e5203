// What's proved about the replay besides its own claims. The server runs none of this.
part of replay

// ## What makes no difference to a history

// Only the last mark counts. What came before it, and who made it and when, make no difference.
pub proof fn corrections_leave_no_trace(corrected: Booking, always_right: Booking, shift: Shift) {
  claim if corrected.marks.last()?.mark == always_right.marks.last()?.mark
      and identical(Booking { ..corrected, marks: always_right.marks }, always_right) {
    outcome_of(corrected, shift) == outcome_of(always_right, shift)
  }
}

// Nobody who signed up counts as having missed a shift that was called off.
pub proof fn call_offs_set_marks_aside(booking: Booking, shift: Shift) {
  claim if shift.called_off_on is not none
      and booking.place is not :walk_in
      and booking.marks.last()?.mark != :worked {
    outcome_of(booking, shift) == outcome_of(Booking { ..booking, marks: [] }, shift)
  }
}

// Rewriting a booking's marks changes nobody's history, as long as the last one says the same.
// So it doesn't matter whether that mark is a correction. This and the next are written as code
// that nothing calls, so that they can edit the book and replay it.
pub fn corrections_change_no_history(
  edit db: State,
  id: Str,
  marks: List<Marking>,
  member_id: Str,
) -> Bool fails nothing {
  claim result

  booking = db.bookings.get(id) else return true
  if marks.last()?.mark != booking.marks.last()?.mark { return true }

  before = history_of(db, member_id)
  db.bookings.put(id, Booking { ..booking, marks })
  spec steps = db.bookings.size()
  prove every other: Text {
    if first_made(old db, other, steps) is some(day) { first_made(db, other, steps) == day }
  } by {
    first_made_stays(old db, db, other, steps, steps)
  }

  after = history_of(db, member_id)
  spec (old_rows, rows) = (rows_of(old db, member_id), rows_of(db, member_id))
  prove rows.size == old_rows.size
  prove every i, row in rows { row.0 == old_rows[i].0 }
  prove every i, visit in after.visits { visit.booked_on == before.visits[i].booked_on }
  prove every i, visit in after.visits { visit == before.visits[i] }
  after == before
}

// No regular shift or held date is part of a history.
pub fn held_dates_change_no_history(edit db: State, other: State, member_id: Str) -> Bool {
  claim result

  before = history_of(db, member_id)
  db.regulars = copy other.regulars
  db.regular_dates = copy other.regular_dates
  history_of(db, member_id) == before
}

// ## The day that a booking counts as made on

// Nothing that's done later changes the day that a booking counts as made on.
pub proof fn first_made_stays(before: State, after: State, id: Text, steps: Int, more: Int) {
  claim if keeps_origins(before, after)
      and steps <= more
      and first_made(before, id, steps) is some(day) {
    first_made(after, id, more) == day
  }

  if steps > 0 and before.bookings.row(id)?.switch is some(switch) {
    first_made_stays(before, after, switch.from_id, steps - 1, more - 1)
  }
}

// Every booking that there was has the day that it had, and came from the same switch or from none.
pub spec fn keeps_origins(before: State, after: State) -> Bool {
  every id: Text {
    if before.bookings.row(id) is some(was) {
      after.bookings.row(id) is some(now)
        and now.booked_on == was.booked_on
        and now.switch?.from_id == was.switch?.from_id
    }
  }
}

// ## A history by ids and totals
// Adding a booking shifts positions in the list of visits, so a proof about that can't go by them.

// Whether these visits are the member's bookings, as `history_of` claims.
pub spec fn has_their_visits(db: State, member_id: Str, history: History) -> Bool {
  rows = rows_of(db, member_id)
  history.visits.size == rows.size
    and every i, (id, _) in rows { visit_with(db, member_id, id) == history.visits[i] }
}

pub proof fn visits_go_by_ids(db: State, member_id: Str, history: History) {
  require has_their_visits(db, member_id, history)

  claim every day: Day { history.shifts_worked(day) == worked_by(db, member_id, day) }
  claim every visit in history.visits {
    any id: Text { visit_with(db, member_id, id) == visit }
  }

  claim every id: Text {
    if db.bookings.row(id)?.member_id == member_id {
      visit_with(db, member_id, id) is some(visit) and history.visits.has(visit)
    }
  }

  spec rows = rows_of(db, member_id)
  prove every day: Day {
    history.shifts_worked(day) == rows.count(row => is_worked_by(db, row.1, day))
  } by {
    same_count(
      history.visits,
      rows,
      visit => visit.day <= day and visit.outcome == :worked,
      row => is_worked_by(db, row.1, day),
    )
  }
}

pub spec fn worked_by(db: State, member_id: Str, day: Int) -> Int {
  db.bookings.entries().count(row => row.1.member_id == member_id and is_worked_by(db, row.1, day))
}

spec fn is_worked_by(db: State, booking: Booking, day: Int) -> Bool {
  booking.marks.last()?.mark == :worked
    and db.shifts.row(booking.shift_id) is some(shift)
    and shift.span.day <= day
}
