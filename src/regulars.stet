// Starting a regular shift, skipping a date, and ending it. Members do it themselves, or a
// coordinator does it for them.
import calls { Seen }
import server/backend { Tx }
import ./access
import ./holds
import ./state { Regular, Span, State }

export mutation start(edit db: State, edit tx: Tx, shift_id: Text, member_id: Text) {
  claim changes_only_regulars(old db, db)

  (caller, now) = (access.acting(tx), db.wall_time(tx.now))
  shift = access.shift(db, caller, shift_id)
  if access.membership(db, caller, member_id).has_left {
    fail calls.invalid("They've left the co-op.")
  }

  if shift.called_off_on is not none { fail calls.invalid("This shift has been called off.") }
  if shift.span.has_started(now) { fail calls.invalid("This shift has already started.") }
  if db.seat(shift_id, member_id) is none { fail calls.invalid("Sign up for this shift first.") }
  if db.regulars.has(member_id) {
    fail calls.invalid("A member has one regular shift at most. End the other one first.")
  }

  others = holds.regulars_of(db, shift_id)
  if others.size >= shift.plan.places - shift.plan.kept {
    fail calls.invalid("This slot already has as many regulars as the shift has open places.")
  }

  seniority = (others.last()?.1.seniority else 0) + 1
  regular = Regular { title: shift.plan.title, first: shift.span, seniority }
  db.regulars.insert(member_id, regular)
  holds.hold_for_member(edit db, member_id, shift_id, now)
}

export mutation skip(edit db: State, edit tx: Tx, shift_id: Text, member_id: Text) {
  claim changes_only_regulars(old db, db)

  _ = access.membership(db, access.acting(tx), member_id)
  match db.regular_dates.get((member_id, shift_id))?.fate {
    some(:held) => holds.free(edit db, member_id, shift_id, :skipped)

    // A page can stay open until the date is booked, and canceling may need a warning.
    _ if db.seat(shift_id, member_id) is not none =>
      fail calls.invalid("That date has been booked. To give it up, cancel the booking.")
    some(:skipped) => {}
    else => fail calls.invalid("No place is held on that date.")
  }
}

// A regular shift as it was shown to whoever ends it.
pub data Habit { member_id: Text, title: Text, first: Span }

pub fn habit_of(member_id: Str, regular: Regular) -> Habit {
  Habit { member_id, title: regular.title, first: regular.first }
}

export mutation end(edit db: State, edit tx: Tx, seen: Seen<Habit>) {
  claim changes_only_regulars(old db, db)

  member_id = seen.value.member_id
  _ = access.membership(db, access.acting(tx), member_id)
  regular = db.regulars.get(member_id) else return
  seen.check_unchanged(habit_of(member_id, regular), "The regular shift has changed. Look again.")
  holds.end(edit db, member_id)
}

// Bookings are left alone, and so is everything else that a standing depends on.
spec fn changes_only_regulars(before: State, after: State) -> Bool {
  identical(after, State { ..before, regulars: after.regulars, regular_dates: after.regular_dates })
}
