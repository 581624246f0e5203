// Signing up for a shift, and canceling. Members do it themselves, or a coordinator does it for
// them.
import calls
import server/backend { Tx }
import ./access
import ./places { Seeker }
import ./state { Booking, Place, State }

export mutation sign_up(edit db: State, edit tx: Tx, shift_id: Text, member_id: Text) -> Place {
  (caller, now) = (access.acting(tx), db.wall_time(tx.now))
  shift = access.shift(db, caller, shift_id)
  if access.membership(db, caller, member_id).has_left {
    fail calls.invalid("They've left the co-op.")
  }

  place = match places.offer(db, Seeker(db, member_id, now), shift_id, shift) {
    :place(offered) => offered
    :refused(refusal) => fail calls.invalid(refusal.message())
  }

  db.bookings.insert(tx.new_id(), Booking { member_id, shift_id, place, booked_on: now.day })
  place
}

export mutation cancel(edit db: State, edit tx: Tx, id: Text) {
  (caller, now) = (access.acting(tx), db.wall_time(tx.now))
  booking = access.booking(db, caller, id)
  if booking.canceled_on is not none { return }

  shift = db.shift_of(booking)
  if shift.called_off_on is not none { fail calls.invalid("This shift has been called off.") }
  if shift.slot.has_started(now) {
    fail calls.invalid("This shift has already started, so it's too late to cancel.")
  }

  db.bookings.put(id, Booking { ..booking, canceled_on: now.day })
}
