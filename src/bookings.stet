// Signing up for a shift, and canceling. Members do it themselves, or a coordinator does it for
// them.
import calls { Seen }
import server/backend { Tx }
import ../share/days { Day }
import ./access
import ./places { Seeker }
import ./replay
import ./standing
import ./state { Booking, Place, State }

export mutation sign_up(edit db: State, edit tx: Tx, shift_id: Text, member_id: Text) -> Place {
  (caller, now) = (access.acting(tx), db.wall_time(tx.now))
  shift = access.shift(db, caller, shift_id)
  if access.membership(db, caller, member_id).has_left {
    fail calls.invalid("They've left the co-op.")
  }

  place = match places.offer(db, Seeker(db, member_id, now), shift_id, shift) {
    :place(offered) => offered
    :refused(refusal) => fail calls.invalid(refusal.message())
  }

  db.bookings.insert(tx.new_id(), Booking { member_id, shift_id, place, booked_on: now.day })
  place
}

// What canceling would risk, from least to most. A booking that's made after a deadline doesn't
// protect against it, so even one that isn't needed today can't then be replaced.
pub type Risk = safe | past_deadline | suspension

// A booking as it was shown to whoever cancels it.
pub data Held { booking_id: Text, risk: Risk }

pub fn held(db: State, id: Str, booking: Booking, today: Day) -> Held {
  var history = replay.history_of(db, booking.member_id)
  before = standing.on(history, today)

  // This tries the cancellation out on a copy of the history.
  position = replay.bookings_of(db, booking.member_id).find_where(row => row.0 == id)
    else panic("a booking is among its member's")
  history.visits[position].outcome = :canceled(today)
  risk: Risk = match before {
    :makeup_booked(_) if not standing.on(history, today).may_shop() => :suspension
    :makeup_booked(deadline) | :suspended(deadline) if deadline < today => :past_deadline
    else => :safe
  }

  Held { booking_id: id, risk }
}

export mutation cancel(edit db: State, edit tx: Tx, seen: Seen<Held>) {
  (caller, now, id) = (access.acting(tx), db.wall_time(tx.now), seen.value.booking_id)
  booking = access.booking(db, caller, id)
  if booking.canceled_on is not none { return }

  shift = db.shift_of(booking)
  if shift.called_off_on is not none { fail calls.invalid("This shift has been called off.") }

  // A marked shift has started, even if the co-op's clock has gone back since.
  if shift.slot.has_started(now) or not booking.marks.is_empty() {
    fail calls.invalid("This shift has already started, so it's too late to cancel.")
  }

  // A page can stay open past a deadline, and nobody should be suspended without a warning.
  risk = held(db, id, booking, now.day).risk
  if Int(risk) > Int(seen.value.risk) {
    news = if risk is :suspension {
      "Canceling this would now mean suspension."
    } else {
      "The deadline has now passed."
    }

    fail calls.invalid("{news} Cancel again if you still want to.")
  }

  db.bookings.put(id, Booking { ..booking, canceled_on: now.day })
}
