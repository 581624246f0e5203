// Signing up for a shift, and canceling. Members do it themselves, or a coordinator does it for
// them.
import calls { Seen }
import server/backend { Tx }
import ../share/days { Day }
import ./access
import ./holds
import ./places { Seeker }
import ./replay
import ./standing
import ./state { Booking, Place, State }

export mutation sign_up(edit db: State, edit tx: Tx, shift_id: Text, member_id: Text) -> Place {
  (caller, now) = (access.acting(tx), db.wall_time(tx.now))
  shift = access.shift(db, caller, shift_id)
  if access.membership(db, caller, member_id).has_left {
    fail calls.invalid("They've left the co-op.")
  }

  place = match places.offer(db, Seeker(db, member_id, now), shift_id, shift) {
    :place(offered) => offered
    :refused(refusal) => fail calls.invalid(refusal.message())
  }

  db.bookings.insert(tx.new_id(), Booking { member_id, shift_id, place, booked_on: now.day })
  holds.use_place(edit db, member_id, shift_id)
  place
}

// What canceling would risk, from least to most. A booking that's made after a deadline doesn't
// protect against it, so even one that isn't needed today can't then be replaced.
pub type Risk = safe | past_deadline | suspension

// A booking and the risk of canceling it, as they were shown to whoever cancels.
pub data Stake { booking_id: Text, risk: Risk }

// What a member stands to lose by canceling. It takes their whole history, so it's found once.
pub type Stakes { is_past_deadline: Bool = false, protecting_ids: List<Text> = [] }

pub fn Stakes.new(db: State, member_id: Str, today: Day) -> Stakes {
  history = replay.history_of(db, member_id)
  deadline = match standing.on(history, today) {
    :makeup_booked(day) | :suspended(day) if day < today => day
    else => return Stakes {}
  }

  rows = replay.bookings_of(db, member_id)
  protecting_ids = standing.protecting(history, deadline, today).map(i => rows[i].0)
  Stakes { is_past_deadline: true, protecting_ids }
}

pub fn Stakes.on(self, booking_id: Str) -> Stake {
  risk: Risk = match @protecting_ids {
    [only] if only == booking_id => :suspension
    else => if @is_past_deadline { :past_deadline } else { :safe }
  }

  Stake { booking_id, risk }
}

export mutation cancel(edit db: State, edit tx: Tx, seen: Seen<Stake>) {
  (caller, now, id) = (access.acting(tx), db.wall_time(tx.now), seen.value.booking_id)
  booking = access.booking(db, caller, id)
  match db.obstacle_to_canceling(booking, now) {
    some(:canceled) => return
    some(:called_off) => fail calls.invalid("This shift has been called off.")
    some(:started) =>
      fail calls.invalid("This shift has already started, so it's too late to cancel.")
    none => {}
  }

  // A page can stay open past a deadline, and nobody should be suspended without a warning.
  risk = Stakes(db, booking.member_id, now.day).on(id).risk
  if Int(risk) > Int(seen.value.risk) {
    news = if risk is :suspension {
      "Canceling this would now mean suspension."
    } else {
      "The deadline has now passed."
    }

    fail calls.invalid("{news} Cancel again if you still want to.")
  }

  db.cancel(id, now.day)
}
