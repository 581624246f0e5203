// Switching a booking to another shift, which gives up one place and takes another in one change.
// Members do it themselves, or a coordinator does it for them.
import calls
import server/backend { Now, Tx, User }
import ../share/days { Day }
import ../share/policy { booking_days }
import ./access
import ./clock { WallTime }
import ./holds
import ./places { Offer, Seeker }
import ./replay
import ./schedule { Heading }
import ./standing
import ./state { Booking, Place, Shift, State, Switch }

export mutation switch(edit db: State, edit tx: Tx, booking_id: Text, shift_id: Text) -> Place {
  (caller, now) = (access.acting(tx), db.wall_time(tx.now))
  booking = access.booking(db, caller, booking_id)
  shift = access.shift(db, caller, shift_id)
  check_can_switch(db, booking, now)
  deadline = deadline_met(db, booking, now.day)

  // A refusal saves nothing, so they keep this booking unless they get the new one.
  db.cancel(booking_id, now.day)
  member_id = booking.member_id
  place = match offer(db, Seeker(db, member_id, now), booking, deadline, shift_id, shift) {
    :place(offered) => offered
    :refused(refusal) => fail calls.invalid(refusal.message())
  }

  switch = Switch { from_id: booking_id, counts_from: counts_from(booking, shift, now.day) }
  db.bookings.insert(tx.new_id(), Booking {
    member_id,
    shift_id,
    place,
    booked_on: now.day,
    switch,
  })

  holds.use_place(edit db, member_id, shift_id)
  place
}

pub type Chance = place(Place) | refused(why: Text)
pub data Alternative { shift: Heading, chance: Chance }

// The other shifts that are open for sign-up, in order, and what a switch to each would give.
export query alternatives(user: User, db: State, now: Now, booking_id: Text) -> List<Alternative> {
  (caller, wall) = (access.asking(user), db.wall_time(now))
  booking = access.booking(db, caller, booking_id)
  check_can_switch(db, booking, wall)
  deadline = deadline_met(db, booking, wall.day)

  rest = db.without(booking_id, wall.day)
  seeker = Seeker(rest, booking.member_id, wall)
  var found = List<Alternative>()
  for (id, shift) in access.shifts_between(db, caller, wall.day, wall.day + booking_days) {
    chance: Chance = match offer(rest, seeker, booking, deadline, id, shift) {
      :place(place) => :place(place)
      :refused(:called_off | :started | :already_on) => continue
      :refused(refusal) => :refused(refusal.message())
    }

    found.push(Alternative { shift: schedule.heading(db, id, shift), chance })
  }

  found.sorted_by(it => (it.shift.slot.day, it.shift.slot.starts))
}

fn check_can_switch(db: State, booking: Booking, now: WallTime) {
  if booking.canceled_on is not none {
    fail calls.invalid("That booking has already been canceled or switched.")
  }

  shift = db.shift_of(booking)
  if shift.called_off_on is not none {
    fail calls.invalid("{shift.plan.title} has been called off, so there's no place to switch.")
  }

  // A marked shift has started, even if the co-op's clock has gone back since.
  if shift.slot.has_started(now) or not booking.marks.is_empty() {
    fail calls.invalid("{shift.plan.title} has already started, so it's too late to switch.")
  }

  if db.memberships.get(booking.member_id)?.has_left != false {
    fail calls.invalid("They've left the co-op.")
  }
}

// The member's deadline, if they're behind and this booking is a makeup that was made by it.
fn deadline_met(db: State, booking: Booking, today: Day) -> Day? {
  history = replay.history_of(db, booking.member_id)
  :makeup_booked(deadline) = standing.on(history, today) else return none
  if booking.counts_from() <= deadline { deadline } else { none }
}

// What the member can have in place of this booking, which has been given up in `db`.
fn offer(
  db: State,
  seeker: Seeker,
  booking: Booking,
  deadline: Day?,
  shift_id: Str,
  shift: Shift,
) -> Offer {
  if shift_id == booking.shift_id { return :refused(:already_on) }
  offered = places.offer(db, seeker, shift_id, shift)

  // Otherwise one makeup could be switched for ever, and its member would never have to work.
  if offered is :place(_) and deadline is some(day) and shift.slot.day > day + booking_days {
    return :refused(:too_far(day + booking_days))
  }

  offered
}

// Which deadlines this meets is left to the replay, since a correction can move one. It's never
// before sign-up opened, so a switched booking puts off a suspension no longer than any other can.
fn counts_from(given_up: Booking, shift: Shift, today: Day) -> Day {
  max(min(given_up.counts_from(), today), shift.slot.day - booking_days)
}
