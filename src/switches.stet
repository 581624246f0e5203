// Switching a booking to another shift, which gives up one place and takes another in one change.
// Members do it themselves, or a coordinator does it for them.
import calls
import server/backend { Now, Tx, User }
import ../share/days { Day }
import ../share/policy { booking_days }
import ./access
import ./clock { WallTime }
import ./holds
import ./makeup_line
import ./places { Offer, Seeker }
import ./replay
import ./schedule { Heading }
import ./standing
import ./state { Booking, Place, Shift, State, Switch }

export mutation switch(edit db: State, edit tx: Tx, booking_id: Text, shift_id: Text) -> Place {
  claim if fails { identical(db, old db) }

  // One booking is canceled, one is added for the same member, and no other is touched.
  claim if succeeds {
    (old db).bookings.row(booking_id) is some(was)
      and was.canceled_on is none
      and db.bookings.row(booking_id)?.canceled_on is not none
      and any new_id: Text {
        not (old db).bookings.has(new_id)
          and db.bookings.row(new_id) is some(taken)
          and (taken.member_id, taken.shift_id, taken.place) == (was.member_id, shift_id, result)
          and taken.canceled_on is none
          and every other: Text {
            other == booking_id
              or other == new_id
              or identical(db.bookings.row(other), (old db).bookings.row(other))
          }
      }
  }

  // A regular keeps their regular shift.
  claim identical(db, State { ..old db, bookings: db.bookings, regular_dates: db.regular_dates })

  (caller, now) = (access.acting(tx), db.wall_time(tx.now))
  booking = access.booking(db, caller, booking_id)
  taken = replacement(db, booking_id, booking, shift_id, access.shift(db, caller, shift_id), now)
  trade(edit db, booking_id, tx.new_id(), taken)
  holds.use_place(edit db, taken.member_id, shift_id)
  taken.place
}

fn trade(edit db: State, from_id: Str, id: Str, taken: Booking) {
  // It changes no count of worked shifts, and takes one place at most.
  claim if taken.marks.is_empty() {
    every day: Day {
      replay.worked_by(db, taken.member_id, day) == replay.worked_by(old db, taken.member_id, day)
    }
  }

  claim every place: Place {
    (old db).bookings.row(from_id)?.shift_id == taken.shift_id
      or places.taken(db, taken.shift_id, place) <= places.taken(old db, taken.shift_id, place) + 1
  }

  db.cancel(from_id, taken.booked_on)
  db.bookings.insert(id, taken)
}

// The booking that would take this one's place. It fails with the reason if there's none. The
// claims say all that the proofs of `State.rules` need, which keeps those short.
fn replacement(
  db: State,
  id: Str,
  booking: Booking,
  shift_id: Str,
  shift: Shift,
  now: WallTime,
) -> Booking {
  proved require identical(db.bookings.row(id), some(booking))

  spec member_id = booking.member_id

  // The old booking could be canceled.
  claim if succeeds {
    booking.canceled_on is none
      and booking.marks.is_empty()
      and db.shifts.row(booking.shift_id) is some(old_shift)
      and old_shift.called_off_on is none
      and not old_shift.span.has_started(now)
      and db.memberships.row(member_id)?.has_left == false
  }

  claim if succeeds {
    (result.member_id, result.shift_id, result.booked_on, result.canceled_on)
        == (member_id, shift_id, now.day, none)
      and result.marks.is_empty()
      and result.switch?.from_id == id
  }

  // With it given up, the new shift is open to them, has room, and has a place that they may have.
  claim if succeeds {
    shift_id != booking.shift_id
      and shift.called_off_on is none
      and not shift.span.has_started(now)
      and shift.span.day - now.day <= 56
      and every other: Text {
        other == id or not places.is_at_work(db, other, member_id, shift.span)
      }
  }

  claim if succeeds {
    match result.place {
      :kept =>
        not db.holds(shift_id, member_id) and places.taken(db, shift_id, :kept) < shift.plan.kept
      :open => db.holds(shift_id, member_id)
        or places.taken(db, shift_id, :open) + places.held(db, shift_id)
          < shift.plan.places - shift.plan.kept
      :walk_in => false
    }
  }

  claim if succeeds and result.place is :kept {
    makeup_line.turn(db.without(id, now.day), member_id, now).allows(shift.span.day == now.day)
  }

  // It's put off no further than a booking that was made on the deadline could reach.
  claim if succeeds {
    given_up = replay.visit_of(db, member_id, id)
    met = standing.first_deadline_met(replay.history_of(db, member_id), given_up.booked_on, now.day)
    shift.span.day <= given_up.day or shift.span.day <= met + 56
  }

  place = match Search(db, id, booking, now).offer(shift_id, shift) {
    :place(offered) => offered
    :refused(refusal) => fail calls.invalid(refusal.message())
  }

  switch = Switch { from_id: id }
  Booking { member_id: booking.member_id, shift_id, place, booked_on: now.day, switch }
}

pub type Chance = place(Place) | refused(why: Text)
pub data Alternative { shift: Heading, chance: Chance }

// The other shifts that are open for sign-up, in order, and what a switch to each would give.
export query alternatives(user: User, db: State, now: Now, booking_id: Text) -> List<Alternative> {
  (caller, wall) = (access.asking(user), db.wall_time(now))
  search = Search(db, booking_id, access.booking(db, caller, booking_id), wall)
  var found = List<Alternative>()
  for (id, shift) in access.shifts_between(db, caller, wall.day, wall.day + booking_days) {
    chance: Chance = match search.offer(id, shift) {
      :place(place) => :place(place)
      :refused(:called_off | :started | :already_on) => continue
      :refused(refusal) => :refused(refusal.message())
    }

    found.push(Alternative { shift: schedule.heading(db, id, shift), chance })
  }

  found.sorted_by(it => (it.shift.span.day, it.shift.span.starts))
}

// A member's search for a shift to take the place of one of their bookings.
type Search {
  rest: State,  // The book with that booking given up.
  seeker: Seeker,
  old_shift_id: Text,
  old_day: Day,
  deadline: Day,  // The earliest of their open deadlines that the booking counts as made by.
}

// It fails with the reason if the booking can't be switched at all.
fn Search.new(db: State, id: Str, booking: Booking, now: WallTime) -> Search {
  check_can_switch(db, booking, now)
  history = replay.history_of(db, booking.member_id)
  given_up = history.visits[replay.position_of(replay.bookings_of(db, booking.member_id), id)]
  rest = db.without(id, now.day)
  Search {
    seeker: Seeker(rest, booking.member_id, now),
    rest,
    old_shift_id: booking.shift_id,
    old_day: given_up.day,
    deadline: standing.first_deadline_met(history, given_up.booked_on, now.day),
  }
}

fn check_can_switch(db: State, booking: Booking, now: WallTime) {
  if db.obstacle_to_canceling(booking, now) is some(obstacle) {
    title = db.shift_of(booking).plan.title
    fail calls.invalid(match obstacle {
      :canceled => "That booking has already been canceled or switched."
      :called_off => "{title} has been called off, so there's no place to switch."
      :started => "{title} has already started, so it's too late to switch."
    })
  }

  if db.memberships.get(booking.member_id)?.has_left != false {
    fail calls.invalid("They've left the co-op.")
  }
}

// What the member can have on this shift in place of their booking.
fn Search.offer(self, shift_id: Str, shift: Shift) -> Offer {
  if shift_id == @old_shift_id { return :refused(:already_on) }
  offered = places.offer(@rest, @seeker, shift_id, shift)

  // Otherwise one makeup could be switched for ever, and its member would never have to work.
  last_day = @deadline + booking_days
  if offered is :place(_) and shift.span.day > max(last_day, @old_day) {
    return :refused(:too_far(last_day))
  }

  offered
}
