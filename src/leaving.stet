// What happens to the shift book when someone leaves the co-op, or stops leading a squad.
import ./clock { WallTime }
import ./holds
import ./replay
import ./state { Booking, Plan, Shift, State }

// Their history stays, but their upcoming places go back on the schedule.
pub fn leave(edit db: State, id: Str, now: WallTime) {
  claim holds.only_ends_regular(old db, db, id)

  _ = db.memberships.update(id, membership => { membership.has_left = true })
  for (booking_id, _) in replay.bookings_of(db, id) {
    invariant every other: Text {
      same_or_given_up(old db, (old db).bookings.row(other), db.bookings.row(other), now)
    }

    give_up(edit db, booking_id, now)
  }

  holds.end(edit db, id)
  step_down(edit db, id, now)
}

spec fn same_or_given_up(db: State, before: Booking?, after: Booking?, now: WallTime) -> Bool {
  identical(before, after)
    or (before is some(was)
      and was.canceled_on is none
      and was.marks.is_empty()
      and db.shifts.row(was.shift_id) is some(shift)
      and shift.called_off_on is none
      and not shift.span.has_started(now)
      and identical(after, some(Booking { ..was, canceled_on: now.day })))
}

fn give_up(edit db: State, booking_id: Str, now: WallTime) {
  booking = db.bookings.get(booking_id) else return
  if db.obstacle_to_canceling(booking, now) is none { db.cancel(booking_id, now.day) }
}

pub fn come_back(edit db: State, id: Str) {
  _ = db.memberships.update(id, membership => { membership.has_left = false })
}

// The shifts that they were going to lead then show that they need a leader.
pub fn step_down(edit db: State, id: Str, now: WallTime) {
  for shift_id in db.shifts.all_by(it => it.day).from(now.day).keys() {
    invariant every other: Text {
      same_or_leaderless((old db).shifts.row(other), db.shifts.row(other))
    }

    var shift = db.shifts.get(shift_id) else continue
    if shift.plan.leader_id == id and not shift.span.has_started(now) {
      shift.plan.leader_id = none
      db.shifts.put(shift_id, shift)
    }
  }
}

spec fn same_or_leaderless(before: Shift?, after: Shift?) -> Bool {
  identical(before, after)
    or (before is some(was)
      and after is some(now)
      and identical(now, Shift { ..was, plan: Plan { ..was.plan, leader_id: none } }))
}
