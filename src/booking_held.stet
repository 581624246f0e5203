// The app's own work: booking each held date, as the co-op's day begins two weeks before its shift.
import server/backend { Tx }
import server/jobs
import ../share/policy { notice_days }
import ./clock { WallTime }
import ./holds
import ./places
import ./state { database, Booking, Fate, Shift, State }

// Runs until the server stops. Dates that fell due while it was off are booked as it starts.
pub fn run() {
  jobs.when_due(database, db => db.regular_dates.times(it => it.due), book)
}

fn book(edit db: State, edit tx: Tx, key: (Text, Text)) {
  (member_id, shift_id) = key
  shift = db.known_shift(shift_id)
  now = db.wall_time(tx.now)
  if not db.holds(shift_id, member_id) { panic("only a held date falls due") }

  // The zone's own rules may have changed since the time was worked out.
  if shift.span.day > now.day + notice_days { return holds.set_due(edit db, member_id, shift_id) }

  fate = fate_when_due(db, member_id, shift_id, shift, now)
  if fate is :booked {
    if db.memberships.get(member_id)?.has_left != false { panic("leaving frees every held date") }
    db.bookings.insert(tx.new_id(), Booking {
      member_id,
      shift_id,
      place: :open,
      booked_on: now.day,
    })

    holds.use_place(edit db, member_id, shift_id)
  } else {
    holds.free(edit db, member_id, shift_id, fate)
  }
}

fn fate_when_due(db: State, member_id: Str, shift_id: Str, shift: Shift, now: WallTime) -> Fate {
  if shift.called_off_on is not none { return :called_off }
  if shift.span.has_started(now) { return :too_late }
  if db.is_excused(member_id, shift.span.day) { return :excused }

  // They can't have signed up for another shift at that time, but may be a walk-in on one.
  if places.conflict(db, member_id, shift_id, shift.span) is not none { :busy } else { :booked }
}
