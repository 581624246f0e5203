// Who gets the kept places. Any booking that's made in time stops a suspension, so it doesn't
// matter which kept place is saved for a member, as long as one is.
import ../share/days { Day }
import ../share/policy { booking_days }
import ./clock { WallTime }
import ./history { History }
import ./places
import ./replay
import ./standing
import ./state { Shift, State }

pub type Need =
  | not_behind
  | all_booked
  | urgent(deadline: Day)  // Booking a makeup would keep them from being suspended.
  | not_urgent             // They're already suspended, or already protected by another booking.

pub fn need_of(history: History, today: Day) -> Need {
  spec held = history.visits.count(visit => standing.holds(visit, today))

  claim (result is :urgent(_) | :not_urgent) == (history.shifts_owed(today) > held)
  claim (result is :not_behind) == (history.shifts_owed(today) == 0)
  claim (result is :urgent(_)) == (standing.on(history, today) is :owes(_))
  claim if result is :urgent(deadline) { standing.on(history, today) == :owes(deadline) }

  match standing.on(history, today) {
    :good(_) => :not_behind
    :owes(deadline) => :urgent(deadline)
    :makeup_booked(_) | :suspended(_) => {
      booked = history.visits.count(visit => standing.is_held(visit, today))
      if booked < history.shifts_owed(today) { :not_urgent } else { :all_booked }
    }
  }
}

// Whether someone may have a kept place.
pub type Turn = not_behind | all_booked | after(others: Int) | now

// `deadlines` are those of everyone whose need is urgent, and `free` counts the kept places on
// offer.
fn turn_for(need: Need, deadlines: [Day], free: Int) -> Turn {
  claim if need is :not_behind | :all_booked { result is not :now }
  claim if need is :urgent(own) {
    (result is :now) == (free - 1 >= deadlines.count(it => it < own))
  }

  claim if need is :not_urgent { (result is :now) == (free - 1 >= deadlines.size) }

  // Whoever is nearest suspension is never made to wait while there's a place.
  claim if need is :urgent(own) and free > 0 and deadlines.all(it => own <= it) { result is :now }

  ahead = match need {
    :not_behind => return :not_behind
    :all_booked => return :all_booked
    :urgent(own) => deadlines.count(deadline => deadline < own)
    :not_urgent => deadlines.size
  }

  if free > ahead { :now } else { :after(ahead) }
}

pub fn turn(db: State, member_id: Str, now: WallTime) -> Turn {
  need = need_of(replay.history_of(db, member_id), now.day)

  // This spares most members the replay of everyone else's history.
  if need is :not_behind | :all_booked { return turn_for(need, [], 0) }
  turn_for(need, urgent_deadlines(db, now.day), free_places(db, now))
}

fn urgent_deadlines(db: State, today: Day) -> List<Day> {
  var deadlines = List<Day>()
  for row in db.memberships.all() {
    if row.value().has_left { continue }
    if standing.on(replay.history_of(db, row.key()), today) is :owes(deadline) {
      deadlines.push(deadline)
    }
  }

  deadlines
}

// The kept places that are left, on all the shifts that can be booked now.
pub fn free_places(db: State, now: WallTime) -> Int {
  claim result == db.shifts.entries().sum(((id, shift)) => kept_on_offer(db, id, shift, now))

  // This goes day by day, since a proof doesn't know that a range of days has no shift twice.
  var free = 0
  for day in now.day..=now.day + booking_days {
    invariant free == db.shifts.entries().sum(((id, shift)) => if shift.slot.day < day {
      kept_on_offer(db, id, shift, now)
    } else {
      0
    })

    free += free_on(db, day, now)
  }

  free
}

fn free_on(db: State, day: Int, now: WallTime) -> Int {
  proved require day - now.day <= 56
  claim result == db.shifts.entries()
    .sum(((id, shift)) => if shift.slot.day == day { kept_on_offer(db, id, shift, now) } else { 0 })

  shifts = db.shifts.all_with_key(it => it.day, day).to_list()
  proof same_members_sorted(
    shifts,
    db.shifts.entries().filter(row => row.1.slot.day == day),
    (a, b) => a.0 < b.0,
  )

  var free = 0
  for at, (id, shift) in shifts {
    invariant free == shifts[..at].sum(row => kept_on_offer(db, row.0, row.1, now))

    if shift.called_off_on is none and not shift.slot.has_started(now) {
      free += places.on_shift(db, id, shift.plan).kept_left
    }
  }

  free
}

spec fn kept_on_offer(db: State, id: Str, shift: Shift, now: WallTime) -> Int {
  is_on_offer = shift.called_off_on is none
    and (now.day, now.time) < (shift.slot.day, shift.slot.starts)
    and shift.slot.day - now.day <= 56
  if is_on_offer { shift.plan.kept - places.taken(db, id, :kept) } else { 0 }
}
