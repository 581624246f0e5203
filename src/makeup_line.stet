// Who gets the kept places. Any booking that's made in time stops a suspension, so no particular
// place is saved for a member. Today's are gone by morning, so later ones are also counted apart.
import ../share/days { Day }
import ../share/policy { booking_days }
import ./clock { WallTime }
import ./history { History, Outcome }
import ./places
import ./replay
import ./standing
import ./state { Membership, Shift, State }

pub type Need =
  | not_behind
  | all_booked
  | urgent(deadline: Day)  // Booking a makeup would keep them from being suspended.
  | not_urgent             // Their deadline has passed, or they're already expected on a shift.

// A past shift that's waiting for its mark doesn't count, since it may have been missed.
spec fn shifts_expected(history: History, today: Day) -> Int {
  history.visits.count(visit => visit.outcome == :pending and today <= visit.day)
}

// The deadline of a member who is behind, isn't expected on any shift, and still has time to book.
spec fn open_deadline(history: History, today: Day) -> Day? {
  has_none = shifts_expected(history, today) == 0
  match standing.on(history, today) {
    :owes(day) | :makeup_booked(day) if has_none and today <= day => some(day)
    else => none
  }
}

pub fn need_of(history: History, today: Day) -> Need {
  spec owed = history.shifts_owed(today)

  // Nobody is turned away with too few shifts to catch up, and nobody with enough takes a place.
  claim (result is :not_behind | :all_booked) == (owed <= shifts_expected(history, today))
  claim (result is :not_behind) == (owed == 0)

  // A place is saved for anyone who isn't expected on any shift, for as long as booking would help.
  claim match open_deadline(history, today) {
    some(deadline) => result == :urgent(deadline)
    none => result is not :urgent(_)
  }

  deadline = match standing.on(history, today) {
    :good(_) => return :not_behind
    :owes(day) | :makeup_booked(day) | :suspended(day) => day
  }

  booked = history.visits.count(visit => is_expected(visit.outcome, visit.day, today))
  if booked == 0 and today <= deadline { return :urgent(deadline) }
  if booked < history.shifts_owed(today) { :not_urgent } else { :all_booked }
}

// A member is expected on a shift until it's marked or its day is over, even once it has started.
pub fn is_expected(outcome: Outcome, day: Day, today: Day) -> Bool {
  outcome is :pending and day >= today
}

// Whether someone may have a kept place.
pub type Turn =
  | not_behind
  | all_booked
  | has_one  // They're suspended, and are already expected in a kept place.
  | after(others: Int)
  | today_only(others: Int)  // The later places are all being saved for those others.
  | now

pub fn Turn.allows(self, is_today: Bool) -> Bool {
  self is :now or (self is :today_only(_) and is_today)
}

// `deadlines` are those of everyone whose need is urgent. `free` counts the kept places on offer,
// and `later` counts those of them that are after today.
fn turn_for(need: Need, deadlines: [Day], free: Int, later: Int) -> Turn {
  claim if need is :not_behind | :all_booked { result is :not_behind | :all_booked }
  claim if need is :urgent(own) {
    goes_by(result, deadlines.count(it => it < own), free, later)
  }

  claim if need is :not_urgent { goes_by(result, deadlines.size, free, later) }

  // Whoever is nearest suspension is never made to wait while there's a place.
  claim if need is :urgent(own) and free > 0 and deadlines.all(it => own <= it) {
    result.allows(is_today: later <= 0)
  }

  ahead = match need {
    :not_behind => return :not_behind
    :all_booked => return :all_booked
    :urgent(own) => deadlines.count(deadline => deadline < own)
    :not_urgent => deadlines.size
  }

  if free <= ahead { return :after(ahead) }
  if later <= ahead { :today_only(ahead) } else { :now }
}

// Whether this is the turn of someone who needs a place, and has `ahead` members ahead of them.
spec fn goes_by(turn: Turn, ahead: Int, free: Int, later: Int) -> Bool {
  match turn {
    :after(others) => others == ahead and free - 1 < ahead
    :today_only(others) => others == ahead and free - 1 >= ahead and later - 1 < ahead
    :now => free - 1 >= ahead and later - 1 >= ahead
    else => false
  }
}

// `State.rules` calls this too, so its claims have to say all that it does.
pub fn turn(db: State, member_id: Str, now: WallTime) -> Turn {
  spec history = replay.history_of(db, member_id)
  spec owed = history.shifts_owed(now.day)
  spec booked = shifts_expected(history, now.day)
  spec is_at_limit =
    standing.on(history, now.day) is :suspended(_) and has_kept_place_spec(db, member_id, now.day)

  // Everyone who can still avoid suspension by booking is ahead of a member who can't.
  spec own = open_deadline(history, now.day)
  spec ahead = count_urgent(db, db.memberships.entries(), now.day, own)

  claim match result {
    :not_behind => owed == 0
    :all_booked => 0 < owed <= booked
    :has_one => owed > booked and is_at_limit
    else => owed > booked
      and not is_at_limit
      and goes_by(result, ahead, kept_places_left(db, now), kept_places_after_today(db, now))
  }

  // Today's places will be gone by morning, so they can't stand in for a later one.
  claim if result is :now { kept_places_after_today(db, now) - 1 >= ahead }

  // Nobody who is suspended piles up kept places.
  claim if is_at_limit { not result.allows(is_today: true) }

  replayed = replay.history_of(db, member_id)
  need = need_of(replayed, now.day)

  // This spares most members the replay of everyone else's history.
  if need is :not_behind | :all_booked { return turn_for(need, [], 0, 0) }
  if not standing.on(replayed, now.day).may_shop() and has_kept_place(db, member_id, now.day) {
    return :has_one
  }

  turn_for(need, urgent_deadlines(db, now.day), free_places(db, now), free_after_today(db, now))
}

fn has_kept_place(db: State, member_id: Str, today: Day) -> Bool {
  claim result == has_kept_place_spec(db, member_id, today)

  replay.bookings_of(db, member_id).any(((_, booking)) => {
    shift = db.shift_of(booking)
    booking.place is :kept and is_expected(replay.outcome_of(booking, shift), shift.span.day, today)
  })
}

// Whether the member is expected on any shift in a kept place.
spec fn has_kept_place_spec(db: State, member_id: Str, today: Day) -> Bool {
  any (_, booking) in replay.rows_of(db, member_id) {
    booking.place == :kept
      and booking.marks.is_empty()
      and booking.canceled_on is none
      and db.shifts.row(booking.shift_id) is some(shift)
      and shift.called_off_on is none
      and today <= shift.span.day
  }
}

fn urgent_deadlines(db: State, today: Day) -> List<Day> {
  spec all = db.memberships.entries()

  claim result.size == count_urgent(db, all, today, none)
  claim every own: Day {
    result.count(it => it < own) == count_urgent(db, all, today, own)
  }

  var deadlines = List<Day>()
  for at, (id, membership) in db.memberships.all().to_list() {
    invariant deadlines.size == count_urgent(db, all[..at], today, none)
    invariant every own: Day {
      deadlines.count(it => it < own) == count_urgent(db, all[..at], today, own)
    }

    if urgent_deadline(db, id, membership, today) is some(deadline) { deadlines.push(deadline) }
  }

  deadlines
}

// How many of these members have an urgent deadline, which is before `own` if that's given.
spec fn count_urgent(db: State, members: [(Text, Membership)], today: Day, own: Day?) -> Int {
  members.count(((id, membership)) => {
    urgent_deadline(db, id, membership, today) is some(other)
      and if own is some(limit) { other < limit }
  })
}

// No place is saved for someone who has left.
fn urgent_deadline(db: State, id: Str, membership: Membership, today: Day) -> Day? {
  claim if membership.has_left {
    result is none
  } else {
    result == open_deadline(replay.history_of(db, id), today)
  }

  if membership.has_left { return none }
  :urgent(deadline) = need_of(replay.history_of(db, id), today) else return none
  deadline
}

// The kept places that are left, on all the shifts that can be booked now.
pub fn free_places(db: State, now: WallTime) -> Int {
  claim result == kept_places_left(db, now)

  // This goes day by day, since a proof doesn't know that a range of days has no shift twice.
  var free = 0
  for day in now.day..=now.day + booking_days {
    invariant free == db.shifts.entries().sum(((id, shift)) => if shift.span.day < day {
      kept_on_offer(db, id, shift, now)
    } else {
      0
    })

    free += free_on(db, day, now)
  }

  free
}

fn free_after_today(db: State, now: WallTime) -> Int {
  claim result == kept_places_after_today(db, now)

  free_places(db, now) - free_on(db, now.day, now)
}

fn free_on(db: State, day: Int, now: WallTime) -> Int {
  proved require day - now.day <= 56
  claim result == db.shifts.entries()
    .sum(((id, shift)) => if shift.span.day == day { kept_on_offer(db, id, shift, now) } else { 0 })

  shifts = db.shifts.all_with_key(it => it.day, day).to_list()
  proof same_members_sorted(
    shifts,
    db.shifts.entries().filter(row => row.1.span.day == day),
    (a, b) => a.0 < b.0,
  )

  var free = 0
  for at, (id, shift) in shifts {
    invariant free == shifts[..at].sum(row => kept_on_offer(db, row.0, row.1, now))

    if shift.called_off_on is none and not shift.span.has_started(now) {
      free += places.on_shift(db, id, shift.plan).kept_left
    }
  }

  free
}

// The same, found by looking at every shift and every booking, and not by an index.
spec fn kept_places_left(db: State, now: WallTime) -> Int {
  db.shifts.entries().sum(((id, shift)) => kept_on_offer(db, id, shift, now))
}

spec fn kept_places_after_today(db: State, now: WallTime) -> Int {
  db.shifts.entries().sum(((id, shift)) => if shift.span.day > now.day {
    kept_on_offer(db, id, shift, now)
  } else {
    0
  })
}

spec fn kept_on_offer(db: State, id: Str, shift: Shift, now: WallTime) -> Int {
  is_on_offer = shift.called_off_on is none
    and (now.day, now.time) < (shift.span.day, shift.span.starts)
    and shift.span.day - now.day <= 56
  if is_on_offer { shift.plan.kept - places.taken(db, id, :kept) } else { 0 }
}
