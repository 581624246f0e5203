// Holding places for regulars. Each shift is decided once for each of its regulars, and the answer
// is saved, so a date that wasn't held, or has been freed, never comes back by itself.
import ../share/policy { notice_days }
import ./clock { WallTime }
import ./places
import ./replay
import ./rules
import ./state { Fate, Regular, RegularDate, Shift, State }

// Decides every date that's posted for a new regular, starting with the shift that they chose.
pub fn hold_for_member(edit db: State, member_id: Str, first_id: Str, now: WallTime) {
  regular = db.regulars.get(member_id) else panic("they've just become a regular")
  add_date(edit db, (member_id, first_id), regular.job(), :booked)
  shift_ids = db.shifts.all_by(it => it.day).from(regular.first.day).keys()
  decide(edit db, shift_ids.map(id => (Text(member_id), id)), now)
}

// Decides some shifts that have just been posted or renamed.
pub fn hold_on_shifts(edit db: State, shift_ids: [Text], now: WallTime) {
  keys = shift_ids.flat_map(id => regulars_of(db, id).map(row => (row.0, id)))
  decide(edit db, keys, now)
}

// The regulars of the slot that this shift is in, and their ids. The longest regular is first.
pub fn regulars_of(db: State, shift_id: Str) -> List<(Text, Regular)> {
  shift = db.known_shift(shift_id)
  regulars = db.regulars.all_with_key(it => it.slot, shift.slot()).to_list()
  regulars.sorted_by(row => row.1.seniority)
}

// Each key is a regular and a shift, which may not match. Earlier ones get the places first.
fn decide(edit db: State, keys: [(Text, Text)], now: WallTime) {
  for key in keys {
    invariant identical(db, State { ..old db, regular_dates: db.regular_dates })
    invariant every other: (Text, Text) { same_or_decided(old db, db, other, now) }
    invariant every other: (Text, Text) {
      if is_newly_held(old db, db, other)
          and db.regulars.row(other.0) is some(its_regular)
          and db.shifts.row(other.1) is some(its_shift) {
        its_regular.matches(its_shift)
      }
    }

    (member_id, shift_id) = key
    regular = db.regulars.get(member_id) else panic("only a regular has dates")
    shift = db.known_shift(shift_id)
    if not regular.matches(shift) or shift.span.has_started(now) { continue }

    add_date(edit db, key, regular.job(), fate_of(db, member_id, regular, shift_id, shift))
  }
}

spec fn is_newly_held(before: State, after: State, key: (Text, Text)) -> Bool {
  not before.regular_dates.has(key) and after.regular_dates.row(key)?.fate == :held
}

// This date is as it was, or is new. If it's newly held, its shift is to come, and had room.
spec fn same_or_decided(before: State, after: State, key: (Text, Text), now: WallTime) -> Bool {
  if before.regular_dates.has(key) {
    identical(after.regular_dates.row(key), before.regular_dates.row(key))
  } else if is_newly_held(before, after, key) {
    after.regulars.has(key.0)
      and after.shifts.row(key.1) is some(shift)
      and shift.called_off_on is none
      and not shift.span.has_started(now)
      and places.taken(before, key.1, :open) + places.held(after, key.1)
        <= shift.plan.places - shift.plan.kept
  }
}

// Does nothing if the date has already been decided.
fn add_date(edit db: State, key: (Text, Text), job: Str, fate: Fate) {
  claim identical(db, State { ..old db, regular_dates: db.regular_dates })
  claim every other: (Text, Text) {
    if other == key and not (old db).regular_dates.has(key) {
      db.regular_dates.row(other)?.fate == fate
    } else {
      identical(db.regular_dates.row(other), (old db).regular_dates.row(other))
    }
  }

  claim every id: Text {
    places.held(db, id) <= places.held(old db, id) + Int(id == key.1 and fate is :held)
  }

  if db.regular_dates.has(key) { return }
  db.regular_dates.insert(key, RegularDate { job, fate, due: due_time(db, key.1) })
}

fn due_time(db: State, shift_id: Str) -> Moment {
  shift = db.known_shift(shift_id)
  clock.start_of_day(db.coop.zone, shift.span.day - notice_days)
}

pub fn set_due(edit db: State, member_id: Str, shift_id: Str) {
  due = due_time(db, shift_id)
  _ = db.regular_dates.update((member_id, shift_id), date => { date.due = due })
}

// Call this when the co-op's zone has changed, since its days then begin at other times.
pub fn follow_zone(edit db: State) {
  for (member_id, shift_id) in db.regular_dates.all_by(it => it.held_on).keys() {
    invariant every key: (Text, Text) {
      identical(db.regular_dates.row(key), (old db).regular_dates.row(key))
        or (db.holds(key.1, key.0) and (old db).holds(key.1, key.0))
    }

    set_due(edit db, member_id, shift_id)
  }
}

fn fate_of(db: State, member_id: Str, regular: Regular, shift_id: Str, shift: Shift) -> Fate {
  claim if result is :held {
    shift.called_off_on is none
      and places.taken(db, shift_id, :open) + places.held(db, shift_id)
        < shift.plan.places - shift.plan.kept
  }

  if shift.called_off_on is not none { return :called_off }
  if db.seat(shift_id, member_id) is not none { return :booked }

  // Someone who gave up this date isn't put back on it by a second shift in the same slot.
  for id in shifts_on(db, member_id, regular, shift.span.day) {
    if db.seat(id, member_id) is not none { continue }
    if db.regular_dates.get((member_id, id))?.fate == :skipped { return :skipped }
    if replay.bookings_of(db, member_id).any(row => row.1.shift_id == id) { return :canceled }
  }

  if places.clash(db, member_id, shift.span) is not none
      or places.held_clash(db, member_id, shift_id, shift.span) is not none {
    return :busy
  }

  if places.on_shift(db, shift_id, shift.plan).open_left > 0 { :held } else { :full }
}

// The ids of the shifts that are this regular's on one day. There's seldom more than one.
pub fn shifts_on(db: State, member_id: Str, regular: Regular, day: Int) -> List<Text> {
  shifts = db.shifts.all_with_key(it => it.day, day).to_list()
  shifts.filter(((id, shift)) => is_theirs(db, member_id, regular, id, shift)).map(row => row.0)
}

// A shift stays one of a regular's dates if it's renamed.
pub fn is_theirs(db: State, member_id: Str, regular: Regular, id: Str, shift: Shift) -> Bool {
  regular.falls_on(shift.span)
    and (shift.slot() == regular.slot()
      or db.regular_dates.get((member_id, id))?.job == regular.job())
}

// Ends any regular shift that the member has, and frees their held dates. Those are forgotten, so
// that a new regular shift can hold them.
pub fn end(edit db: State, member_id: Str) {
  claim every shift_id: Text { not db.holds(shift_id, member_id) }
  claim identical(db, State { ..old db, regulars: db.regulars, regular_dates: db.regular_dates })
  claim only_ends_regular(old db, db, member_id)

  db.regulars.remove(member_id)
  held = db.regular_dates.all_with_key(it => it.held_for, member_id).keys()
  for done, key in held {
    invariant every other: (Text, Text) {
      identical(
        db.regular_dates.row(other),
        if held[..done].has(other) { none } else { (old db).regular_dates.row(other) },
      )
    }

    db.regular_dates.remove(key)
  }
}

// The member's regular shift and held dates are gone, and all the others are as they were.
pub spec fn only_ends_regular(before: State, after: State, member_id: Str) -> Bool {
  has_other_regulars = every id: Text {
    identical(after.regulars.row(id), if id == member_id { none } else { before.regulars.row(id) })
  }

  has_other_regulars and every key: (Text, Text) {
    is_freed = key.0 == member_id and before.regular_dates.row(key)?.fate == :held
    identical(
      after.regular_dates.row(key),
      if is_freed { none } else { before.regular_dates.row(key) },
    )
  }
}

// Call this when a member has been booked on a shift, which uses any place that was held for them.
pub fn use_place(edit db: State, member_id: Str, shift_id: Str) {
  if not db.holds(shift_id, member_id) { return }
  free(edit db, member_id, shift_id, :booked)
  if not rules.fits(db, shift_id, :open) { panic("a held place was one of the open ones") }
}

pub fn free(edit db: State, member_id: Str, shift_id: Str, fate: Fate) {
  _ = db.regular_dates.update((member_id, shift_id), date => { date.fate = fate })
}
