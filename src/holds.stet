// Holding places for regulars. Each shift is decided once for each of its regulars, and the answer
// is saved, so a date that wasn't held, or has been freed, never comes back by itself.
import ../share/policy { notice_days }
import ./clock { WallTime }
import ./places
import ./replay
import ./state { Fate, Regular, RegularDate, Shift, State }

// Decides every date that's posted for a new regular, starting with the shift that they chose.
pub fn hold_for_member(edit db: State, member_id: Str, first_id: Str, now: WallTime) {
  regular = db.regulars.get(member_id) else panic("they've just become a regular")
  decide(edit db, member_id, regular, first_id, now)
  for (shift_id, shift) in db.shifts.all_by(it => it.day).from(regular.first.day).to_list() {
    if regular.matches(shift) { decide(edit db, member_id, regular, shift_id, now) }
  }
}

// Decides a shift that has just been posted or renamed.
pub fn hold_on_shift(edit db: State, shift_id: Str, now: WallTime) {
  shift = db.shifts.get(shift_id) else panic("it has just been saved")
  for (member_id, regular) in regulars_of(db, shift) {
    if regular.matches(shift) { decide(edit db, member_id, regular, shift_id, now) }
  }
}

// The regulars of the slot that this shift is in, and their ids. The longest regular is first.
pub fn regulars_of(db: State, shift: Shift) -> List<(Text, Regular)> {
  regulars = db.regulars.all_with_key(it => it.series, shift.series()).to_list()
  regulars.sorted_by(row => row.1.seniority)
}

fn decide(edit db: State, member_id: Str, regular: Regular, shift_id: Str, now: WallTime) {
  shift = db.shifts.get(shift_id) else panic("a shift is never erased")
  if shift.slot.has_started(now) or db.regular_dates.has((member_id, shift_id)) { return }

  fate = fate_of(db, member_id, regular, shift_id, shift)
  date = RegularDate { job: regular.job(), fate, due: due_time(db, shift) }
  db.regular_dates.insert((member_id, shift_id), date)
}

fn due_time(db: State, shift: Shift) -> Moment {
  clock.start_of_day(db.coop.zone, shift.slot.day - notice_days)
}

pub fn set_due(edit db: State, member_id: Str, shift_id: Str) {
  due = due_time(db, db.shifts.get(shift_id) else panic("a shift is never erased"))
  _ = db.regular_dates.update((member_id, shift_id), date => { date.due = due })
}

// Call this when the co-op's zone has changed, since its days then begin at other times.
pub fn follow_zone(edit db: State) {
  for (member_id, shift_id) in db.regular_dates.all_by(it => it.held_on).keys() {
    set_due(edit db, member_id, shift_id)
  }
}

fn fate_of(db: State, member_id: Str, regular: Regular, shift_id: Str, shift: Shift) -> Fate {
  if shift.called_off_on is not none { return :called_off }
  if db.seat(shift_id, member_id) is not none { return :booked }

  // Someone who gave up this date isn't put back on it by a second shift in the same slot.
  for id in shifts_on(db, member_id, regular, shift.slot.day) {
    if db.seat(id, member_id) is not none { continue }
    if db.regular_dates.get((member_id, id))?.fate == :skipped { return :skipped }
    if replay.bookings_of(db, member_id).any(row => row.1.shift_id == id) { return :canceled }
  }

  if places.clash(db, member_id, shift.slot) is not none
      or places.held_clash(db, member_id, shift_id, shift.slot) is not none {
    return :busy
  }

  if places.on_shift(db, shift_id, shift.plan).open_left > 0 { :held } else { :full }
}

// The ids of the shifts that are this regular's on one day. There's seldom more than one.
pub fn shifts_on(db: State, member_id: Str, regular: Regular, day: Int) -> List<Text> {
  shifts = db.shifts.all_with_key(it => it.day, day).to_list()
  shifts.filter(((id, shift)) => is_theirs(db, member_id, regular, id, shift)).map(row => row.0)
}

// A shift stays one of a regular's dates if it's renamed.
pub fn is_theirs(db: State, member_id: Str, regular: Regular, id: Str, shift: Shift) -> Bool {
  regular.falls_on(shift.slot)
    and (shift.series() == regular.series()
      or db.regular_dates.get((member_id, id))?.job == regular.job())
}

// Ends any regular shift that the member has, and frees their held dates. Those are forgotten, so
// that a new regular shift can hold them.
pub fn end(edit db: State, member_id: Str) {
  db.regulars.remove(member_id)
  for key in db.regular_dates.all_with_key(it => it.held_for, member_id).keys() {
    db.regular_dates.remove(key)
  }
}

// Call this when a member has been booked on a shift, which uses any place that was held for them.
pub fn use_place(edit db: State, member_id: Str, shift_id: Str) {
  if db.holds(shift_id, member_id) { free(edit db, member_id, shift_id, :booked) }
}

pub fn free(edit db: State, member_id: Str, shift_id: Str, fate: Fate) {
  _ = db.regular_dates.update((member_id, shift_id), date => { date.fate = fate })
}
