// A regular shift and its coming dates, as its member and the coordinators see them.
import ../share/policy { booking_days }
import ./clock { WallTime }
import ./holds
import ./regulars { Habit }
import ./schedule { Heading }
import ./state { Fate, Shift, State }

// `can_book` says that it's held, and that sign-up has opened.
pub data ComingDate { shift: Heading, fate: Fate, can_book: Bool }

pub data RegularShift { habit: Habit, dates: List<ComingDate> }

// This is part of a record, which tests who is asking.
pub fn of_member(db: State, member_id: Str, now: WallTime) -> RegularShift? {
  regular = try db.regulars.get(member_id)
  var dates = List<ComingDate>()
  for ((_, shift_id), date) in db.regular_dates.all().under(member_id).to_list() {
    shift = db.known_shift(shift_id)
    if shift.span.has_started(now) { continue }
    if not holds.is_theirs(db, member_id, regular, shift_id, shift) { continue }

    fate = present_fate(db, member_id, shift_id, shift, date.fate)
    can_book = fate is :held and shift.span.day <= now.day + booking_days
    dates.push(ComingDate { shift: schedule.heading(db, shift_id, shift), fate, can_book })
  }

  RegularShift {
    habit: regulars.habit_of(member_id, regular),
    dates: dates.sorted_by(it => it.shift.span.day),
  }
}

// Since a date was decided, its shift may have been called off, booked by hand or canceled.
fn present_fate(db: State, member_id: Str, shift_id: Str, shift: Shift, decided: Fate) -> Fate {
  if shift.called_off_on is not none { return :called_off }
  if db.seat(shift_id, member_id) is not none { return :booked }
  if decided is :booked { :canceled } else { decided }
}
