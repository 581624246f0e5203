// Which place on a shift a member can have, if any. The schedule and signing up both ask this, so
// the page offers just what the server would give.
import ../share/days { Day }
import ../share/policy { booking_days }
import ./clock { WallTime }
import ./lemmas { same_items }
import ./makeup_line { Turn }
import ./state { Place, Plan, Shift, Span, State }

pub data Places { open: Int, kept: Int, open_left: Int, kept_left: Int }

pub fn on_shift(db: State, shift_id: Str, plan: Plan) -> Places {
  claim result.open_left
    == plan.places - plan.kept - taken(db, shift_id, :open) - held(db, shift_id)
  claim result.kept_left == plan.kept - taken(db, shift_id, :kept)

  open_taken = db.bookings.count_by(it => it.open, shift_id)
  proof same_items(
    db.bookings.rows_with(it => it.open, shift_id).keys(),
    takers(db, shift_id, :open),
  )
  kept_taken = db.bookings.count_by(it => it.kept, shift_id)
  proof same_items(
    db.bookings.rows_with(it => it.kept, shift_id).keys(),
    takers(db, shift_id, :kept),
  )
  open_held = db.regular_dates.count_by(it => it.held_on, shift_id)
  proof same_items(
    db.regular_dates.rows_with(it => it.held_on, shift_id).keys(),
    holders(db, shift_id),
  )

  open = plan.places - plan.kept
  Places {
    open,
    kept: plan.kept,
    open_left: open - open_taken - open_held,
    kept_left: plan.kept - kept_taken,
  }
}

// How many places of one kind are taken on a shift. The store stops counting at 2^50.
pub spec fn taken(db: State, shift_id: Str, place: Place) -> Int {
  min(takers(db, shift_id, place).size, 1 << 50)
}

// The ids of those bookings, found by looking at every booking and not by an index.
spec fn takers(db: State, shift_id: Str, place: Place) -> [Text] {
  rows = db.bookings.entries().filter(((_, booking)) => {
    booking.shift_id == shift_id and booking.place == place and booking.canceled_on is none
  })

  rows.map(row => row.0)
}

// How many of a shift's open places are held for regulars.
pub spec fn held(db: State, shift_id: Str) -> Int { min(holders(db, shift_id).size, 1 << 50) }

spec fn holders(db: State, shift_id: Str) -> [(Text, Text)] {
  rows =
    db.regular_dates.entries().filter(((key, date)) => key.1 == shift_id and date.fate == :held)
  rows.map(row => row.0)
}

pub type Refusal =
  | called_off
  | started
  | too_early(opens: Day)
  | already_on
  | clash(title: Text)
  | held_clash(title: Text)
  | full
  | only_kept
  | makeups_booked
  | one_at_a_time
  | saved_for(others: Int)
  | too_far(last_day: Day)  // This is only for a switch.

pub type Offer = place(Place) | refused(Refusal)

// A member who is looking for a shift. Working out their turn is slow, so it's done once.
pub type Seeker { pub readonly id: Text, pub readonly now: WallTime, turn: Turn }

pub fn Seeker.new(db: State, member_id: Str, now: WallTime) -> Seeker {
  Seeker { id: member_id, turn: makeup_line.turn(db, member_id, now), now }
}

pub fn offer(db: State, seeker: Seeker, shift_id: Str, shift: Shift) -> Offer {
  spec is_open_to_them = shift.called_off_on is none
    and not shift.span.has_started(seeker.now)
    and shift.span.day - seeker.now.day <= 56
    and db.seat(shift_id, seeker.id) is none
    and every id: Text { not is_at_work(db, id, seeker.id, shift.span) }
    and every id: Text {
      id == shift_id or not is_held_then(db, id, seeker.id, shift.span)
    }

  spec is_held_for_them = db.regular_dates.row((seeker.id, shift_id))?.fate == :held
  spec is_their_turn =
    seeker.turn is :now or (seeker.turn is :today_only(_) and shift.span.day == seeker.now.day)
  spec may_have_kept =
    is_their_turn and not is_held_for_them and taken(db, shift_id, :kept) < shift.plan.kept
  spec may_have_open = is_held_for_them
    or taken(db, shift_id, :open) + held(db, shift_id) < shift.plan.places - shift.plan.kept

  // The rules say who mustn't get a place. This says that everyone else is offered one.
  claim match result {
    :place(:kept) => is_open_to_them and may_have_kept
    :place(:open) => is_open_to_them and may_have_open and not may_have_kept
    :place(:walk_in) => false
    :refused(_) => not (is_open_to_them and (may_have_kept or may_have_open))
  }

  if shift.called_off_on is not none { return :refused(:called_off) }
  if shift.span.has_started(seeker.now) { return :refused(:started) }
  if shift.span.day > seeker.now.day + booking_days {
    return :refused(:too_early(shift.span.day - booking_days))
  }

  if conflict(db, seeker.id, shift_id, shift.span) is some(refusal) { return :refused(refusal) }
  if held_clash(db, seeker.id, shift_id, shift.span) is some(title) {
    return :refused(:held_clash(title))
  }

  if db.holds(shift_id, seeker.id) { return :place(:open) }
  choose(on_shift(db, shift_id, shift.plan), seeker.turn, shift.span.day == seeker.now.day)
}

// A kept place comes first, which leaves the open ones for members who can't have any other.
fn choose(places: Places, turn: Turn, is_today: Bool) -> Offer {
  if places.kept_left > 0 and turn.allows(is_today) { return :place(:kept) }
  if places.open_left > 0 { return :place(:open) }
  if places.kept_left <= 0 { return :refused(:full) }
  :refused(match turn {
    :after(others) | :today_only(others) => :saved_for(others)
    :all_booked => :makeups_booked
    :has_one => :one_at_a_time
    else => :only_kept
  })
}

// Says if the member is on this shift, or on another at the same time.
pub fn conflict(db: State, member_id: Str, shift_id: Str, span: Span) -> Refusal? {
  if db.seat(shift_id, member_id) is not none { return :already_on }
  clash(db, member_id, span).map(title => Refusal.clash(title))
}

// The title of a shift that the member is on at this time. One that they missed doesn't count,
// since they may have been working on another.
pub fn clash(db: State, member_id: Str, span: Span) -> Text? {
  claim (result is none) == every id: Text { not is_at_work(db, id, member_id, span) }

  for row in db.shifts.all_with_key(it => it.day, span.day) {
    invariant every id: Text {
      if is_at_work(db, id, member_id, span) and db.bookings.row(id) is some(booking) {
        _rest.rows_left().has(booking.shift_id)
      }
    }

    other = row.value()
    (_, booking) = db.seat(row.key(), member_id) else continue
    overlaps = other.span.starts < span.ends and span.starts < other.span.ends
    if overlaps and other.called_off_on is none and booking.mark() != :missed {
      return other.plan.title
    }
  }

  none
}

// Whether the booking with this id has the member on a shift for some of that time.
pub spec fn is_at_work(db: State, booking_id: Text, member_id: Str, span: Span) -> Bool {
  db.bookings.row(booking_id) is some(booking)
    and booking.member_id == member_id
    and booking.canceled_on is none
    and booking.marks.last()?.mark != :missed
    and db.shifts.row(booking.shift_id) is some(shift)
    and shift.called_off_on is none
    and shift.span.day == span.day
    and shift.span.starts < span.ends
    and span.starts < shift.span.ends
}

// The title of another shift that has a place held for the member at this time.
pub fn held_clash(db: State, member_id: Str, shift_id: Str, span: Span) -> Text? {
  claim (result is none)
    == every id: Text { id == shift_id or not is_held_then(db, id, member_id, span) }

  for row in db.shifts.all_with_key(it => it.day, span.day) {
    invariant every id: Text {
      if id != shift_id and is_held_then(db, id, member_id, span) { _rest.rows_left().has(id) }
    }

    if row.key() == shift_id or not db.holds(row.key(), member_id) { continue }
    other = row.value()
    overlaps = other.span.starts < span.ends and span.starts < other.span.ends
    if overlaps and other.called_off_on is none { return other.plan.title }
  }

  none
}

// Whether the shift with this id has a place held for the member, for some of that time.
spec fn is_held_then(db: State, shift_id: Text, member_id: Str, span: Span) -> Bool {
  db.regular_dates.row((member_id, shift_id))?.fate == :held
    and db.shifts.row(shift_id) is some(shift)
    and shift.called_off_on is none
    and shift.span.day == span.day
    and shift.span.starts < span.ends
    and span.starts < shift.span.ends
}

// These are read by the member, or by someone who is acting for them.
pub fn Refusal.message(self) -> Text {
  match self {
    :called_off => "This shift has been called off."
    :started => "This shift has already started."
    :too_early(opens) => "Sign-up opens on {days.short(opens)}."
    :already_on => "Already signed up for this shift."
    :clash(title) => "Already signed up for {title} at that time."
    :held_clash(title) => "A place is held on {title} at that time. Skip that date first."
    :full => "This shift is full."
    :only_kept => "The places left are kept for members who owe a makeup."
    :makeups_booked => "The places left are kept for members who haven't booked their makeups."
    :one_at_a_time => "A suspended member may hold only one kept place at a time."
    :saved_for(others) => {
      who = others.with_noun("member who is", "members who are")
      "The kept places are being saved for {who} nearer suspension."
    }
    :too_far(last_day) =>
      "A makeup can't be put off past {days.short(last_day)}, eight weeks after its deadline."
  }
}
