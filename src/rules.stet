// What each rule in `State.rules` means, in the same order. They're given the State before a change
// and after it. Where one restates the code that it checks, that's so one slip can't change both.
import server/saved_state { Tx }
import ../share/days { Day }
import ./clock { WallTime }
import ./history { History }
import ./makeup_line
import ./places
import ./replay
import ./roles { Role }
import ./standing
import ./state { Booking, Fate, Place, Shift, Span, State, Switch }

part rules_proofs

fn is_by_coordinator(tx: Tx) -> Bool { tx.role >= Role.coordinator.rank() }

fn is_by_member_or_coordinator(tx: Tx, member_id: Str) -> Bool {
  member_id == tx.user_id or is_by_coordinator(tx)
}

// ## The office

pub fn names_are_protected(before: State, after: State, tx: Tx) -> Bool {
  after.names.all_changes(before.names, (id, was, _) => {
    is_joining = id == tx.user_id and was is none
    is_joining or is_by_coordinator(tx)
  })
}

pub fn coordinators_run_the_office(before: State, after: State, tx: Tx) -> Bool {
  is_allowed = is_by_coordinator(tx)
  (is_allowed or after.coop == before.coop)
    and after.memberships.all_changes(before.memberships, (_, _, _) => is_allowed)
    and after.excuses.all_changes(before.excuses, (_, _, _) => is_allowed)
    and after.shifts.all_changes(before.shifts, (_, _, _) => is_allowed)
}

// A member may shop before their first cycle, so starting late is a favor too.
pub fn others_grant_the_favors(before: State, after: State, tx: Tx) -> Bool {
  after.excuses.all_changes(before.excuses, (key, _, _) => key.0 != tx.user_id)
    and after.memberships.all_changes(before.memberships, (id, was, now) => {
      if id != tx.user_id { return true }
      started = now?.started else return false
      if was is none { started <= before.wall_time(tx.now).day } else { started == was?.started }
    })
}

// `access.reason_for` goes by a reason's owner, so that has to be the member.
pub fn excuses_are_signed(before: State, after: State, tx: Tx) -> Bool {
  after.excuses.all_changes(before.excuses, (key, _, now) => {
    excuse = now else return true
    excuse.reason.owner == key.0
      and excuse.by_id == tx.user_id
      and excuse.on == before.wall_time(tx.now).day
  })
}

// Excuses go by a cycle's number, so moving a start date would move them to other dates.
pub fn cycles_stay(before: State, after: State) -> Bool {
  after.memberships.all_changes(before.memberships, (id, old_membership, new_membership) => {
    was = old_membership else return true
    now = new_membership else return false
    now.started == was.started or after.excuses.count_under(id) == 0
  })
}

// A shift that was left behind would settle one of the new cycles, as well as the one it was for.
pub fn starts_pass_no_work(before: State, after: State) -> Bool {
  after.memberships.all_changes(before.memberships, (id, was, now) => {
    old_start = was?.started else return true
    new_start = now?.started else return true
    if new_start <= old_start { return true }

    replay.bookings_of(after, id).all(((_, booking)) => {
      day = after.shifts.get(booking.shift_id)?.span.day else return false
      booking.marks.last()?.mark != :worked or day < old_start or new_start <= day
    })
  })
}

// ## Shifts and call-offs

pub fn shifts_stay(before: State, after: State) -> Bool {
  after.shifts.all_changes(before.shifts, (_, old_shift, new_shift) => {
    was = old_shift else return true
    now = new_shift else return false
    is_same_call_off =
      (now.called_off_on, now.called_off_by) == (was.called_off_on, was.called_off_by)
    now.span == was.span and (was.called_off_on is none or is_same_call_off)
  })
}

pub fn call_offs_are_fair(before: State, after: State, tx: Tx) -> Bool {
  after.shifts.all_changes(before.shifts, (id, was, now) => {
    day = now?.called_off_on else return true
    if was?.called_off_on == day { return true }

    day == before.wall_time(tx.now).day
      and now?.called_off_by == tx.user_id
      and after.bookings.count_by(it => it.worked, id) == 0
  })
}

pub fn call_offs_are_no_favor(before: State, after: State, tx: Tx) -> Bool {
  after.shifts.all_changes(before.shifts, (_, was, now) => {
    if now?.called_off_on == was?.called_off_on or not before.memberships.has(tx.user_id) {
      return true
    }

    standing.have_same_deadline(
      replay.history_of(before, tx.user_id),
      replay.history_of(after, tx.user_id),
      before.wall_time(tx.now).day,
    )
  })
}

// A shift is to come until it starts or is called off.
fn is_to_come(shift: Shift, now: WallTime) -> Bool {
  shift.called_off_on is none and not shift.span.has_started(now)
}

// ## Bookings

pub fn bookings_stay(before: State, after: State, tx: Tx) -> Bool {
  after.bookings.all_changes(before.bookings, (_, old_booking, new_booking) => {
    now = new_booking else return false
    was = old_booking else return now.booked_on == before.wall_time(tx.now).day
    (now.member_id, now.shift_id, now.place, now.booked_on, now.switch)
        == (was.member_id, was.shift_id, was.place, was.booked_on, was.switch)
      and (was.canceled_on is none or now.canceled_on == was.canceled_on)
  })
}

pub fn members_book_for_themselves(before: State, after: State, tx: Tx) -> Bool {
  after.bookings.all_changes(before.bookings, (_, old_booking, new_booking) => {
    now = new_booking else return false
    is_only_a_mark = match old_booking {
      some(was) => now.canceled_on == was.canceled_on
      none => now.place is :walk_in and not now.marks.is_empty()
    }

    is_only_a_mark
      or is_by_member_or_coordinator(tx, now.member_id)
      or (old_booking is none and is_booked_by_the_app(before, tx, now))
  })
}

fn is_booked_by_the_app(before: State, tx: Tx, booking: Booking) -> Bool {
  shift = before.shifts.get(booking.shift_id) else return false
  is_due(before, tx, shift)
    and before.holds(booking.shift_id, booking.member_id)
    and not before.is_excused(booking.member_id, shift.span.day)
    and (booking.place, booking.canceled_on) == (:open, none)
}

// Whether this change is the app's own, and comes at most two weeks before the shift.
fn is_due(db: State, tx: Tx, shift: Shift) -> Bool {
  tx.user_id == "" and shift.span.day - db.wall_time(tx.now).day <= 14
}

pub fn sign_ups_are_in_time(before: State, after: State, tx: Tx) -> Bool {
  after.bookings.all_new_values(
    before.bookings,
    booking => (booking.shift_id, booking.place),
    ((shift_id, place)) => {
      if place is :walk_in { return true }
      shift = before.shifts.get(shift_id) else return false
      now = before.wall_time(tx.now)
      is_to_come(shift, now) and shift.span.day - now.day <= 56
    },
  )
}

// One with no mark would protect its member as a booking does, without needing a place.
pub fn walk_ins_worked(before: State, after: State) -> Bool {
  after.bookings.all_changes(before.bookings, (_, was, now) => {
    was is not none or now?.place != :walk_in or now?.marks.last()?.mark == :worked
  })
}

pub fn bookings_go_to_members(before: State, after: State) -> Bool {
  after.bookings.all_new_values(
    before.bookings,
    booking => booking.member_id,
    member_id => after.memberships.get(member_id)?.has_left == false,
  )
}

// ## Switches

pub fn switches_give_up_a_place(before: State, after: State) -> Bool {
  after.bookings.all_changes(before.bookings, (_, was, now) => {
    (booking, switch) = added_by_switch(was, now) else return true
    given_up = before.bookings.get(switch.from_id) else return false
    given_up.member_id == booking.member_id
      and given_up.shift_id != booking.shift_id
      and given_up.canceled_on is none
      and after.bookings.get(switch.from_id)?.canceled_on is not none
  })
}

fn added_by_switch(was: Booking?, now: Booking?) -> (Booking, Switch)? {
  if was is not none { return none }
  booking = try now
  (booking, try booking.switch)
}

// Every rule runs, even once one is broken, and no history can be replayed without this.
fn is_from_their_own(db: State, booking: Booking, switch: Switch) -> Bool {
  db.bookings.get(switch.from_id)?.member_id == booking.member_id
}

// With the rule on sign-ups, this limits how long one booking can put off a suspension.
pub fn switches_stay_within_the_limit(before: State, after: State, tx: Tx) -> Bool {
  after.bookings.all_changes(before.bookings, (_, was, now) => {
    (booking, switch) = added_by_switch(was, now) else return true
    if not is_from_their_own(before, booking, switch) { return false }

    day = before.shifts.get(booking.shift_id)?.span.day else return false
    given_up = replay.visit_of(before, booking.member_id, switch.from_id)
    history = replay.history_of(before, booking.member_id)
    deadline =
      standing.first_deadline_met(history, given_up.booked_on, before.wall_time(tx.now).day)
    day <= given_up.day or day - deadline <= 56
  })
}

pub fn switches_keep_the_right_to_shop(before: State, after: State, tx: Tx) -> Bool {
  after.bookings.all_changes(before.bookings, (id, was, now) => {
    (booking, switch) = added_by_switch(was, now) else return true
    is_from_their_own(before, booking, switch)
      and keeps_rights(before, after, switch.from_id, id, booking, before.wall_time(tx.now).day)
  })
}

fn keeps_rights(
  before: State,
  after: State,
  from_id: Text,
  id: Text,
  taken: Booking,
  today: Day,
) -> Bool {
  claim if is_a_switch(before, after, from_id, id, taken, today) { result }

  first = replay.history_of(before, taken.member_id)
  second = replay.history_of(after, taken.member_id)
  proof switch_trades_like_for_like(before, after, from_id, id, taken, today, first, second)
  standing.have_same_rights(first, second, today)
}

// ## Cancellations

// Canceling a shift that has been called off would lose its member the extra time that they get.
pub fn cancellations_are_in_time(before: State, after: State, tx: Tx) -> Bool {
  after.bookings.all_new_values(
    before.bookings,
    booking => (booking.shift_id, booking.canceled_on),
    ((shift_id, canceled_on)) => {
      day = canceled_on else return true
      now = before.wall_time(tx.now)
      day == now.day and before.shifts.get(shift_id) is some(shift) and is_to_come(shift, now)
    },
  )
}

// A canceled booking frees its place, so its member could be credited with the same shift again.
pub fn canceled_bookings_are_unmarked(before: State, after: State) -> Bool {
  after.bookings.all_new_values(
    before.bookings,
    booking => (booking.canceled_on, booking.marks),
    ((canceled_on, marks)) => canceled_on is none or marks.is_empty(),
  )
}

// ## Overlaps and kept places

// This looks through the member's bookings, whereas signing up looks through the day's shifts.
pub fn shifts_are_apart(before: State, after: State) -> Bool {
  after.bookings.all_changes(before.bookings, (id, was, now) => {
    booking = now else return true
    if not may_be_credited(booking) or was.map(may_be_credited) == true { return true }

    span = after.shifts.get(booking.shift_id)?.span else return false
    has_no_other(after, booking.member_id, id, span)
  })
}

fn has_no_other(db: State, member_id: Str, id: Str, span: Span) -> Bool {
  claim result == every other: Text {
    other == id or not places.is_at_work(db, other, member_id, span)
  }

  theirs = db.bookings.all_with_key(it => it.member, member_id).to_list()
  theirs.all(((other_id, other)) => other_id == id or not takes_up(db, other, span))
}

fn may_be_credited(booking: Booking) -> Bool {
  booking.canceled_on is none and booking.marks.last()?.mark != :missed
}

// Whether this booking has its member at work for some of that time.
fn takes_up(db: State, booking: Booking, span: Span) -> Bool {
  shift = db.shifts.get(booking.shift_id) else return false
  is_apart =
    shift.span.day != span.day or shift.span.ends <= span.starts or span.ends <= shift.span.starts
  may_be_credited(booking) and shift.called_off_on is none and not is_apart
}

// For a switch, it has to be their turn with the old place given up.
pub fn kept_places_go_in_turn(before: State, after: State, tx: Tx) -> Bool {
  after.bookings.all_new_values(
    before.bookings,
    booking => (booking.place, booking.member_id, booking.shift_id, booking.switch),
    ((place, member_id, shift_id, switch)) => {
      if place is not :kept { return true }
      now = before.wall_time(tx.now)
      turn = match switch {
        some(made) => makeup_line.turn(before.without(made.from_id, now.day), member_id, now)
        none => makeup_line.turn(before, member_id, now)
      }

      match turn {
        :now => true
        :today_only(_) => before.shifts.get(shift_id)?.span.day == now.day
        else => false
      }
    },
  )
}

// The rule above asks whose turn it was before the change, and each place that's taken alters that.
pub fn kept_places_go_one_by_one(before: State, after: State) -> Bool {
  after.bookings.total_change(before.bookings, booking => Int(booking.place is :kept)) <= 1
}

// ## Marks

pub fn others_make_the_marks(before: State, after: State, tx: Tx) -> Bool {
  after.bookings.all_new_values(
    before.bookings,
    booking => (booking.member_id, booking.marks),
    ((member_id, marks)) => marks.is_empty() or member_id != tx.user_id,
  )
}

pub fn leaders_make_the_marks(before: State, after: State, tx: Tx) -> Bool {
  after.bookings.all_new_values(
    before.bookings,
    booking => (booking.shift_id, booking.marks),
    ((shift_id, marks)) => marks.is_empty() or may_mark(before, tx, shift_id),
  )
}

fn may_mark(db: State, tx: Tx, shift_id: Str) -> Bool {
  shift = db.shifts.get(shift_id) else return false
  is_its_leader = shift.plan.leader_id == tx.user_id and tx.role >= Role.leader.rank()
  (is_its_leader or is_by_coordinator(tx))
    and shift.span.has_started(db.wall_time(tx.now))
    and shift.called_off_on is none
}

pub fn marks_stay(before: State, after: State, tx: Tx) -> Bool {
  after.bookings.all_changes(before.bookings, (_, old_booking, new_booking) => {
    (was, now) = (old_booking?.marks else [], new_booking?.marks else [])
    if now == was { return true }

    added = now.last() else return false
    now[..now.size - 1] == was
      and added.by_id == tx.user_id
      and added.on == before.wall_time(tx.now).day
  })
}

// ## Regular shifts

// An edit could move someone to another slot, or ahead of those who were there first.
pub fn members_choose_their_regular_shifts(before: State, after: State, tx: Tx) -> Bool {
  after.regulars.all_changes(before.regulars, (member_id, was, now) => {
    (was is none or now is none) and is_by_member_or_coordinator(tx, member_id)
  })
}

pub fn regulars_are_members(before: State, after: State) -> Bool {
  after.regulars.all_changes(before.regulars, (id, _, _) => is_current_if_regular(after, id))
    and after.memberships.all_changes(before.memberships, (id, was, now) => {
      now?.has_left != true or was?.has_left == true or is_current_if_regular(after, id)
    })
}

fn is_current_if_regular(db: State, member_id: Str) -> Bool {
  not db.regulars.has(member_id) or db.memberships.get(member_id)?.has_left == false
}

pub fn holds_go_to_regulars(before: State, after: State, tx: Tx) -> Bool {
  after.regular_dates.all_changes(before.regular_dates, (key, was, now) => {
    if was is not none or now?.fate != :held { return true }
    regular = after.regulars.get(key.0) else return false
    shift = after.shifts.get(key.1) else return false
    regular.matches(shift) and is_to_come(shift, before.wall_time(tx.now))
  })
}

// A held place counts toward overbooking, so nobody else can have it unless this lets it go.
pub fn holds_are_freed_for_a_reason(before: State, after: State, tx: Tx) -> Bool {
  after.regular_dates.all_changes(before.regular_dates, (key, was, now) => {
    if was?.fate != :held { return true }

    (member_id, shift_id) = key
    fate = now?.fate
      else return is_by_member_or_coordinator(tx, member_id) and not after.regulars.has(member_id)

    match fate {
      :held => true
      :booked => after.seat(shift_id, member_id)?.1.place == :open
      :skipped => is_by_member_or_coordinator(tx, member_id)
      else => cannot_be_booked(before, tx, member_id, shift_id, fate)
    }
  })
}

fn cannot_be_booked(before: State, tx: Tx, member_id: Str, shift_id: Str, why: Fate) -> Bool {
  shift = before.shifts.get(shift_id) else return false
  match why {
    :excused => is_due(before, tx, shift) and before.is_excused(member_id, shift.span.day)
    :called_off => shift.called_off_on is not none
    :too_late => shift.span.has_started(before.wall_time(tx.now))
    :busy => places.conflict(before, member_id, shift_id, shift.span) is not none
    else => false
  }
}

pub fn decided_dates_stay(before: State, after: State) -> Bool {
  after.regular_dates.all_old_rows(before.regular_dates, date => date.fate is :held)
}

// ## Overbooking, which is in `State.invariants`

// A shift can be overbooked by adding a booking, by holding a place, or by taking places away.
pub fn places_suffice(before: State, after: State) -> Bool {
  bookings_fit = after.bookings.all_new_values(
    before.bookings,
    booking => (booking.shift_id, booking.place, booking.canceled_on),
    ((shift_id, place, canceled_on)) => canceled_on is not none or fits(after, shift_id, place),
  )

  shifts_fit = after.shifts.all_changes(before.shifts, (id, old_shift, new_shift) => {
    was = old_shift else return true
    is_same_size =
      new_shift?.plan.places == was.plan.places and new_shift?.plan.kept == was.plan.kept
    is_same_size or (fits(after, id, :open) and fits(after, id, :kept))
  })

  holds_fit = after.regular_dates.all_changes(before.regular_dates, (key, was, now) => {
    if now?.fate != :held or was?.fate == :held { return true }
    plan = after.shifts.get(key.1)?.plan else return false
    places.on_shift(after, key.1, plan).open_left >= 0
  })

  bookings_fit and shifts_fit and holds_fit
}

pub fn fits(db: State, shift_id: Str, place: Place) -> Bool {
  plan = db.shifts.get(shift_id)?.plan else return false
  match place {
    :open => places.on_shift(db, shift_id, plan).open_left >= 0
    :kept => places.on_shift(db, shift_id, plan).kept_left >= 0
    :walk_in => true
  }
}
