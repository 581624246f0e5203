// Recording who came to a shift. access.stet says who may.
import calls { Seen }
import server/backend { Tx, User }
import ../share/days { Day }
import ./access
import ./account
import ./places { Refusal }
import ./roster { Named }
import ./state { Booking, Mark, Marking, Shift, State }

// A booking as its marker saw it. `marks_made` notices a mark that was changed and changed back.
pub data Tick { booking_id: Text, mark: Mark?, marks_made: Int }

pub data SignedMark { mark: Mark, by: Text, on: Day }

pub data Line {
  tick: Tick,
  member_id: Text,
  name: Text,
  number: Int,
  is_own: Bool,
  is_walk_in: Bool,
  marks: List<SignedMark>,
}

fn tick_of(id: Str, booking: Booking) -> Tick {
  Tick { booking_id: id, mark: booking.mark(), marks_made: booking.marks.size }
}

pub fn signed_marks(db: State, booking: Booking) -> List<SignedMark> {
  booking.marks.map(it => SignedMark {
    mark: it.mark,
    by: account.name_of(db, it.by_id),
    on: it.on,
  })
}

// Who is on a shift, in the order that they signed up. It's none for anyone who can't mark it.
export query sheet(user: User, db: State, shift_id: Text) -> List<Line>? {
  crew = try access.crew(db, access.asking(user), shift_id)
  crew.map(((id, booking)) => Line {
    tick: tick_of(id, booking),
    member_id: booking.member_id,
    name: account.name_of(db, booking.member_id),
    number: db.memberships.get(booking.member_id)?.number else panic("only members have bookings"),
    is_own: booking.member_id == user.id,
    is_walk_in: booking.place is :walk_in,
    marks: signed_marks(db, booking),
  })
}

// The regulars whose places are held on a shift, who aren't on its sheet until they're booked.
export query held_for(user: User, db: State, shift_id: Text) -> List<Named>? {
  ids = try access.held_for(db, access.asking(user), shift_id)
  ids.map(id => roster.named(db, id)).sorted_by(it => it.number)
}

// Makes a first mark, or corrects one.
export mutation mark(edit db: State, edit tx: Tx, seen: Seen<Tick>, mark: Mark) {
  spec marked_id = seen.value.booking_id

  // It leaves that mark last, and changes nothing else that a standing could depend on.
  claim if succeeds {
    (old db).bookings.row(marked_id) is some(was)
      and db.bookings.row(marked_id) is some(now)
      and now.marks.last()?.mark == mark
      and identical(now, Booking { ..was, marks: now.marks })
  }

  claim every other: Text {
    other == marked_id or identical(db.bookings.row(other), (old db).bookings.row(other))
  }

  claim identical(db, State { ..old db, bookings: db.bookings })

  (caller, id) = (access.acting(tx), seen.value.booking_id)
  var booking = access.booking_to_mark(db, caller, id)
  if booking.canceled_on is not none { fail calls.invalid("They canceled before the shift.") }
  shift = db.shift_of(booking)
  check_took_place(db, tx, shift)
  if booking.mark() == mark { return }

  seen.check_unchanged(tick_of(id, booking), "Someone else has just marked them. Look again.")
  if booking.mark() == :missed and places.clash(db, booking.member_id, shift.span) is some(title) {
    other = caller.name_for_clash(title)
    fail calls.invalid("They're down for {other} at the same time. That has to be corrected first.")
  }

  booking.marks.push(Marking { mark, by_id: tx.user_id, on: db.wall_time(tx.now).day })
  db.bookings.put(id, booking)
}

// For a member who worked a shift without having signed up.
export mutation add_walk_in(edit db: State, edit tx: Tx, shift_id: Text, member_id: Text) {
  caller = access.acting(tx)
  shift = access.shift_to_mark(db, caller, shift_id, member_id)
  check_took_place(db, tx, shift)
  if db.memberships.get(member_id)?.has_left != false {
    fail calls.invalid("They aren't a member of the co-op.")
  }

  match places.conflict(db, member_id, shift_id, shift.span) {
    some(:clash(title)) => fail calls.invalid(Refusal.clash(caller.name_for_clash(title)).message())
    some(refusal) => fail calls.invalid(refusal.message())
    none => {}
  }

  today = db.wall_time(tx.now).day
  marks: List<Marking> = [Marking { mark: :worked, by_id: tx.user_id, on: today }]
  walk_in = Booking { member_id, shift_id, place: :walk_in, booked_on: today, marks }
  db.bookings.insert(tx.new_id(), walk_in)
}

fn check_took_place(db: State, tx: Tx, shift: Shift) {
  if shift.called_off_on is not none { fail calls.invalid("This shift was called off.") }
  if not shift.span.has_started(db.wall_time(tx.now)) {
    fail calls.invalid("A shift can't be marked until it has started.")
  }
}
