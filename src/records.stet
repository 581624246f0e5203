// A member's record: their standing, and the reasons for it. It's for them and for coordinators.
import server/backend { Now, User }
import ../share/days { Day }
import ./access { Caller }
import ./account
import ./attendance { SignedMark }
import ./bookings { Stake, Stakes }
import ./card { Advice }
import ./clock { WallTime }
import ./regular_dates { RegularShift }
import ./replay
import ./schedule { Heading }
import ./standing { Standing }
import ./state { Booking, Excuse, Place, State }
import ./timeline { Cycle, Entry, Switched }

pub data Booked {
  shift: Heading,
  place: Place,
  marks: List<SignedMark>,
  is_own_call_off: Bool,  // The member was on it until they called the shift off themselves.
}

// A booking whose shift hasn't started, though it may have been called off.
pub data Upcoming { stake: Stake, shift: Heading, is_kept: Bool }

pub data Excused { cycle: Int, reason: Text, by: Text, on: Day }

pub data Record {
  id: Text,
  name: Text,
  number: Int,
  started: Day,
  has_left: Bool,
  today: Day,
  standing: Standing,
  shifts_owed: Int,
  advice: Advice,
  cycles: List<Cycle>,
  entries: List<Entry>,
  bookings: List<Booked>,  // An entry's events refer to these by position.
  upcoming: List<Upcoming>,
  regular: RegularShift?,
  excuses: List<Excused>,
}

export query of_member(user: User, db: State, now: Now, id: Text) -> Record {
  record(db, access.asking(user), id, db.wall_time(now))
}

// This is none for someone who hasn't been enrolled.
export query mine(user: User, db: State, now: Now) -> Record? {
  caller = access.asking(user)
  if caller.is_member(db) { record(db, caller, user.id, db.wall_time(now)) } else { none }
}

fn record(db: State, caller: Caller, id: Str, now: WallTime) -> Record {
  claim if succeeds {
    result.standing == standing.on(replay.history_of(db, id), now.day)
      and result.advice.unmet_deadline == card.unmet_deadline(replay.history_of(db, id), now.day)
  }

  membership = access.membership(db, caller, id)
  (history, rows) = (replay.history_of(db, id), replay.bookings_of(db, id))
  Record {
    id,
    name: account.name_of(db, id),
    number: membership.number,
    started: membership.started,
    has_left: membership.has_left,
    today: now.day,
    standing: standing.on(history, now.day),
    shifts_owed: history.shifts_owed(now.day),
    advice: card.advice(db, rows, history, now),
    cycles: timeline.cycles(history, now.day),
    entries: timeline.entries(history, now.day, switches_in(rows)),
    bookings: rows.map(((_, booking)) => Booked {
      shift: heading_of(db, booking),
      place: booking.place,
      marks: attendance.signed_marks(db, booking),
      is_own_call_off: booking.canceled_on is none and db.shift_of(booking).called_off_by == id,
    }),
    upcoming: upcoming(db, rows, Stakes(db, id, now.day), now),
    regular: regular_dates.of_member(db, id, now),
    excuses: db.excuses.all().under(id).map(row => excused(db, caller, row.key().1, row.value())),
  }
}

fn switches_in(rows: [(Text, Booking)]) -> List<Switched> {
  var found = List<Switched>()
  for i, (_, booking) in rows {
    switch = booking.switch else continue
    given_up = replay.position_of(rows, switch.from_id)
    found.push(Switched { on: booking.booked_on, given_up, taken: i })
  }

  found
}

fn excused(db: State, caller: Caller, cycle: Int, excuse: Excuse) -> Excused {
  reason = access.reason_for(caller, excuse) else panic("whoever sees a record may see its excuses")
  Excused { cycle, reason, by: account.name_of(db, excuse.by_id), on: excuse.on }
}

fn heading_of(db: State, booking: Booking) -> Heading {
  schedule.heading(db, booking.shift_id, db.shift_of(booking))
}

fn upcoming(db: State, rows: [(Text, Booking)], stakes: Stakes, now: WallTime) -> List<Upcoming> {
  // Reading a whole history for each shift would let one member tie up the server.
  claim never uses replay.bookings_of

  var found = List<Upcoming>()
  for (id, booking) in rows {
    shift = heading_of(db, booking)
    if booking.canceled_on is not none or shift.span.has_started(now) { continue }
    found.push(Upcoming { stake: stakes.on(id), shift, is_kept: booking.place is :kept })
  }

  found.sorted_by(it => (it.shift.span.day, it.shift.span.starts))
}
