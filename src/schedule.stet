// The schedule that members choose shifts from. It gives counts of places and never who has them,
// since who took a kept place would show who is behind.
import calls
import time
import server/backend { Now, User }
import ../share/days { Day }
import ./access { Caller }
import ./account
import ./bookings { Stake, Stakes }
import ./clock { WallTime }
import ./places { Places, Seeker }
import ./replay
import ./state { Place, Shift, Span, State }

pub data Heading { key id: Text, title: Text, span: Span, leader: Text?, is_called_off: Bool }

pub fn heading(db: State, id: Str, shift: Shift) -> Heading {
  Heading {
    id,
    title: shift.plan.title,
    span: shift.span,
    leader: shift.plan.leader_id.map(leader_id => account.name_of(db, leader_id)),
    is_called_off: shift.called_off_on is not none,
  }
}

// What the reader can do about a shift.
pub type Choice =
  | sign_up(member_id: Text, place: Place)
  | signed_up(Stake)
  | refused(why: Text)
  | nothing

pub data Listed {
  shift: Heading,
  notes: Text,
  places: Places,
  has_started: Bool,
  is_held: Bool,  // A place is held for the reader, who is a regular.
  choice: Choice,
}

pub data Fortnight { today: Day, first_day: Day, shifts: List<Listed> }

// Two weeks of shifts in order, starting from today unless `from` says otherwise.
export query fortnight(user: User, db: State, now: Now, from: time.Date?) -> Fortnight {
  (caller, wall) = (access.asking(user), db.wall_time(now))
  first_day = from.map(days.from_date) else wall.day
  if (first_day - wall.day).abs() > 100 * 365 {
    fail calls.not_found("The schedule doesn't go that far.")
  }

  reader = reader_for(db, caller, wall)
  var shifts = List<Listed>()
  for (id, shift) in access.shifts_between(db, caller, first_day, first_day + 13) {
    shifts.push(listed(db, reader, id, shift, wall))
  }

  shifts.sort_by(it => (it.shift.span.day, it.shift.span.starts))
  Fortnight { today: wall.day, first_day, shifts }
}

export query one(user: User, db: State, now: Now, id: Text) -> Listed {
  (caller, wall) = (access.asking(user), db.wall_time(now))
  shift = access.shift(db, caller, id)
  listed(db, reader_for(db, caller, wall), id, shift, wall)
}

// A member who is reading the schedule.
data Reader { seeker: Seeker, stakes: Stakes }

// A leader or a coordinator who isn't a member can read the schedule, but can't sign up.
fn reader_for(db: State, caller: Caller, now: WallTime) -> Reader? {
  if not caller.is_member(db) { return none }
  Reader { seeker: Seeker(db, caller.id, now), stakes: Stakes(db, caller.id, now.day) }
}

fn listed(db: State, reader: Reader?, id: Str, shift: Shift, now: WallTime) -> Listed {
  // Reading a whole history for each shift would let one member tie up the server.
  claim never uses replay.bookings_of

  Listed {
    shift: heading(db, id, shift),
    notes: shift.plan.notes,
    places: places.on_shift(db, id, shift.plan),
    has_started: shift.span.has_started(now),
    is_held: shift.called_off_on is none
      and reader is some(member)
      and db.holds(id, member.seeker.id),
    choice: if reader is some(member) { choice(db, member, id, shift) } else { :nothing },
  }
}

fn choice(db: State, reader: Reader, id: Str, shift: Shift) -> Choice {
  if shift.called_off_on is not none { return :nothing }
  if db.seat(id, reader.seeker.id) is some((booking_id, _)) {
    return :signed_up(reader.stakes.on(booking_id))
  }

  match places.offer(db, reader.seeker, id, shift) {
    :place(place) => :sign_up(reader.seeker.id, place)
    :refused(refusal) => :refused(refusal.message())
  }
}
