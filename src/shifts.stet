// Posting shifts, editing them and calling them off, which only coordinators do.
import calls { Edit }
import time
import server/backend { Staff, Tx }
import server/members { Member }
import ../share/days
import ./access
import ./account
import ./holds
import ./places { Places }
import ./roles { Role }
import ./slots { Report }
import ./state { database, KeptCount, Notes, PlaceCount, Plan, Shift, Span, State, Title }

pub data Details {
  title: Title,
  notes: Notes = "",
  leader_id: Text? = none,
  places: PlaceCount = 6,
  kept: KeptCount = 1,
}

pub type Weeks = Int where 1 <= it <= 26, "Choose from 1 to 26 weeks."

pub data When {
  date: time.Date,
  starts: time.TimeOfDay,
  ends: time.TimeOfDay,
  weeks: Weeks = 1,
  is_past: Bool = false,  // The coordinator means to copy a past shift from a paper book.
}

pub data Posted { ids: List<Text>, regulars: Report }

// Posts the same shift for each of some weeks.
export mutation post(
  _: Staff,
  edit db: State,
  edit tx: Tx,
  details: Details,
  when: When,
) -> Posted {
  (plan, first) = (checked_plan(tx, details, none), checked_span(db, tx, when))
  var ids = List<Text>()
  for week in 0..when.weeks {
    invariant every other: Text {
      if (old db).shifts.has(other) {
        identical(db.shifts.row(other), (old db).shifts.row(other))
      } else {
        db.shifts.row(other)?.called_off_on is none
      }
    }

    id = tx.new_id()
    db.shifts.insert(id, Shift { span: Span { ..first, day: first.day + 7 * week }, plan })
    ids.push(id)
  }

  holds.hold_on_shifts(edit db, ids, db.wall_time(tx.now))
  Posted { regulars: slots.report(db, ids), ids }
}

fn checked_span(db: State, tx: Tx, when: When) -> Span {
  if when.ends <= when.starts {
    fail calls.invalid("A shift has to end after it starts, on the same day.", field: "ends")
  }

  now = db.wall_time(tx.now)
  span = Span { day: days.from_date(when.date), starts: when.starts, ends: when.ends }
  if (span.day - now.day).abs() > 366 {
    fail calls.invalid("Choose a date within a year of today.", field: "date")
  }

  if span.has_started(now) and not when.is_past {
    fail calls.invalid("That time has already passed.", field: "date")
  }

  span
}

// A shift may keep the leader that it was saved with, even one who can't lead any more.
fn checked_plan(tx: Tx, details: Details, saved_leader_id: Text?) -> Plan {
  Details { title, notes, leader_id, places, kept } = details
  if kept > places {
    fail calls.invalid("You can't keep more places than the shift has.", field: "kept")
  }

  if leader_id is some(id) and id != saved_leader_id and tx.members.get(id).map(can_lead) != true {
    fail calls.invalid("That person isn't a squad leader.", field: "leader_id")
  }

  Plan { title, notes, leader_id, places, kept }
}

fn can_lead(person: Member) -> Bool { person.role >= Role.leader.rank() and not person.disabled }

pub data Leader { key id: Text, name: Text }

// The choices of leader in a form. When a shift is edited, they include the one that it has.
export query leaders(staff: Staff, shift_id: Text? = none) -> List<Leader> {
  db = database.state()
  able = database.members().list().items.filter(can_lead)
  var found = able.map(it => Leader { id: it.id, name: account.name_of(db, it.id) })
  found.sort_by(leader => leader.name)

  edited_id = shift_id else return found
  shift = access.shift(db, access.coordinating(staff), edited_id)
  if shift.plan.leader_id is some(id) and not found.any(leader => leader.id == id) {
    name = db.names.get(id) else "A deleted account"
    found.push(Leader { id, name: "{name} (no longer a squad leader)" })
  }

  found
}

fn details_of(plan: Plan) -> Details {
  Plan { title, notes, leader_id, places, kept } = plan
  Details { title, notes, leader_id, places, kept }
}

export query details(staff: Staff, db: State, id: Text) -> Details {
  details_of(access.shift(db, access.coordinating(staff), id).plan)
}

export mutation update(
  staff: Staff,
  edit db: State,
  edit tx: Tx,
  id: Text,
  change: Edit<Details>,
) -> Details {
  var shift = access.shift(db, access.coordinating(staff), id)
  shift.plan = checked_plan(tx, change.over(details_of(shift.plan)), shift.plan.leader_id)
  db.shifts.put(id, shift)
  holds.hold_on_shifts(edit db, [id], db.wall_time(tx.now))
  check_has_room(places.on_shift(db, id, shift.plan))
  details_of(shift.plan)
}

fn check_has_room(room: Places) {
  if room.open_left < 0 {
    taken = room.open - room.open_left
    fail calls.invalid("There have to be enough open places for the {taken} already taken.")
  }

  if room.kept_left < 0 {
    taken = room.kept - room.kept_left
    fail calls.invalid("There have to be enough kept places for the {taken} already taken.")
  }
}

export mutation call_off(staff: Staff, edit db: State, edit tx: Tx, id: Text) {
  // The rule on call-offs counts by the same index as this code, so this looks at every booking.
  claim if succeeds and (old db).shifts.row(id)?.called_off_on is none {
    every booking_id: Text {
      if db.bookings.row(booking_id) is some(booking) and booking.shift_id == id {
        booking.marks.last()?.mark != :worked
      }
    }
  }

  var shift = access.shift(db, access.coordinating(staff), id)
  if shift.called_off_on is not none { return }
  if db.bookings.count_by(it => it.worked, id) > 0 {
    fail calls.invalid("Someone is marked as having worked this shift, so it can't be called off.")
  }

  shift.called_off_on = db.wall_time(tx.now).day
  shift.called_off_by = tx.user_id
  db.shifts.put(id, shift)
}
