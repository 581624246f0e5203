// Who is a member of the co-op. Only coordinators enroll people.
import calls { Edit }
import time
import server/backend { Staff, Tx }
import ../share/days { Day }
import ./access
import ./account
import ./replay
import ./roles { Role }
import ./state { database, Membership, State }

const first_number = 101

// A member in a list, where their number tells them from a namesake.
pub data Named { key id: Text, name: Text, number: Int }

pub fn named(db: State, id: Str) -> Named {
  number = db.memberships.get(id)?.number else panic("only a member is named")
  Named { id, name: account.name_of(db, id), number }
}

pub data Newcomer { key id: Text, name: Text, email: Text }

// A coordinator needn't be a member, so they aren't listed. They can enroll on their first screen.
export query newcomers(_: Staff) -> List<Newcomer> {
  db = database.state()
  waiting = database.members().list().items.filter(it => {
    not it.disabled and it.role < Role.coordinator.rank() and not db.memberships.has(it.id)
  })

  waiting.map(it => Newcomer { id: it.id, name: account.name_of(db, it.id), email: it.name })
}

export mutation enroll(_: Staff, edit db: State, edit tx: Tx, id: Text, started: time.Date) {
  person = tx.members.get(id) else fail calls.not_found("That account has been deleted.")
  if person.disabled { fail calls.invalid("That account is disabled.") }
  if db.memberships.has(id) { fail calls.invalid("They've already been enrolled.") }

  first_day = checked_start(db, tx, started)
  access.check_may_start(access.acting(tx), id, first_day, db.wall_time(tx.now).day)

  number = first_number + db.memberships.size()
  db.memberships.insert(id, Membership { number, started: first_day })
}

export mutation move_start(
  _: Staff,
  edit db: State,
  edit tx: Tx,
  id: Text,
  change: Edit<time.Date>,
) -> time.Date {
  membership = access.membership_to_change(db, access.acting(tx), id)
  started = change.over(days.to_date(membership.started))
  if started == days.to_date(membership.started) { return started }

  // This comes first, so that nobody is told to take back the very excuses that it recommends.
  first_day = checked_start(db, tx, started)
  check_passes_no_work(db, id, membership.started, first_day)
  if db.excuses.count_under(id) > 0 {
    fail calls.invalid("Take back their excused cycles first, since those would move too.")
  }

  db.memberships.put(id, Membership { ..membership, started: first_day })
  started
}

fn check_passes_no_work(db: State, id: Str, old_start: Day, new_start: Day) {
  visits = replay.history_of(db, id).visits
  passed = visits.filter(visit => visit.outcome is :worked and old_start <= visit.day < new_start)
  first = passed.min_by(visit => visit.day) else return
  fail calls.invalid(
    "They worked on {days.with_year(first.day)}, so their start can't move past that. Excuse the cycles that they were away instead."
  )
}

fn checked_start(db: State, tx: Tx, started: time.Date) -> Day {
  day = days.from_date(started)
  if (day - db.wall_time(tx.now).day).abs() > 366 {
    fail calls.invalid("Choose a date within a year of today.", field: "started")
  }

  day
}
