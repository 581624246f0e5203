// What a squad leader needs besides a sheet: which shifts are theirs, and a way to find a member.
import server/backend { Now, User }
import ./access
import ./account
import ./roster { Named }
import ./schedule { Heading }
import ./state { State }

pub data Duty { shift: Heading, signed_up: Int, unmarked: Int, is_due: Bool }

// `to_mark` and `upcoming` are oldest first, and `marked` is newest first.
pub data Duties { to_mark: List<Duty> = [], upcoming: List<Duty> = [], marked: List<Duty> = [] }

// The shifts that the caller runs, from two weeks ago to two weeks on, and any older ones that are
// still waiting for marks.
export query list(user: User, db: State, now: Now) -> Duties {
  wall = db.wall_time(now)
  var run = access.shifts_run(db, access.asking(user), wall.day + 14), duties = Duties {}
  run.sort_by(((_, shift)) => (shift.span.day, shift.span.starts))
  for (id, shift) in run {
    unmarked = db.bookings.count_by(it => it.unmarked, id)
    if unmarked == 0 and shift.span.day < wall.day - 14 { continue }

    signed_up = db.bookings.count_by(it => it.crew, id)
    is_due = unmarked > 0 and shift.span.has_started(wall)
    duty = Duty { shift: schedule.heading(db, id, shift), signed_up, unmarked, is_due }
    if not shift.span.has_started(wall) {
      duties.upcoming.push(duty)
    } else if is_due {
      duties.to_mark.push(duty)
    } else {
      duties.marked.insert(0, duty)
    }
  }

  duties
}

export query find_members(user: User, db: State, search: Text) -> List<Named> {
  access.members_matching(db, access.asking(user), search).map(((id, _)) => roster.named(db, id))
}
