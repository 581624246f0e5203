// Everyone's standing at once, for coordinators.
import fields
import time
import server/backend { Now, Staff }
import ../share/days { Day }
import ./account
import ./makeup_line
import ./replay
import ./standing
import ./state { Membership, State }

pub type Status = suspended | owes | makeup_booked | good | left

pub data Row {
  key id: Text,
  name: Text,
  number: Int,
  status: Status,
  due: time.Date,  // The deadline, or else the day by which their next shift is due.
  shifts_owed: Int,
  next_shift: time.Date?,
  is_in_line: Bool,  // A kept place is being saved for them.
}

pub Row is fields.Fields

pub data Overview { today: Day, rows: List<Row>, free_kept_places: Int }

export query everyone(_: Staff, db: State, now: Now) -> Overview {
  wall = db.wall_time(now)
  Overview {
    today: wall.day,
    rows: db.memberships.all().map(it => row(db, it.key(), it.value(), wall.day)),
    free_kept_places: makeup_line.free_places(db, wall),
  }
}

fn row(db: State, id: Str, membership: Membership, today: Day) -> Row {
  history = replay.history_of(db, id)
  (status, due): (Status, Day) = match standing.on(history, today) {
    :good(day) => (:good, day)
    :owes(day) => (:owes, day)
    :makeup_booked(day) => (:makeup_booked, day)
    :suspended(day) => (:suspended, day)
  }

  booked = history.visits.filter(it => makeup_line.is_expected(it.outcome, it.day, today))
  Row {
    id,
    name: account.name_of(db, id),
    number: membership.number,
    status: if membership.has_left { :left } else { status },
    due: days.to_date(due),
    shifts_owed: history.shifts_owed(today),
    next_shift: booked.map(visit => visit.day).min().map(days.to_date),
    is_in_line: not membership.has_left and makeup_line.need_of(history, today) is :urgent(_),
  }
}
