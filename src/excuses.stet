// Excusing a cycle, as for illness or leave, so that it calls for no shift.
import calls
import server/backend { Staff, Tx }
import server/private_rows { Private }
import ../share/days { Day }
import ../share/policy { cycle_days }
import ./access
import ./replay
import ./state { Excuse, Reason, State }

// A cycle goes by its first day, so a page from before a start date was moved can't pick another.
export mutation grant(
  _: Staff,
  edit db: State,
  edit tx: Tx,
  member_id: Text,
  first_day: Day,
  reason: Reason,
) {
  (cycle, today) = (cycle_to_change(db, tx, member_id, first_day), db.wall_time(tx.now).day)
  if first_day > today + 366 { fail calls.invalid("That cycle is more than a year away.") }
  if db.excuses.has((member_id, cycle)) { fail calls.invalid("That cycle is already excused.") }

  excuse = Excuse { by_id: tx.user_id, on: today, reason: Private(member_id, reason) }
  db.excuses.insert((member_id, cycle), excuse)
}

export mutation take_back(_: Staff, edit db: State, edit tx: Tx, member_id: Text, first_day: Day) {
  db.excuses.remove((member_id, cycle_to_change(db, tx, member_id, first_day)))
}

fn cycle_to_change(db: State, tx: Tx, member_id: Str, first_day: Day) -> Int {
  _ = access.membership_to_change(db, access.acting(tx), member_id)
  history = replay.history_of(db, member_id)
  cycle = history.cycles_ended(first_day)
  if history.started + cycle * cycle_days != first_day {
    fail calls.invalid("None of their cycles begins on that day. Their start date may have moved.")
  }

  cycle
}
