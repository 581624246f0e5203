// What each rule in `State.rules` means. They're given the State before a change and after it.
import server/saved_state { Tx }
import ./roles { Role }
import ./state { State }

fn is_by_coordinator(tx: Tx) -> Bool { tx.role >= Role.coordinator.rank() }

pub fn names_are_protected(before: State, after: State, tx: Tx) -> Bool {
  after.names.all_changes(before.names, (id, _, _) => id == tx.user_id or is_by_coordinator(tx))
}

pub fn coordinators_run_the_office(before: State, after: State, tx: Tx) -> Bool {
  is_allowed = is_by_coordinator(tx)
  (is_allowed or after.coop == before.coop)
    and after.memberships.all_changes(before.memberships, (_, _, _) => is_allowed)
    and after.shifts.all_changes(before.shifts, (_, _, _) => is_allowed)
}

pub fn shifts_stay(before: State, after: State) -> Bool {
  after.shifts.all_changes(before.shifts, (_, old_shift, new_shift) => {
    was = old_shift else return true
    now = new_shift else return false
    now.slot == was.slot and (was.called_off_on is none or now.called_off_on == was.called_off_on)
  })
}
