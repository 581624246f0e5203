// Who may see and do what. Queries and mutations get their rows from these functions, and don't
// test the caller themselves. An export that takes `Staff` is only for coordinators.
import calls
import server/backend { Staff, User }
import ./roles { Role }
import ./state { Shift, State }

// Whoever is making a call. Only this module can make one, so no export can ask as someone else.
pub type Caller { pub readonly id: Text, rank: Int }

pub fn asking(user: User) -> Caller { Caller { id: user.id, rank: user.role } }
pub fn coordinating(staff: Staff) -> Caller { Caller { id: staff.id, rank: staff.role } }

pub fn Caller.is_coordinator(self) -> Bool { @rank >= Role.coordinator.rank() }

// A coordinator is a squad leader too.
pub fn Caller.is_leader(self) -> Bool { @rank >= Role.leader.rank() }

pub fn Caller.is_member(self, db: State) -> Bool { db.memberships.has(@id) }

// ## Shifts

// Anyone can create an account, so having one isn't enough to see the schedule.
fn check_is_in(db: State, caller: Caller) {
  if not caller.is_member(db) and not caller.is_leader() {
    fail calls.forbidden("A coordinator has to enroll you first.")
  }
}

pub fn shift(db: State, caller: Caller, id: Str) -> Shift {
  check_is_in(db, caller)
  db.shifts.get(id) else fail calls.not_found("There's no such shift.")
}
