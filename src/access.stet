// Who may see and do what. Queries and mutations get their rows from these functions, and don't
// test the caller themselves. An export that takes `Staff` is only for coordinators.
import server/backend { User }
import ./roles { Role }
import ./state { State }

// Whoever is making a call. Only this module can make one, so no export can ask as someone else.
pub type Caller { pub readonly id: Text, rank: Int }

pub fn asking(user: User) -> Caller { Caller { id: user.id, rank: user.role } }

pub fn Caller.is_coordinator(self) -> Bool { @rank >= Role.coordinator.rank() }

// A coordinator is a squad leader too.
pub fn Caller.is_leader(self) -> Bool { @rank >= Role.leader.rank() }

pub fn Caller.is_member(self, db: State) -> Bool { db.memberships.has(@id) }
