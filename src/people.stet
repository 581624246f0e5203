// What coordinators do to other people's accounts. They can demote or disable each other, but
// nobody can change their own account, so a coordinator is always left.
//
// Nothing here sets a password or an address, since whoever can do that can sign in as anyone, and
// read what's private to them. People choose their own passwords, by a link that's mailed to them.
import calls { Edit }
import fields
import server/backend { After, Now, Staff, Tx }
import server/members
import server/password_reset
import ./account { UserName }
import ./account_mail
import ./leaving
import ./roles { Role }
import ./state { database, State }

// If the role went to whoever joined first, a stranger could take over a new server. If no
// coordinator can sign in, a new ADMIN_EMAIL adds another, who can then disable the old ones.
pub fn add_first_coordinator() {
  members.add_admin_from_env_with(
    "ADMIN_EMAIL",
    "ADMIN_PASSWORD",
    database,
    Role.coordinator.rank(),
    (draft, first) => { draft.state.names.insert(first.id, "Coordinator") },
  )
}

pub data Person {
  key id: Text,
  name: UserName,
  email: Text,
  role: Role,
  is_invited: Bool,
  is_disabled: Bool,
  may_change: Bool,
}

pub Person is fields.Fields

export query list(staff: Staff) -> List<Person> {
  database.members().list().items.map(member => Person {
    id: member.id,
    name: database.state().names.get(member.id) else "Unnamed",
    email: member.name,
    role: roles.with_rank(member.role),
    is_invited: member.invited,
    is_disabled: member.disabled,
    may_change: member.id != staff.id,
  })
}

// Adds a member, and mails them a link. Until they've used it, inviting them again sends a new one,
// and returns the role that they keep.
// Checking the mail settings needs a port, which a transaction can't use. So this returns `After`,
// and Invitation's `save` is the transaction.
export mutation invite(
  _: Staff,
  name: UserName,
  email: Text,
  role: Role,
) -> After<Invitation, Role?> {
  account_mail.check_can_send()
  After(Invitation { name, email, role })
}

data Invitation { name: UserName, email: Text, role: Role }

Invitation is backend.Change {
  fn save(self, staff: Staff, edit db: State, edit tx: Tx) -> Role? {
    // An invitation changes no shift, or anything else in the book but a name.
    claim identical(db, State { ..old db, names: db.names })

    member = password_reset.invite(edit tx, @email, members.as_staff(staff), database)
    is_again = db.names.has(member.id)
    db.names.put(member.id, @name)
    if is_again { return roles.with_rank(member.role) }

    members.set_role(edit tx, member.id, @role.rank(), members.as_staff(staff), database)
    none
  }
}

// How many shifts to come would need a leader if this person stopped being one.
export query shifts_led(_: Staff, db: State, now: Now, id: Text) -> Int {
  wall = db.wall_time(now)
  db.shifts.all_by(it => it.day).from(wall.day).values().count(shift => {
    shift.plan.leader_id == id and shift.called_off_on is none and not shift.span.has_started(wall)
  })
}

// Removes someone who hasn't accepted, which ends their link and frees their address.
export mutation withdraw(staff: Staff, edit db: State, edit tx: Tx, id: Text) {
  if db.memberships.has(id) {
    fail calls.invalid("They've been enrolled, so disable their account instead.")
  }

  members.withdraw_invitation(edit tx, id, members.as_staff(staff), database)
  leaving.step_down(edit db, id, db.wall_time(tx.now))
  db.names.remove(id)
}

// Members can't rename themselves, since the door goes by their name.
export mutation rename(_: Staff, edit db: State, id: Text, change: Edit<UserName>) -> UserName {
  name = change.over(db.names.get(id) else fail calls.not_found("That account has been deleted."))
  db.names.put(id, name)
  name
}

export mutation set_role(staff: Staff, edit db: State, edit tx: Tx, id: Text, role: Role) {
  members.set_role(edit tx, id, role.rank(), members.as_staff(staff), database)
  if role is :member { leaving.step_down(edit db, id, db.wall_time(tx.now)) }
}

// For someone who has left. They're signed out and can't sign in, and their rows stay.
export mutation set_disabled(
  staff: Staff,
  edit db: State,
  edit tx: Tx,
  id: Text,
  is_disabled: Bool,
) {
  if is_disabled {
    members.disable(edit tx, id, members.as_staff(staff), database)
    leaving.leave(edit db, id, db.wall_time(tx.now))
  } else {
    members.enable(edit tx, id, members.as_staff(staff), database)
    leaving.come_back(edit db, id)
  }
}
