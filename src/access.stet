// Who may see and do what. Queries and mutations get their rows from these functions, and don't
// test the caller themselves. An export that takes `Staff` is only for coordinators.
import calls
import text_search
import server/backend { Staff, Tx, User }
import server/private_rows
import ../share/limits { most_matches }
import ./account
import ./roles { Role }
import ./state { Booking, Excuse, Membership, Shift, State }

// Whoever is making a call. Only this module can make one, so no export can ask as someone else.
pub type Caller { pub readonly id: Text, rank: Int }

pub fn asking(user: User) -> Caller { Caller { id: user.id, rank: user.role } }
pub fn acting(tx: Tx) -> Caller { Caller { id: tx.user_id, rank: tx.role } }
pub fn coordinating(staff: Staff) -> Caller { Caller { id: staff.id, rank: staff.role } }

pub fn Caller.is_coordinator(self) -> Bool { @rank >= Role.coordinator.rank() }

// A coordinator is a squad leader too.
pub fn Caller.is_leader(self) -> Bool { @rank >= Role.leader.rank() }

pub fn Caller.is_member(self, db: State) -> Bool { db.memberships.has(@id) }

// ## Shifts

// Anyone can create an account, so having one isn't enough to see the schedule.
fn check_is_in(db: State, caller: Caller) {
  if not caller.is_member(db) and not caller.is_leader() {
    fail calls.forbidden("A coordinator has to enroll you first.")
  }
}

pub fn shift(db: State, caller: Caller, id: Str) -> Shift {
  check_is_in(db, caller)
  db.shifts.get(id) else fail calls.not_found("There's no such shift.")
}

pub fn shifts_between(
  db: State,
  caller: Caller,
  first_day: Int,
  last_day: Int,
) -> List<(Text, Shift)> {
  check_is_in(db, caller)
  db.shifts.all_by(it => it.day).from(first_day).through(last_day).to_list()
}

// ## A member's own affairs
// Anyone else is told that there's no such thing, so they can't tell what exists.

fn Caller.may_act_for(self, member_id: Str) -> Bool { @id == member_id or @is_coordinator() }

pub fn membership(db: State, caller: Caller, member_id: Str) -> Membership {
  claim if succeeds {
    caller.id == member_id or caller.rank >= Role.coordinator.rank()
  }

  if caller.may_act_for(member_id) and db.memberships.get(member_id) is some(found) { return found }
  fail calls.not_found("There's no such member.")
}

pub fn membership_to_change(db: State, caller: Caller, member_id: Str) -> Membership {
  if member_id == caller.id {
    fail calls.forbidden("Another coordinator has to change your own record.")
  }

  membership(db, caller, member_id)
}

// A member may shop before their first cycle, so nobody puts off their own.
pub fn check_may_start(caller: Caller, member_id: Str, first_day: Int, today: Int) {
  if member_id == caller.id and first_day > today {
    fail calls.invalid(
      "Your own first day can't be after today. Another coordinator can move it.",
      field: "started",
    )
  }
}

pub fn reason_for(caller: Caller, excuse: Excuse) -> Text? {
  claim if result is not none {
    caller.id == excuse.reason.owner or caller.rank >= Role.coordinator.rank()
  }

  if not caller.may_act_for(excuse.reason.owner) { return none }
  Text(try excuse.reason.read(private_rows.read_as(excuse.reason.owner)))
}

pub fn booking(db: State, caller: Caller, id: Str) -> Booking {
  if db.bookings.get(id) is some(found) and caller.may_act_for(found.member_id) { return found }
  fail calls.not_found("There's no such booking.")
}

// ## Attendance

pub fn Caller.runs(self, shift: Shift) -> Bool {
  @is_coordinator() or (@is_leader() and shift.plan.leader_id == @id)
}

fn check_is_leader(caller: Caller) {
  if not caller.is_leader() { fail calls.forbidden("That's only for squad leaders.") }
}

// The shifts up to this day that the caller runs, but for any that were called off.
pub fn shifts_run(db: State, caller: Caller, last_day: Int) -> List<(Text, Shift)> {
  check_is_leader(caller)
  all = db.shifts.all_by(it => it.day).through(last_day).to_list()
  all.filter(((_, it)) => caller.runs(it) and it.called_off_on is none)
}

// The bookings on a shift and their ids, or none if it isn't one that the caller runs.
pub fn crew(db: State, caller: Caller, shift_id: Str) -> List<(Text, Booking)>? {
  claim if succeeds and result is some(rows) {
    is_its_leader =
      caller.rank >= Role.leader.rank() and db.shifts.row(shift_id)?.plan.leader_id == caller.id
    (is_its_leader or caller.rank >= Role.coordinator.rank())
      and rows.all(row => row.1.shift_id == shift_id)
  }

  check_is_in(db, caller)
  if not caller.runs(try db.shifts.get(shift_id)) { return none }
  db.bookings.all_with_key(it => it.crew, shift_id).to_list()
}

// The ids of the regulars whose places are held on a shift. It's none for anyone but a
// coordinator, since to them a held place is just taken.
pub fn held_for(db: State, caller: Caller, shift_id: Str) -> List<Text>? {
  claim if succeeds and result is not none { caller.rank >= Role.coordinator.rank() }

  if not caller.is_coordinator() { return none }
  if shift(db, caller, shift_id).called_off_on is not none { return some([]) }
  db.regular_dates.all_with_key(it => it.held_on, shift_id).keys().map(key => key.0)
}

// Returns the shift, if the caller may say whether this member came to it.
pub fn shift_to_mark(db: State, caller: Caller, shift_id: Str, member_id: Str) -> Shift {
  found = shift(db, caller, shift_id)
  if member_id == caller.id {
    fail calls.forbidden("Nobody marks their own attendance. Ask a coordinator to mark yours.")
  }

  if not caller.runs(found) {
    fail calls.forbidden("Only this shift's squad leader or a coordinator can mark it.")
  }

  found
}

pub fn booking_to_mark(db: State, caller: Caller, id: Str) -> Booking {
  found = db.bookings.get(id) else fail calls.not_found("There's no such booking.")
  if found.member_id != caller.id and not caller.runs(db.shift_of(found)) {
    fail calls.not_found("There's no such booking.")
  }

  _ = shift_to_mark(db, caller, found.shift_id, found.member_id)
  found
}

// What to call a shift that a member is on, when that stops the caller from crediting them with
// another. A squad leader may not know who is on other squads' shifts.
pub fn Caller.name_for_clash(self, title: Str) -> Text {
  claim @rank >= Role.coordinator.rank() or result == "another shift"

  if @is_coordinator() { Text(title) } else { "another shift" }
}

// Finds current members by their number, or by any words of their name.
pub fn members_matching(db: State, caller: Caller, search: Str) -> List<(Text, Membership)> {
  claim if succeeds {
    every (id, member) in result { db.memberships.row(id) == member and not member.has_left }
  }

  check_is_leader(caller)
  if search.size > longest_search { return [] }

  found = db.memberships.all().to_list().filter(((id, member)) => {
    not member.has_left and has_words("{account.name_of(db, id)} #{member.number}", search)
  })

  // The list is cut short, so whoever has just that number or that name comes first.
  typed = plain_words(search)
  var best = found.sorted_by(
    ((id, member)) => (
      not has_number(search, member.number),
      plain_words(account.name_of(db, id)) != typed,
    )
  )

  best.truncate(most_matches)
  best
}

// In bytes. That's room for the longest name in any script, and a number.
const longest_search = 500

fn has_words(label: Str, search: Str) -> Bool {
  proved require search.size <= longest_search  // This runs for every member.

  search.words().all(word => text_search.contains(label, word))
}

fn has_number(search: Str, number: Int) -> Bool {
  search.words().any(word => word == "{number}" or word == "#{number}")
}

fn plain_words(text: Str) -> List<Text> { text.words().list().map(word => text_search.fold(word)) }
