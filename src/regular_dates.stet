// A regular shift, as its member and the coordinators see it.
import ./regulars { Habit }
import ./state { State }

pub data RegularShift { habit: Habit }

// This is part of a record, which tests who is asking.
pub fn of_member(db: State, member_id: Str) -> RegularShift? {
  RegularShift { habit: regulars.habit_of(member_id, try db.regulars.get(member_id)) }
}
