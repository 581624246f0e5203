// One member's history, and which cycle each shift that they worked settles. Cycles count from 0.
import ../share/days { Day }
import ../share/policy { cycle_days }

// What became of a booking. It's `pending` until it's marked.
pub type Outcome = pending | worked | missed | canceled(on: Day) | called_off(on: Day)

// A booking, with just what a standing depends on. It doesn't say when it was marked, or what it
// was marked before, so a corrected mark can't be told from one that was always right. One
// that came by a switch has the day that it counts as booked on, which may be before the switch.
pub data Visit { day: Day, booked_on: Day, outcome: Outcome }

// The lists may be in any order.
pub data History { started: Day, excused: List<Int> = [], visits: List<Visit> = [] }

pub fn History.cycle_start(self, cycle: Int) -> Day { @started + cycle * cycle_days }

pub fn History.cycle_end(self, cycle: Int) -> Day {
  claim result == @started + cycle * 28 + 27

  @cycle_start(cycle + 1) - 1
}

// How many cycles have ended before this day, which is also the number of the one that it's in.
pub fn History.cycles_ended(self, day: Int) -> Int {
  claim result >= 0 and day < @started + (result + 1) * 28
  claim result == 0 or @started + result * 28 <= day

  max(day - @started, 0) / cycle_days
}

pub fn History.shifts_worked(self, day: Day) -> Size {
  claim result == @visits.count(visit => visit.day <= day and visit.outcome == :worked)

  @visits.count(visit => visit.outcome is :worked and visit.day <= day)
}

// How many shifts the first `cycles` cycles call for.
pub spec fn History.shifts_due(self, cycles: Int) -> Int {
  range_list(0, cycles).count(cycle => not @excused.has(cycle))
}

// How many cycles have ended without being settled or excused.
pub fn History.shifts_owed(self, day: Day) -> Int {
  claim result == max(@shifts_due(@cycles_ended(day)) - @shifts_worked(day), 0)

  var due = 0
  for cycle in 0..@cycles_ended(day) {
    if not @excused.has(cycle) { due += 1 }
  }

  max(due - @shifts_worked(day), 0)
}

// The cycle that's settled by a shift which has `earlier` worked shifts before it.
pub fn History.cycle_settled(self, earlier: Size) -> Int {
  // It's a cycle that calls for a shift, and the older ones take up exactly the earlier shifts.
  claim result >= 0 and not @excused.has(result)
  claim @shifts_due(result) == earlier

  var cycle = 0, settled = 0
  while settled < earlier or @excused.has(cycle) {
    if not @excused.has(cycle) { settled += 1 }
    cycle += 1
  }

  cycle
}

// The cycle that the next worked shift will settle. It may not have begun yet.
pub fn History.oldest_unsettled(self, day: Day) -> Int {
  claim result >= 0 and not @excused.has(result) and @shifts_due(result) == @shifts_worked(day)

  @cycle_settled(@shifts_worked(day))
}

// Two shifts never settle the same cycle, and the earlier shift settles the older one.
pub proof fn shifts_settle_in_order(history: History, first: Size, second: Size) {
  claim if first < second { history.cycle_settled(first) < history.cycle_settled(second) }
}
