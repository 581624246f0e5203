// Lays out the reasons for a standing: what became of each cycle, and what happened on each day.
import ../share/days { Day }
import ../share/policy { grace_days }
import ./history { History }
import ./standing { Standing }

pub type Progress = settled(on: Day) | excused | overdue | current | ahead
pub data Cycle { key number: Int, first_day: Day, last_day: Day, progress: Progress }

// A `visit` is a position in the history's list of them.
pub type Event =
  | started
  | excused(cycle: Int)
  | ended_unsettled(cycle: Int)
  | deadline_passed(deadline: Day)
  | booked(visit: Int)
  | canceled(visit: Int)
  | switched(given_up: Int, taken: Int)
  | called_off(visit: Int)
  | worked(visit: Int, cycle: Int)
  | missed(visit: Int)
  | unmarked(visit: Int)
  | left_unmarked(visit: Int)

// One visit that was switched for another. The history has it as a cancellation and a booking.
pub data Switched { on: Day, given_up: Int, taken: Int }

// `became` is the standing at the end of the day, if that changed.
pub data Entry { key day: Day, events: List<Event>, became: Standing? }

// The positions of the shifts that have been worked, in the order that they settle cycles.
fn worked_in_order(history: History, today: Day) -> List<Int> {
  var found = List<Int>()
  for i, visit in history.visits {
    if visit.outcome is :worked and visit.day <= today { found.push(i) }
  }

  found.sorted_by(i => history.visits[i].day)
}

// Every cycle so far, and then as many as it takes to end with one that's still to come.
pub fn cycles(history: History, today: Day) -> List<Cycle> {
  var settled_on = Map<Int, Day>()
  for earlier, i in worked_in_order(history, today) {
    settled_on[history.cycle_settled(earlier)] = history.visits[i].day
  }

  last = 1 + ((settled_on.keys() + history.excused + [history.cycles_ended(today)]).max() else 0)
  List.filled_by(last + 1, number => {
    (first_day, last_day) = (history.cycle_start(number), history.cycle_end(number))
    progress: Progress = match settled_on.get(number) {
      some(day) => :settled(day)
      none if history.excused.has(number) => :excused
      none if last_day < today => :overdue
      none => if first_day <= today { :current } else { :ahead }
    }

    Cycle { number, first_day, last_day, progress }
  })
}

// The days on which something happened, newest first.
pub fn entries(history: History, today: Day, switches: [Switched] = []) -> List<Entry> {
  var by_day = Map<Day, List<Event>>(), found = List<Entry>()
  for (day, event) in cycle_events(history, today) + visit_events(history, today, switches) {
    by_day.get_or_insert(day, []).push(event)
  }

  first_day = by_day.keys().min() else today
  var yesterday = standing.on(history, first_day - 1)
  for day in first_day..=today {
    now = standing.on(history, day)
    var events = by_day.swap_remove(day) else []
    if yesterday is :owes(deadline) | :makeup_booked(deadline) and deadline == day - 1 {
      events.insert(0, :deadline_passed(deadline))
    }

    has_changed = now != yesterday and not (now is :good(_) and yesterday is :good(_))
    if has_changed or not events.is_empty() {
      found.push(Entry { day, events, became: if has_changed { now } else { none } })
    }

    yesterday = now
  }

  found.reversed()
}

fn cycle_events(history: History, today: Day) -> List<(Day, Event)> {
  var events: List<(Day, Event)> = [(history.started, :started)]
  for cycle in cycles(history, today) {
    match cycle.progress {
      :excused => events.push((cycle.first_day, :excused(cycle.number)))
      :settled(day) if day <= cycle.last_day => {}
      else => events.push((cycle.last_day + 1, :ended_unsettled(cycle.number)))
    }
  }

  events
}

// Some of these may be after today, and `entries` leaves those out.
fn visit_events(history: History, today: Day, switches: [Switched]) -> List<(Day, Event)> {
  given_up = Set.of(switches.map(it => it.given_up))
  taken = Map.of(switches, it => (it.taken, it))
  var events = List<(Day, Event)>()
  for i, visit in history.visits {
    // For a walk-in, the mark says it all.
    is_walk_in = visit.booked_on >= visit.day and visit.outcome is :worked | :missed
    if taken.get(i) is some(switch) {
      events.push((switch.on, :switched(switch.given_up, i)))
    } else if not is_walk_in {
      events.push((visit.booked_on, :booked(i)))
    }

    match visit.outcome {
      :canceled(_) if given_up.has(i) => {}
      :canceled(day) => events.push((day, :canceled(i)))
      :called_off(day) => events.push((day, :called_off(i)))
      :missed => events.push((visit.day, :missed(i)))
      :pending if visit.day < today => {
        events.push((visit.day, :unmarked(i)))
        events.push((visit.day + grace_days + 1, :left_unmarked(i)))
      }
      :pending | :worked => {}
    }
  }

  for earlier, i in worked_in_order(history, today) {
    events.push((history.visits[i].day, :worked(i, history.cycle_settled(earlier))))
  }

  events
}
