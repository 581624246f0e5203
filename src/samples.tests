// Histories, shifts and books that are built by hand, for the tests that need no server.
import time
import ../share/days { Day }
import ./history { History, Outcome, Visit }
import ./state { Booking, Marking, Membership, Plan, Shift, Span, State }

// ## Histories

// A member who starts on day 0, so that their cycles end on days 27, 55, 83 and so on.
pub fn having(visits: List<Visit>, excused: List<Int> = []) -> History {
  History { started: 0, excused, visits }
}

pub fn visit(booked_on: Day, day: Day, outcome: Outcome) -> Visit {
  Visit { day, booked_on, outcome }
}

pub fn worked(day: Day) -> Visit { visit(day, day, :worked) }

// These are for generated histories.
pub type SmallDay = Int where 0 <= it <= 150
pub type Gap = Int where 0 <= it <= 56
pub type SmallCycle = Int where 0 <= it <= 5
pub type Ending = pending | worked | missed | canceled | called_off
pub data Drawn { booked_on: SmallDay, wait: Gap, ending: Ending, ended_after: Gap }

pub fn Drawn.to_visit(self) -> Visit {
  ended_on = @booked_on + min(@ended_after, @wait)
  visit(@booked_on, @booked_on + @wait, match @ending {
    :pending => :pending
    :worked => :worked
    :missed => :missed
    :canceled => :canceled(ended_on)
    :called_off => :called_off(ended_on)
  })
}

// ## Rows

// A Produce shift that lasts two hours.
pub fn produce_on(
  day: Day,
  hour: time.Hour = 18,
  places: Int = 1,
  kept: Int = 0,
  leader_id: Text? = none,
) -> Shift {
  starts = time.TimeOfDay { hour, minute: 0, second: 0, ms: 0 }
  Shift {
    span: Span { day, starts, ends: starts.plus(2h) },
    plan: Plan { title: "Produce", notes: "", leader_id, places, kept },
  }
}

// A book in which Ann started on day 0. Each visit's position is the id of its shift and booking.
pub fn book_with(visits: [Visit]) -> State {
  var db = State {}
  db.memberships.put("ann", Membership { number: 101, started: 0 })
  for i, each_visit in visits {
    Visit { day, booked_on, outcome } = each_visit
    var shift = produce_on(day)
    var booking = Booking { member_id: "ann", shift_id: "{i}", place: :open, booked_on }
    match outcome {
      :pending => {}
      :worked => booking.marks.push(Marking { mark: :worked, by_id: "lee", on: day })
      :missed => booking.marks.push(Marking { mark: :missed, by_id: "lee", on: day })
      :canceled(when) => booking.canceled_on = when
      :called_off(when) => shift.called_off_on = when
    }

    db.shifts.put("{i}", shift)
    db.bookings.put("{i}", booking)
  }

  db
}
