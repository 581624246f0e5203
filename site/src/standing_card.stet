// The card that leads a member's record. src/card.stet decides what it advises, and this words it.
import icons { Icon }
import ../../share/days { Day }
import ../../src/overview { Status }
import ../../src/records { Record }
import ./statuses

table icon(status: Status) -> icons.Drawing {
  :good          => icons.sprout
  :owes          => icons.hourglass
  :makeup_booked => icons.shield_check
  :suspended     => icons.ban
  :left          => icons.door_open
}

// As in "Sun, Mar 14, which is in 3 days".
fn countdown(day: Day, today: Day) -> Text {
  wait = match day - today {
    0 => "today"
    1 => "tomorrow"
    else => "in {day - today} days"
  }

  "{days.short(day)}, which is {wait}"
}

fn explanation(record: Record) -> Text {
  // Whatever the standing, the member is told the date that it turns on.
  claim match record.standing {
    :good(day) | :owes(day) | :makeup_booked(day) | :suspended(day) =>
      result.contains(days.brief(day))
  }

  match record.standing {
    :good(next_due) =>
      "Nothing is overdue. The next shift is due by {countdown(next_due, record.today)}."
    :owes(deadline) =>
      "To avoid suspension, work or book a makeup by {countdown(deadline, record.today)}."
    :makeup_booked(deadline) if deadline < record.today =>
      "{protection(record, deadline)} The deadline was {days.with_year(deadline)}."
    :makeup_booked(deadline) =>
      "{protection(record, deadline)} The deadline is {countdown(deadline, record.today)}."
    :suspended(deadline) => {
      "The deadline was {days.with_year(deadline)}, and {overdue(record)}. Booking isn't enough now. Each shift that's past its deadline has to be worked."
    }
  }
}

fn overdue(record: Record) -> Text {
  "{record.shifts_owed.with_noun("shift is", "shifts are")} overdue"
}

const in_time = "A makeup was booked in time, so there's no suspension while it's held."
const waiting = "A shift puts off suspension for up to two weeks while it waits for its mark. If it was missed, another is needed."

fn protection(record: Record, deadline: Day) -> Text {
  match record.advice.doubt {
    none => in_time
    some(:too_few_booked) => "{in_time} {overdue(record)}, so another is needed."
    some(:rests_on_a_mark) if record.today <= deadline => waiting
    some(:rests_on_a_mark) =>
      "{waiting} In that case, booking another isn't enough. It has to be worked."
  }
}

fn warning(deadline: Day, today: Day) -> Text {
  claim result.contains(days.brief(deadline))

  if today <= deadline {
    "A later cycle has its own deadline. To avoid suspension, book another shift by {countdown(deadline, today)}."
  } else {
    "A later cycle's deadline was {days.with_year(deadline)}. Once the shifts that were booked by then are worked, the right to shop will be suspended, unless another is worked sooner."
  }
}

// `children` is what to do next.
pub view StandingCard(record: Record, children: view()) {
  if record.has_left {
    <Card status={:left}>
      <p class="explanation">"Their account is disabled. Their cycles go on being counted."</p>
    </Card>
  } else {
    <Card status={statuses.of(record.standing)}>
      <p class="explanation">
        {explanation(record)}
        if record.advice.unmet_deadline is some(deadline) {
          " " <strong>{warning(deadline, record.today)}</strong>
        }
      </p>
      if record.advice.shifts_unmarked > 0 {
        <p>
          "{record.advice.shifts_unmarked.with_noun("shift is", "shifts are")} waiting to be marked, and can't count until then."
        </p>
      }
      children()
    </Card>
  }
}

view Card(status: Status, children: view()) {
  <div class="standing {statuses.tint(status)}">
    <Icon name={icon(status)} class="emblem"/>
    <div>
      <p class="verdict">
        if status is :suspended | :left { "May not shop" } else { "May shop" }
      </p>
      <h2>{statuses.label(status)}</h2>
      children()
    </div>
  </div>
}
