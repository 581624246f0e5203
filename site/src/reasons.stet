// The reasons for a standing, laid out by date.
import ../../share/days
import ../../src/records { Record }
import ../../src/timeline { Entry, Event }
import ./cycle_strip { dates }
import ./sheet { marks_in_words }
import ./statuses

const page_size = 10

pub view Reasons(record: Record) {
  var shown = page_size

  <section id="reasons">
    <h2>"How it adds up"</h2>
    if record.entries.is_empty() {
      <p class="empty">"The first cycle begins on {days.with_year(record.started)}."</p>
    }
    <ol class="reasons">
      for entry in excuses_to_come(record) { <Reason record={record} entry={entry}/> }
      for entry in record.entries[..min(@shown, record.entries.size)] {
        <Reason record={record} entry={entry}/>
      }
    </ol>
    if record.entries.size > @shown {
      <div><button on.click={@shown += 3 * page_size}>"Show earlier dates"</button></div>
    }
  </section>
}

// The entries stop at today, but an excuse is shown from when it's granted, and isn't folded away.
fn excuses_to_come(record: Record) -> List<Entry> {
  ahead = record.cycles.filter(it => it.progress is :excused and it.first_day > record.today)
  ahead.reversed()
    .map(it => Entry { day: it.first_day, events: [:excused(it.number)], became: none })
}

view Reason(record: Record, entry: Entry) {
  <li class={entry.became.map(it => statuses.tint(statuses.of(it)))}>
    <time datetime="{days.to_date(entry.day)}">{days.with_year(entry.day)}</time>
    <div>
      for i, event in entry.events key i {
        <p>{sentence(record, event)}</p>
        if event is :excused(cycle)
            and record.excuses.first_where(it => it.cycle == cycle) is some(excuse) {
          <small>"{excuse.reason} ({excuse.by}, {days.brief(excuse.on)})"</small>
        }
        if event is :worked(visit, _) | :missed(visit) | :canceled(visit) | :called_off(visit)
            and not record.bookings[visit].marks.is_empty() {
          <small>{marks_in_words(record.bookings[visit].marks)}</small>
        }
      }
      if entry.became is some(standing) {
        <strong>
          match standing {
            :owes(deadline) => "Owes a makeup by {days.brief(deadline)}"
            else => "{statuses.label(statuses.of(standing))}"
          }
        </strong>
      }
    </div>
  </li>
}

fn sentence(record: Record, event: Event) -> Text {
  match event {
    :started => "The first four-week cycle began."
    :excused(cycle) if record.cycles[cycle].first_day > record.today =>
      "The cycle {dates(record.cycles[cycle])} is excused."
    :excused(cycle) => "The cycle {dates(record.cycles[cycle])} was excused."
    :ended_unsettled(cycle) => "The cycle {dates(record.cycles[cycle])} ended without its shift."
    :deadline_passed(deadline) => "The makeup deadline of {days.brief(deadline)} passed."
    :booked(visit) => "Signed up for {shift(record, visit)}."
    :canceled(visit) if record.bookings[visit].is_own_call_off => "Called off {shift(record, visit)}. For whoever calls a shift off, that counts as their own cancellation, with no extra time."
    :canceled(visit) => "Canceled {shift(record, visit)}."
    :switched(given_up, taken) =>
      "Switched from {shift(record, given_up)} to {shift(record, taken)}."
    :called_off(visit) => "The co-op called off {shift(record, visit)}."
    :worked(visit, cycle) =>
      "Worked {job(record, visit)}, which settled {dates(record.cycles[cycle])}."
    :missed(visit) if record.bookings[visit].shift.is_called_off =>
      "{job(record, visit)} was called off, which gives a walk-in no extra time."
    :missed(visit) => "Missed {job(record, visit)}."
    :unmarked(visit) => "{job(record, visit)} is waiting to be marked."
    :left_unmarked(visit) =>
      "{shift(record, visit)} has gone two weeks without a mark. Ask a coordinator."
  }
}

fn job(record: Record, visit: Int) -> Text { record.bookings[visit].shift.title }

fn shift(record: Record, visit: Int) -> Text {
  "{job(record, visit)} on {days.brief(record.bookings[visit].shift.span.day)}"
}
