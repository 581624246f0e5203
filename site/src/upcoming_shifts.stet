// The shifts that a member has coming up, each with a button to cancel.
import calls
import widgets/dialog
import ../../src/bookings
import ../../src/records { Upcoming }
import ./shift_parts { DateTile, TimeAndLeader, full_name }

pub view UpcomingShifts(all: [Upcoming]) {
  <section id="upcoming">
    <h2>"Coming up"</h2>
    if all.is_empty() { <p class="empty">"No shifts are booked."</p> }
    <ul class="list">
      for upcoming in all key upcoming.held.booking_id { <UpcomingRow upcoming={upcoming}/> }
    </ul>
  </section>
}

table consequence(would_suspend: Bool) -> Str {
  true  => "The deadline has passed, so canceling means suspension at once. Booking another shift won't undo that."
  false => "The place goes back on the schedule."
}

view UpcomingRow(upcoming: Upcoming) {
  live shift = upcoming.shift
  live decision = calls.deciding_on(upcoming.held)

  fn cancel() {
    is_sure = await dialog.confirm(
      "Cancel {full_name(@shift)}?",
      detail: consequence(upcoming.held.would_suspend),
      accept: "Give up the place",
      decline: "Keep it",
      is_destructive: true,
    )

    if is_sure { await Server.bookings.cancel(@decision.seen) }
  }

  <li>
    <DateTile day={@shift.slot.day}/>
    <div>
      <p class="row">
        <a href="/shifts/{@shift.id}"><b>{@shift.title}</b></a>
        if @shift.is_called_off {
          <span class="badge danger">"Called off"</span>
        } else if upcoming.is_kept {
          <span class="badge warning">"Kept place"</span>
        }
      </p>
      <TimeAndLeader shift={@shift}/>
    </div>
    if not @shift.is_called_off {
      <button class="ghost small" aria-label="Cancel {full_name(@shift)}" on.click={await cancel()}>
        "Cancel"
      </button>
    }
  </li>
}
