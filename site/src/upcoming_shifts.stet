// The shifts that a member has coming up, each with buttons to switch and to cancel.
import ../../src/records { Record, Upcoming }
import ./booking_buttons { ChangeButtons }
import ./regular_shift { MakeRegularButton }
import ./shift_parts { DateTile, TimeAndLeader }

pub view UpcomingShifts(record: Record) {
  <section id="upcoming">
    <h2>"Coming up"</h2>
    if record.upcoming.is_empty() { <p class="empty">"No shifts are booked."</p> }
    <ul class="list">
      for upcoming in record.upcoming key upcoming.stake.booking_id {
        <UpcomingRow record={record} upcoming={upcoming}/>
      }
    </ul>
  </section>
}

view UpcomingRow(record: Record, upcoming: Upcoming) {
  live shift = upcoming.shift

  <li>
    <DateTile day={@shift.span.day}/>
    <div>
      <div class="row">
        <a href="/shifts/{@shift.id}"><b>{@shift.title}</b></a>
        if @shift.is_called_off {
          <span class="badge danger">"Called off"</span>
        } else if upcoming.is_kept {
          <span class="badge warning">"Kept place"</span>
        }
      </div>
      <TimeAndLeader shift={@shift}/>
      if record.regular is none and not @shift.is_called_off {
        <MakeRegularButton shift={@shift} member_id={record.id}/>
      }
    </div>
    if not @shift.is_called_off {
      <ChangeButtons shift={@shift} stake={upcoming.stake}/>
    }
  </li>
}
