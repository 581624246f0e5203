// Switching a booking to another shift.
import widgets/dialog { Dialog }
import widgets/toasts
import ../../src/schedule { Heading }
import ../../src/switches { Alternative }
import ./shift_parts { DateTile, TimeAndLeader, full_name }

pub view SwitchButton(shift: Heading, booking_id: Str) {
  var is_choosing = false

  <button class="ghost small" aria-label="Switch {full_name(shift)}" on.click={@is_choosing = true}>
    "Switch"
  </button>
  if @is_choosing {
    <SwitchDialog shift={shift} booking_id={booking_id} on.close={@is_choosing = false}/>
  }
}

view SwitchDialog(shift: Heading, booking_id: Str, on.close) {
  live found = Server.switches.alternatives(booking_id)

  fn switch_to(wanted: Heading) {
    _ = await Server.switches.switch(booking_id, wanted.id)
    toasts.show("Switched to {full_name(wanted)}.", kind: :success)
    await on.close()
  }

  <Dialog class="switching" aria-label="Switch to another shift" on.close={on.close()}>
    <h2>"Switch {full_name(shift)}"</h2>
    <p class="muted">
      "This place is only given up once the new one is taken. A makeup that was booked in time still counts."
    </p>
    if @found.failure is some(failure) {
      <p class="alert danger">{failure.message}</p>
    } else if @found is some(all) {
      if all.is_empty() {
        <p class="empty">"There's no other shift in the next eight weeks."</p>
      }
      <ul class="list">
        for other in all key other.shift.id {
          <AlternativeRow other={other} on.choose={await switch_to(other.shift)}/>
        }
      </ul>
    }
    <footer><button type="button" on.click={on.close()}>"Keep it"</button></footer>
  </Dialog>
}

view AlternativeRow(other: Alternative, on.choose) {
  <li>
    <DateTile day={other.shift.span.day}/>
    <div>
      <div class="row">
        <b>{other.shift.title}</b>
        if other.chance is :place(:kept) { <span class="badge warning">"Kept place"</span> }
      </div>
      <TimeAndLeader shift={other.shift}/>
      if other.chance is :refused(why) { <small>{why}</small> }
    </div>
    if other.chance is :place(_) {
      <button aria-label="Switch to {full_name(other.shift)}" on.click={await on.choose()}>
        "Switch"
      </button>
    }
  </li>
}
