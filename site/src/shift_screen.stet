// One shift, with its attendance sheet if the reader runs it.
import icons { Icon }
import ../../share/days
import ../../src/account
import ../../src/schedule { Choice, Heading }
import ../../src/shifts
import ./asking
import ./booking_buttons { Choices, consequence }
import ./layout { Shell }
import ./sheet { Sheet }
import ./shift_parts { PlaceDots, TimeAndLeader }
import ../../src/attendance

view ShiftScreen(id: Text) at "/shifts/{id}" in Shell {
  live me = await Server.account.me()
  live listed = await Server.schedule.one(id)
  live lines = await Server.attendance.sheet(id)
  live held_for = await Server.attendance.held_for(id)
  live shift = @listed.shift

  <title>{@shift.title}</title>
  <header>
    <hgroup>
      <h1>{@shift.title}</h1>
      <p>"{days.weekday(@shift.span.day)}, {days.with_year(@shift.span.day)}"</p>
    </hgroup>
    if @me.is_coordinator and not @shift.is_called_off { <Controls shift={@shift}/> }
  </header>
  if @shift.is_called_off {
    <p class="alert danger">"This shift has been called off."</p>
  }
  <div class="card stack">
    <TimeAndLeader shift={@shift}/>
    if not @listed.notes.is_blank() { <p class="notes">{@listed.notes}</p> }
    if not @shift.is_called_off {
      <div class="row spread">
        <PlaceDots places={@listed.places}/>
        <Choices listed={@listed}/>
      </div>
    }
  </div>
  if @lines is some(lines) {
    <Sheet
      listed={@listed}
      lines={lines}
      held_for={@held_for else []}
      is_coordinator={@me.is_coordinator}
    />
  }
}

// `choice` says whether the reader is on the shift.
fn call_off_warning(choice: Choice) -> Text {
  rest = "who booked it as a makeup in time gets until two weeks after its date. Nobody is emailed, so tell the crew."
  :signed_up(stake) = choice else return "This can't be undone. Anyone {rest}"
  risk = if stake.risk is :safe { "" } else { " {consequence(stake.risk)}" }
  "This can't be undone. You're on this shift, so for you it counts as your own cancellation, with no extra time.{risk} Anyone else {rest}"
}

view Controls(shift: Heading) {
  // It asks again if they're signed up, or pass their deadline, while the question is open.
  fn call_off() {
    is_sure = await asking.is_sure(
      "Call off {shift_parts.full_name(shift)}?",
      "Call it off",
      () => call_off_warning((await Server.schedule.one(shift.id)).choice),
      decline: "Keep it",
    )

    if is_sure { await Server.shifts.call_off(shift.id) }
  }

  <a class="button" href="/shifts/{shift.id}/edit"><Icon name={icons.pencil}/>"Edit"</a>
  <button on.click={await call_off()}><Icon name={icons.calendar_x}/>"Call off"</button>
}
