// One shift, with its attendance sheet if the reader runs it.
import icons { Icon }
import widgets/dialog
import ../../share/days
import ../../src/account
import ../../src/schedule { Heading }
import ../../src/shifts
import ./booking_buttons { Choices }
import ./layout { Shell }
import ./sheet { Sheet }
import ./shift_parts { PlaceDots, TimeAndLeader }
import ../../src/attendance

view ShiftScreen(id: Text) at "/shifts/{id}" in Shell {
  live me = await Server.account.me()
  live listed = await Server.schedule.one(id)
  live lines = await Server.attendance.sheet(id)
  live shift = @listed.shift

  <title>{@shift.title}</title>
  <header>
    <hgroup>
      <h1>{@shift.title}</h1>
      <p>"{days.weekday(@shift.slot.day)}, {days.with_year(@shift.slot.day)}"</p>
    </hgroup>
    if @me.is_coordinator and not @shift.is_called_off { <Controls shift={@shift}/> }
  </header>
  if @shift.is_called_off {
    <p class="alert danger">"This shift has been called off."</p>
  }
  <div class="card stack">
    <TimeAndLeader shift={@shift}/>
    if not @listed.notes.is_blank() { <p class="notes">{@listed.notes}</p> }
    if not @shift.is_called_off {
      <div class="row spread">
        <PlaceDots places={@listed.places}/>
        <Choices listed={@listed}/>
      </div>
    }
  </div>
  if @lines is some(lines) {
    <Sheet listed={@listed} lines={lines} is_coordinator={@me.is_coordinator}/>
  }
}

const call_off_warning = """
  This can't be undone. Anyone who booked it as a makeup in time gets until two weeks after its date. Nobody is emailed, so tell the crew.
  """

view Controls(shift: Heading) {
  <a class="button" href="/shifts/{shift.id}/edit"><Icon name={icons.pencil}/>"Edit"</a>
  <button
    on.click={
      question = "Call off {shift_parts.full_name(shift)}?"
      if await dialog.confirm(
        question,
        detail: call_off_warning,
        accept: "Call it off",
        decline: "Keep it",
        is_destructive: true,
      ) {
        await Server.shifts.call_off(shift.id)
      }
    }
  >
    <Icon name={icons.calendar_x}/>"Call off"
  </button>
}
