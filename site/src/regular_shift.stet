// A member's regular shift and its coming dates, for them and for coordinators.
import calls
import locale
import widgets/dialog
import widgets/toasts
import ../../share/days
import ../../src/bookings
import ../../src/regular_dates { ComingDate, RegularShift }
import ../../src/regulars { Habit }
import ../../src/schedule { Heading }
import ../../src/state { Fate, Span }
import ./shift_parts { DateTile, full_name }

pub view RegularSection(regular: RegularShift?) {
  <section id="regular">
    <header>
      <h2>"Regular shift"</h2>
      if regular is some(shift) { <EndButton habit={shift.habit}/> }
    </header>
    if regular is some(shift) {
      <p><b>{shift.habit.title}</b> " on {rhythm(shift.habit.first)}"</p>
      <p class="muted">
        "A held date doesn't count until it's booked, which the app does two weeks ahead."
      </p>
      if shift.dates.is_empty() { <p class="empty">"No more dates have been posted yet."</p> }
      <ul class="list">
        for date in shift.dates key date.shift.id {
          <DateRow date={date} member_id={shift.habit.member_id}/>
        }
      </ul>
    } else {
      <p class="muted">
        "There's none. Sign up for a shift and choose “Make regular”, to have a place held every four weeks."
      </p>
    }
  </section>
}

// As in "Wednesday at 6:00 PM, every four weeks".
pub fn rhythm(span: Span) -> Text {
  "{days.weekday(span.day)} at {locale.time(span.starts)}, every four weeks"
}

pub table label(fate: Fate) -> Str {
  :held                       => "Held"
  :booked                     => "Booked"
  :skipped                    => "Skipped"
  :canceled                   => "Canceled"
  :called_off                 => "Called off"
  :excused                    => "Freed"
  :full or :busy or :too_late => "Passed over"
}

table tone(fate: Fate) -> Literal {
  :held                             => "hue-1"
  :booked                           => "success"
  :called_off                       => "danger"
  :full or :busy or :too_late       => "warning"
  :skipped or :canceled or :excused => ""
}

pub table why(fate: Fate) -> Str? {
  :full     => "The shift was full."
  :busy     => "On another shift at that time."
  :too_late => "It started before it could be booked."
  :excused  => "Its cycle was excused."
  else      => none
}

view DateRow(date: ComingDate, member_id: Str) {
  live shift = date.shift

  fn skip() {
    is_sure = await dialog.confirm(
      "Skip {full_name(@shift)}?",
      detail: "The place goes back on the schedule, and won't be held again.",
      accept: "Skip it",
      decline: "Keep it",
      is_destructive: true,
    )

    if is_sure { await Server.regulars.skip(@shift.id, member_id) }
  }

  <li>
    <DateTile day={@shift.span.day}/>
    <div>
      <div class="row">
        <a href="/shifts/{@shift.id}"><b>{@shift.title}</b></a>
        <span class="badge {tone(date.fate)}">{label(date.fate)}</span>
      </div>
      if why(date.fate) is some(reason) { <small>{reason}</small> }
    </div>
    if date.can_book {
      <button
        class="ghost small"
        aria-label="Book {full_name(@shift)} now"
        on.click={_ = await Server.bookings.sign_up(@shift.id, member_id)}
      >
        "Book now"
      </button>
    }
    if date.fate is :held {
      <button class="ghost small" aria-label="Skip {full_name(@shift)}" on.click={await skip()}>
        "Skip"
      </button>
    }
  </li>
}

view EndButton(habit: Habit) {
  live decision = calls.deciding_on(habit)

  fn end() {
    is_sure = await dialog.confirm(
      "End this regular shift?",
      detail: "Every held date goes back on the schedule. Shifts that are already booked stay booked.",
      accept: "End it",
      decline: "Keep it",
      is_destructive: true,
    )

    if is_sure { await Server.regulars.end(@decision.seen) }
  }

  <button class="ghost small" aria-label="End the regular shift" on.click={await end()}>
    "End"
  </button>
}

pub view MakeRegularButton(shift: Heading, member_id: Str) {
  fn start() {
    await Server.regulars.start(shift.id, member_id)
    toasts.show("The regular shift is now {shift.title} on {rhythm(shift.span)}.", kind: :success)
  }

  <button class="link small" aria-label="Make regular: {full_name(shift)}" on.click={await start()}>
    "Make regular"
  </button>
}
