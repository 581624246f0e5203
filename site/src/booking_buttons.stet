// Signing up for a shift, switching and canceling.
import calls
import icons { Icon }
import widgets/dialog
import widgets/toasts
import ../../src/bookings { Stake, Risk }
import ../../src/schedule { Heading, Listed }
import ./shift_parts { full_name }
import ./switch_button { SwitchButton }

// Whatever the reader can do about a shift, or else why they can't.
pub view Choices(listed: Listed) {
  live shift = listed.shift

  fn sign_up(member_id: Str) {
    _ = await Server.bookings.sign_up(@shift.id, member_id)
    toasts.show("You're signed up for {full_name(@shift)}.", kind: :success)
  }

  <div class="choices">
    if listed.is_held {
      <b class="success"><Icon name={icons.repeat}/>"Held for you"</b>
    }
    match listed.choice {
      :sign_up(member_id, place) => <button
        class="as-{place.name}"
        aria-label="Sign up for {full_name(@shift)}"
        on.click={await sign_up(member_id)}
      >
        if place is :kept {
          "Take a kept place"
        } else if listed.is_held {
          "Book now"
        } else {
          "Sign up"
        }
      </button>
      :signed_up(stake) => {
        <b class="success"><Icon name={icons.check}/>"You're on this shift"</b>
        if not listed.has_started { <ChangeButtons shift={@shift} stake={stake}/> }
      }
      :refused(why) => <small class="muted">{why}</small>
      :nothing => {}
    }
  </div>
}

pub table consequence(risk: Risk) -> Str {
  :suspension    => "The deadline has passed, so canceling means suspension at once. Booking another shift won't undo that."
  :past_deadline => "The deadline has passed, so another shift that's booked in its place may not hold off suspension."
  :safe          => "The place goes back on the schedule."
}

pub view ChangeButtons(shift: Heading, stake: Stake) {
  <span class="changes">
    <SwitchButton shift={shift} booking_id={stake.booking_id}/>
    <CancelButton shift={shift} stake={stake}/>
  </span>
}

view CancelButton(shift: Heading, stake: Stake) {
  live decision = calls.deciding_on(stake)

  fn cancel() {
    is_sure = await dialog.confirm(
      "Cancel {full_name(shift)}?",
      detail: consequence(stake.risk),
      accept: "Give up the place",
      decline: "Keep it",
      is_destructive: true,
    )

    if is_sure { await Server.bookings.cancel(@decision.seen) }
  }

  <button class="ghost small" aria-label="Cancel {full_name(shift)}" on.click={await cancel()}>
    "Cancel"
  </button>
}
