// Two weeks of shifts, where members sign up.
import icons { Icon }
import time
import ../../share/days { Day }
import ../../src/schedule { Listed }
import ./booking_buttons { Choices }
import ./layout { Shell }
import ./shift_parts { DateTile, PlaceDots, TimeAndLeader }
import ../../src/account

view ScheduleScreen(from: time.Date? = none, edit only_free: Bool = false) at "/shifts" in Shell {
  live me = await Server.account.me()
  live fortnight = await Server.schedule.fortnight(from)
  live first_day = @fortnight.first_day
  live shown = @fortnight.shifts.filter(it => not @only_free or it.choice is :sign_up(_, _))

  <title>"Shifts"</title>
  <header>
    <hgroup>
      <h1>"Shifts"</h1>
      <p>"{days.brief(@first_day)} – {days.with_year(@first_day + 13)}"</p>
    </hgroup>
    if @me.is_coordinator {
      <a class="button primary" href="/shifts/new"><Icon name={icons.plus}/>"Post a shift"</a>
    }
  </header>
  <div class="row">
    <a class="button" href="/shifts?from={days.to_date(@first_day - 14)}&only_free={@only_free}">
      <Icon name={icons.chevron_left}/>"Earlier"
    </a>
    <a class="button" href="/shifts?from={days.to_date(@first_day + 14)}&only_free={@only_free}">
      "Later"<Icon name={icons.chevron_right}/>
    </a>
    if @first_day != @fortnight.today {
      <a class="button ghost" href="/shifts?only_free={@only_free}">"Back to today"</a>
    }
    if @me.is_member {
      <label class="end">
        <input type="checkbox" role="switch" checked={edit @only_free}/>
        "Only shifts I can join"
      </label>
    }
  </div>

  if @shown.is_empty() {
    <p class="empty">
      if @fortnight.shifts.is_empty() {
        "No shifts have been posted for these two weeks."
      } else {
        "There's no place for you in these two weeks. Try later ones."
      }
    </p>
  }
  for day in @first_day..@first_day + 14 key day {
    that_day = @shown.filter(it => it.shift.span.day == day)
    if not that_day.is_empty() {
      <DayRow day={day} today={@fortnight.today} shifts={that_day}/>
    }
  }
}

view DayRow(day: Day, today: Day, shifts: [Listed]) {
  <div class="day">
    <DateTile day={day} is_today={day == today}/>
    <ul class="card">
      for listed in shifts key listed.shift.id { <ShiftRow listed={listed}/> }
    </ul>
  </div>
}

view ShiftRow(listed: Listed) {
  live shift = listed.shift

  <li
    class="shift"
    class.mine={listed.choice is :signed_up(_)}
    class.over={listed.has_started or @shift.is_called_off}
  >
    <div>
      <h3><a href="/shifts/{@shift.id}">{@shift.title}</a></h3>
      <TimeAndLeader shift={@shift}/>
    </div>
    if @shift.is_called_off {
      <p><span class="badge danger">"Called off"</span></p>
    } else if not listed.has_started {
      <PlaceDots places={listed.places}/>
    }
    <Choices listed={listed}/>
  </li>
}
