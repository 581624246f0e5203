// What the scenes share. Each scene starts on Monday, March 1, 2027, just after 09:00 UTC.
import time
import server/scenarios { TestClient }
import ./shifts { Details, When }

// The date that's this many days after the scene's first.
pub fn date(days_on: Int) -> time.Date {
  time.Date { year: 2027, month: 3, day: 1 }.plus_days(days_on) else panic("that's too far")
}

// A shift's time, which lasts two hours.
pub fn at(days_on: Int, hour: time.Hour = 18) -> When {
  starts = time.TimeOfDay { hour, minute: 0, second: 0, ms: 0 }
  When { date: date(days_on), starts, ends: starts.plus(2h), is_past: days_on <= 0 }
}

// Posts a shift, and returns its id.
pub fn post(
  coordinator: TestClient,
  title: Str,
  when: When,
  places: Int = 4,
  kept: Int = 0,
  leader_id: Text? = none,
) -> Text {
  coordinator.send(Server.shifts.post(Details { title, places, kept, leader_id }, when))[0]
}
