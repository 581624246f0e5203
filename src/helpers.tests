// What the scenes share. Each scene starts on Monday, March 1, 2027, just after 09:00 UTC.
import time
import server/scenarios { TestClient }
import ./account { signed_in }
import ./people { invited }
import ./roles { Role }
import ./shifts { Details, When }
import ./state { Place }
import ./roster
import ./bookings

// The date that's this many days after the scene's first.
pub fn date(days_on: Int) -> time.Date {
  time.Date { year: 2027, month: 3, day: 1 }.plus_days(days_on) else panic("that's too far")
}

// A shift's time, which lasts two hours.
pub fn at(days_on: Int, hour: time.Hour = 18) -> When {
  starts = time.TimeOfDay { hour, minute: 0, second: 0, ms: 0 }
  When { date: date(days_on), starts, ends: starts.plus(2h), is_past: days_on <= 0 }
}

// Posts a shift, and returns its id.
pub fn post(
  coordinator: TestClient,
  title: Str,
  when: When,
  places: Int = 4,
  kept: Int = 0,
  leader_id: Text? = none,
) -> Text {
  coordinator.send(Server.shifts.post(Details { title, places, kept, leader_id }, when))[0]
}

pub data Member { client: TestClient, id: Text }

// Someone who is signed in, and whose first cycle began `days_ago`. With no shifts worked, they owe
// a makeup from 28 days on, and are suspended from 42.
pub fn enrolled(name: Str, days_ago: Int = 0, role: Role = :member) -> Member {
  (client, id) = invited(name, role)
  signed_in("admin").send(Server.roster.enroll(id, date(-days_ago)))
  Member { client, id }
}

pub fn Member.sign_up(self, shift_id: Str) -> Place {
  @client.send(Server.bookings.sign_up(shift_id, @id))
}
