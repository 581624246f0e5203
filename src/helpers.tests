// What the scenes share. Each scene starts on Monday, March 1, 2027, just after 09:00 UTC.
// Signing in and joining are in account.tests, and what needs no server is in samples.tests.
import calls { Edit, Seen }
import time
import server/scenarios { TestClient, anonymous, checkpoint }
import ../share/days { Day }
import ./account { mailed_code, signed_in }
import ./coop
import ./people
import ./reset
import ./records { Record, Upcoming }
import ./roles { Role }
import ./shifts { Details, When }
import ./state { Mark, Place, Span }
import ./roster
import ./attendance { Line }
import ./bookings { Stake }
import ./schedule
import ./regular_dates { RegularShift }
import ./regulars { Habit }
import ./switches

// The date that's this many days after the scene's first.
pub fn date(days_on: Int) -> time.Date {
  time.Date { year: 2027, month: 3, day: 1 }.plus_days(days_on) else panic("that's too far")
}

pub fn day(days_on: Int) -> Day { days.from_date(date(days_on)) }

// Sets the clock to a time of that day in UTC, and gives the app a moment to catch up.
pub fn go_to(days_on: Int, time_of_day: Duration = 9h) {
  wanted = date(days_on).start_of_day() + time_of_day
  scenarios.move_clock(Duration.from_ms(wanted.ms() - scenarios.checkpoint().at))
  scenarios.wait(5s)
}

// A shift's time, which lasts two hours.
pub fn at(days_on: Int, hour: time.Hour = 18) -> When {
  starts = time.TimeOfDay { hour, minute: 0, second: 0, ms: 0 }
  When { date: date(days_on), starts, ends: starts.plus(2h), is_past: days_on <= 0 }
}

// Posts a shift, and returns its id.
pub fn post(
  coordinator: TestClient,
  title: Str,
  when: When,
  places: Int = 4,
  kept: Int = 0,
  leader_id: Text? = none,
) -> Text {
  coordinator.send(Server.shifts.post(Details { title, places, kept, leader_id }, when)).ids[0]
}

// Posts a shift with just one place, which is open unless `kept` is 1.
pub fn one_place(title: Str, days_on: Int, hour: Int = 18, kept: Int = 0) -> Text {
  post(signed_in("admin"), title, at(days_on, hour: hour), places: 1, kept: kept)
}

// Posts Produce for 26 Wednesdays from March 3, with three places of which one is kept. Every
// fourth is in March 3's slot: March 31, April 28, May 26, June 23, July 21 and August 18.
pub fn post_produce() -> List<Text> {
  details = Details { title: "Produce", places: 3, kept: 1 }
  signed_in("admin").send(Server.shifts.post(details, When { ..at(2), weeks: 26 })).ids
}

pub fn change_shift(id: Str, change: fn(edit Details)) {
  coordinator = signed_in("admin")
  saved = coordinator.send(Server.shifts.details(id))
  var wanted = copy saved
  change(edit wanted)
  reply = coordinator.send(Server.shifts.update(id, Edit.of(saved, wanted)))
  expect reply == wanted
}

pub fn set_zone(zone: Str) {
  cora = signed_in("admin")
  saved = cora.send(Server.coop.details())
  _ = cora.send(Server.coop.update(Edit.of(saved, coop.Details { ..saved, zone })))
}

// The open places and the kept ones that the schedule shows as free.
pub fn places_left(shift_id: Str) -> (Int, Int) {
  places = signed_in("admin").send(Server.schedule.one(shift_id)).places
  (places.open_left, places.kept_left)
}

// Returns someone whom the first coordinator has invited, and their account's id.
pub fn invited(name: Str, role: Role = :member) -> (TestClient, Text) {
  (admin, since) = (signed_in("admin"), checkpoint())
  _ = admin.send(Server.people.invite(name, "{name}@example.com", role))
  anonymous().send(Server.reset.set_password(mailed_code(name, since), "a-password"))
  (signed_in(name), id_of(admin, name))
}

pub fn id_of(staff: TestClient, name: Str) -> Text {
  everyone = staff.send(Server.people.list())
  copy (everyone.first_where(it => it.email == "{name}@example.com") else panic("not listed")).id
}

pub data Member { client: TestClient, id: Text }

// Someone who is signed in, and whose first cycle began `days_ago`. With no shifts worked, they owe
// a makeup from 28 days on, and are suspended from 42.
pub fn enrolled(name: Str, days_ago: Int = 0, role: Role = :member) -> Member {
  (client, id) = invited(name, role)
  signed_in("admin").send(Server.roster.enroll(id, date(-days_ago)))
  Member { client, id }
}

// A session lasts 30 days, so this acts through a coordinator who has just signed in.
pub fn by_office(member: Member) -> Member { Member { client: signed_in("admin"), id: member.id } }

pub fn Member.sign_up(self, shift_id: Str) -> Place {
  @client.send(Server.bookings.sign_up(shift_id, @id))
}

pub fn Member.record(self) -> Record { @client.send(Server.records.of_member(@id)) }

// The day that their newest booking is dated.
pub fn Member.last_booked_on(self) -> Day? {
  @record().entries.first_where(entry => entry.events.any(it => it is :booked(_)))?.day
}

fn Member.upcoming_on(self, shift_id: Str) -> Upcoming {
  copy (@record().upcoming.first_where(it => it.shift.id == shift_id)
    else panic("they aren't on it"))
}

// Their booking as it's shown now, for a cancellation that's sent later or by someone else.
pub fn Member.seen_on(self, shift_id: Str) -> Seen<Stake> { Seen.of(@upcoming_on(shift_id).stake) }

pub fn Member.cancel(self, shift_id: Str) {
  @client.send(Server.bookings.cancel(@seen_on(shift_id)))
}

pub fn Member.booking_on(self, shift_id: Str) -> Text { @upcoming_on(shift_id).stake.booking_id }

pub fn Member.switch(self, from_shift_id: Str, to_shift_id: Str) -> Place {
  @client.send(Server.switches.switch(@booking_on(from_shift_id), to_shift_id))
}

// The ids of the shifts that they have coming up, soonest first.
pub fn Member.shift_ids(self) -> List<Text> { @record().upcoming.map(it => it.shift.id) }

pub fn Member.make_regular(self, shift_id: Str) {
  @client.send(Server.regulars.start(shift_id, @id))
}

// Signs up for a shift, and makes it their regular shift.
pub fn Member.join(self, shift_id: Str) {
  _ = @sign_up(shift_id)
  @make_regular(shift_id)
}

// Posts Produce, and makes March 3 the regular shift of Ann and then of Bo.
pub fn ann_and_bo_join() -> (List<Text>, Member, Member) {
  (produce, ann, bo) = (post_produce(), enrolled("ann"), enrolled("bo"))
  for member in [ann, bo] { member.join(produce[0]) }
  (produce, ann, bo)
}

pub fn Member.regular(self) -> RegularShift {
  @record().regular else panic("they aren't a regular")
}

// Their regular shift's coming dates, as in "Mar 31 held".
pub fn Member.dates(self) -> List<Text> {
  @regular().dates.map(it => "{days.brief(it.shift.span.day)} {it.fate.name}")
}

pub fn Member.skip(self, shift_id: Str) { @client.send(Server.regulars.skip(shift_id, @id)) }

pub fn Member.end_regular(self) { @client.send(Server.regulars.end(Seen.of(@regular().habit))) }

pub fn sheet_of(marker: TestClient, shift_id: Str) -> List<Line> {
  marker.send(Server.attendance.sheet(shift_id)) else panic("they don't run that shift")
}

// The names on a shift's sheet.
pub fn crew(shift_id: Str) -> List<Text> {
  sheet_of(signed_in("admin"), shift_id).map(it => it.name)
}

pub fn mark_as(marker: TestClient, shift_id: Str, member: Member, mark: Mark) {
  lines = sheet_of(marker, shift_id)
  line = lines.first_where(it => it.member_id == member.id) else panic("they aren't on that shift")
  marker.send(Server.attendance.mark(Seen.of(line.tick), mark))
}

// Whether a call succeeds. If it doesn't, it has to have been refused as invalid.
pub fn goes_through(call: fn() fails calls.CallError) -> Bool {
  call() catch e {
    expect e.kind is :invalid
    return false
  }

  true
}

// two_worlds can't make up the arguments of these, so each outsider has to send them in the scene.
pub fn try_the_office(outsider: TestClient, member_id: Str, days_ago: Int = 0) {
  _ = outsider.post_call(Server.shifts.post(Details { title: "Produce" }, at(1)))
  _ = outsider.post_call(Server.roster.move_start(member_id, Edit.of(date(-days_ago), date(1))))
  first = Span { day: day(2), starts: at(2).starts, ends: at(2).ends }
  _ = outsider.post_call(Server.regulars.end(Seen.of(Habit { member_id, title: "Produce", first })))
  _ = outsider.post_call(Server.regulars.skip("no-such-shift", member_id))
}
