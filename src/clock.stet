// The co-op's wall clock. Shifts and deadlines go by this, wherever the server or the reader is.
import time
import tzdata
import ../share/days { Day }

pub data WallTime { day: Day, time: time.TimeOfDay }

pub fn wall_time(zone_name: Str, now: Moment) -> WallTime {
  zone = tzdata.load(zone_name) else panic("a zone is checked before it's saved")
  local = zone.to_local(now)
  WallTime { day: days.from_date(local.date), time: local.time }
}

pub fn start_of_day(zone_name: Str, day: Day) -> Moment {
  zone = tzdata.load(zone_name) else panic("a zone is checked before it's saved")
  zone.start_of_day(days.to_date(day))
}

test "it's still the day before in Los Angeles" {
  early = days.to_date(20_878).start_of_day() + 3h
  expect wall_time("UTC", early).day == 20_878
  expect wall_time("America/Los_Angeles", early).day == 20_877
  expect wall_time("America/Los_Angeles", early).time.hour == 19
}

test "midnight follows summer time in both directions" {
  for (moment, date) in [
    ("2027-03-14T04:59:59Z", "2027-03-13"),
    ("2027-03-15T04:00:00Z", "2027-03-15"),
    ("2027-11-07T04:00:00Z", "2027-11-07"),
    ("2027-11-08T04:59:59Z", "2027-11-07"),
  ] {
    now = time.parse(moment) else panic("it's a moment")
    expect "{days.to_date(wall_time("America/New_York", now).day)}" == date
  }
}
