// The co-op's wall clock. Shifts and deadlines go by this, wherever the server or the reader is.
import time
import tzdata
import ../share/days { Day }

pub data WallTime { day: Day, time: time.TimeOfDay }

pub fn wall_time(zone_name: Str, now: Moment) -> WallTime {
  zone = tzdata.load(zone_name) else panic("a zone is checked before it's saved")
  local = zone.to_local(now)
  WallTime { day: days.from_date(local.date), time: local.time }
}

test "it's still the day before in Los Angeles" {
  early = days.to_date(20_878).start_of_day() + 3h
  expect wall_time("UTC", early).day == 20_878
  expect wall_time("America/Los_Angeles", early).day == 20_877
  expect wall_time("America/Los_Angeles", early).time.hour == 19
}
