// Days on the co-op's calendar, and how they're written.
import time

// A count of days from January 1, 1970. Cycles and deadlines are then plain arithmetic.
pub type Day = time.DayNumber

pub fn from_date(date: time.Date) -> Day { date.day_number() }
pub fn to_date(day: Day) -> time.Date { time.Date.from_day_number(day) }

const weekday_names: [Str; 7] = [
  "Monday", "Tuesday", "Wednesday", "Thursday", "Friday", "Saturday", "Sunday",
]

pub fn weekday(day: Day) -> Str { weekday_names[to_date(day).weekday() - 1] }
pub fn month(day: Day) -> Str { time.month_names[to_date(day).month - 1] }

// As in "Mar 1".
pub fn brief(day: Day) -> Text { "{month(day).first_bytes(3)} {to_date(day).day}" }

// As in "Mon, Mar 1".
pub fn short(day: Day) -> Text { "{weekday(day).first_bytes(3)}, {brief(day)}" }

// As in "Mar 1, 2027".
pub fn with_year(day: Day) -> Text { "{brief(day)}, {to_date(day).year}" }

expect short(0) == "Thu, Jan 1"
expect with_year(20_878) == "Mar 1, 2027"
