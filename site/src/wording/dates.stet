// The ways in which the page writes a date.
import time
import ../model/days { Day }

const weekday_names = ["Monday", "Tuesday", "Wednesday", "Thursday", "Friday", "Saturday", "Sunday"]

pub fn weekday(day: Day) -> Text { weekday_names[days.date(day).weekday() - 1] }

pub fn month(day: Day) -> Text { time.month_names[days.date(day).month - 1] }

// Such as "Fri 5 Mar".
pub fn short_date(day: Day) -> Text { "{weekday(day)[..3]} {days.date(day).day} {month(day)[..3]}" }

// A date that she typed has its year too if that isn't this one, so that a slip can be seen.
pub fn typed_date(day: Day, today: Day) -> Text {
  year = days.date(day).year
  if year == days.date(today).year { short_date(day) } else { "{short_date(day)} {year}" }
}

// Such as "Friday 5 March".
pub fn long_date(day: Day) -> Text { "{weekday(day)} {days.date(day).day} {month(day)}" }

pub fn full_date(day: Day) -> Text { "{long_date(day)} {days.date(day).year}" }
