// Days, and which of them a sale can complete on. Money only moves while the banks are open, so
// that leaves out weekends and the bank holidays of England and Wales.
import time { Date }

// A count of days from 1 January 1970, so that the nights between two days are their difference.
pub type Day = time.DayNumber

// A day in the years 2000 to 2099. A typed date that's outside them is a slip, such as 0027.
pub type LikelyDay = Day where 10_957 <= it <= 47_481

pub fn date(day: Day) -> Date { Date.from_day_number(day) }

pub fn of(year: Int, month: Int, day: Int) -> Day {
  (Date.of(year, month, day) else panic("there's no such date")).day_number()
}

pub fn is_working_day(day: Day) -> Bool {
  // It's never a Saturday or a Sunday, the first of which were days 2 and 3.
  claim if day.floor_mod(7) is 2 | 3 { not result }

  date(day).weekday() <= 5 and not is_bank_holiday(day)
}

pub fn working_days(first: Day, last: Day) -> List<Day> {
  claim every day in result { first <= day <= last and is_working_day(day) }
  claim every day in first..=last {
    if is_working_day(day) { result.has(day) }
  }

  claim are_in_order(result)

  var found = List<Day>()
  for day in first..last + 1 {
    if is_working_day(day) { found.push(day) }
  }

  found
}

pub spec fn are_in_order(listed: [Day]) -> Bool {
  every later in 0..listed.size {
    every earlier in 0..later { listed[earlier] < listed[later] }
  }
}

// This is only asked about weekdays. A holiday that falls at a weekend moves to the next free one.
fn is_bank_holiday(day: Day) -> Bool {
  it = date(day)
  is_monday = it.weekday() == 1
  match it.month {
    1 => it.day == 1 or (is_monday and it.day <= 3)
    3 | 4 => day - easter_sunday(it.year) is -2 | 1
    5 => is_monday and (it.day <= 7 or it.day >= 25)
    8 => is_monday and it.day >= 25
    12 => it.day is 25 | 26 or (it.day is 27 | 28 and it.weekday() <= 2)
    else => false
  }
}

// This is the anonymous Gregorian algorithm, as Meeus gives it.
fn easter_sunday(year: time.Year) -> Day {
  (cycle, century, rest) = (year % 19, year / 100, year % 100)
  drift = (century - (century + 8) / 25 + 1) / 3
  to_full_moon = (19 * cycle + century - century / 4 - drift + 15) % 30
  to_sunday = (32 + 2 * (century % 4) + 2 * (rest / 4) - to_full_moon - rest % 4) % 7
  weeks_too_late = (cycle + 11 * to_full_moon + 22 * to_sunday) / 451
  of(year, 3, 22) + to_full_moon + to_sunday - 7 * weeks_too_late
}
