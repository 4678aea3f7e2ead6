// A slow and obvious calendar, which lists each year's bank holidays as the law describes them.
import ./days { Day }

pub fn open_days_between(first: Day, last: Day) -> List<Day> {
  var closed = Set<Day>()
  for year in days.date(first).year..=days.date(last).year { closed.extend(bank_holidays(year)) }
  List
    .filled_by(last - first + 1, offset => Day(first + offset))
    .filter(day => not is_weekend(day) and not closed.has(day))
}

// Day 0 was a Thursday.
fn days_since_monday(day: Day) -> Int { (day + 3) % 7 }

fn is_weekend(day: Day) -> Bool { days_since_monday(day) >= 5 }

fn bank_holidays(year: Int) -> List<Day> {
  var found: List<Day> = [easter(year) - 2, easter(year) + 1]

  // The first and last Mondays of May, and the last of August.
  for latest in [days.of(year, 5, 7), days.of(year, 5, 31), days.of(year, 8, 31)] {
    found.push(latest - days_since_monday(latest))
  }

  // Each of these moves on to the first weekday that isn't a holiday already.
  for fixed in [days.of(year, 1, 1), days.of(year, 12, 25), days.of(year, 12, 26)] {
    var day = fixed
    while is_weekend(day) or found.has(day) { day += 1 }
    found.push(day)
  }

  found
}

// The days from 21 March to the Paschal full moon, for each year of the moon's 19-year cycle. The
// table holds from 1900 to 2199.
const full_moons = [24, 13, 2, 21, 10, 28, 18, 7, 26, 15, 4, 23, 12, 1, 20, 9, 27, 17, 6]

// The first Sunday after that full moon.
fn easter(year: Int) -> Day {
  var day: Day = days.of(year, 3, 21) + full_moons[year % 19] + 1
  while days_since_monday(day) != 6 { day += 1 }
  day
}
