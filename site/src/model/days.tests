import ./slow_calendar { open_days_between }

fn holidays(year: Int) -> Text {
  date(of(year, 1, 1))
    .through(date(of(year, 12, 31)))
    .filter(it => it.weekday() <= 5 and not is_working_day(it.day_number()))
    .map(it => "{it.day}/{it.month}")
    .join(" ")
}

test "the bank holidays are the published ones" {
  expect holidays(2024) == "1/1 29/3 1/4 6/5 27/5 26/8 25/12 26/12"
  expect holidays(2026) == "1/1 3/4 6/4 4/5 25/5 31/8 25/12 28/12"
  expect holidays(2027) == "1/1 26/3 29/3 3/5 31/5 30/8 27/12 28/12"
  expect holidays(2028) == "3/1 14/4 17/4 1/5 29/5 28/8 25/12 26/12"
  expect holidays(2016) == "1/1 25/3 28/3 2/5 30/5 29/8 26/12 27/12"
  expect holidays(2017) == "2/1 14/4 17/4 1/5 29/5 28/8 25/12 26/12"
}

test "the working days match the slow calendar's, in every year that a chain can reach" {
  for year in 2000..=2100 {
    (first, last) = (of(year, 1, 1), of(year, 12, 31))
    expect working_days(first, last) == open_days_between(first, last)
  }
}

test "working days include both ends, and skip the Easter weekend" {
  (thursday, tuesday) = (of(2027, 3, 25), of(2027, 3, 30))
  expect working_days(thursday, tuesday) == [thursday, tuesday]
  expect working_days(tuesday, thursday).is_empty()
}

test "a likely day is in this century" {
  expect LikelyDay.of(of(1999, 12, 31)) is none and LikelyDay.of(of(2000, 1, 1)) is not none
  expect LikelyDay.of(of(2100, 1, 1)) is none and LikelyDay.of(of(2099, 12, 31)) is not none
}
