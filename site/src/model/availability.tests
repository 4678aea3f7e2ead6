import ./helpers { march }

test "a day that nobody has mentioned is free unless the household named its only days" {
  expect Availability { basis: :any_day_except }.is_free(march(1))
  expect not Availability { basis: :only_on }.is_free(march(1))
}

test "a run of days carries on over a weekend, but not over a working day" {
  var away = Availability {}
  away.list(Span { first: march(10), last: march(10) })
  away.list(Span { first: march(4), last: march(8) })
  expect away.spans().map(it => (it.first, it.last))
    == [(march(4), march(8)), (march(10), march(10))]
  expect [3, 4, 8, 9].map(day => away.is_free(march(day))) == [true, false, false, true]

  away.unlist(Span { first: march(4), last: march(8) })
  expect away.listed.keys() == [march(10)]
}
