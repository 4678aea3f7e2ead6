import test_tabs { css }
import ./model/days
import ./model/helpers { easy_chain }
import ./page_helpers { open_with }

with test_tabs

test "days that were typed for last year can be told from this year's" {
  tab = open_with(easy_chain())
  tab.click("Edit Bob")
  for year in [2026, 2027] {
    tab.type("From", "{year}-03-02")
    tab.type("To (optional)", "{year}-03-12")
    tab.click("Add these days")
  }

  expect tab.texts(css(".spans button"))
    == ["Mon 2 Mar 2026 to Thu 12 Mar 2026", "Tue 2 Mar to Fri 12 Mar"]
}

test "an offer that was typed for last year says so, in a copied request too" {
  var chain = easy_chain()
  chain.households[0].mortgage_expiry = days.of(2026, 3, 12)
  tab = open_with(chain)
  expect tab.texts(css(".request small")) == ["Its last day is Thu 12 Mar 2026."]
  tab.click("Copy request: option 1")
  expect tab.copied()?.contains("Its last day is Thu 12 Mar 2026.") == true
}

test "every date that she types shows its year just when that isn't this year" {
  set_time_limit(2m)
  (day, shown) = each(
    (days.of(2026, 12, 31), "Thu 31 Dec 2026"),
    (days.of(2027, 1, 1), "Fri 1 Jan"),
    (days.of(2027, 12, 31), "Fri 31 Dec"),
    (days.of(2028, 1, 1), "Sat 1 Jan 2028"),
  )

  var chain = easy_chain()
  chain.set_exchange(day)
  expect open_with(chain).texts(css(".details")) == ["Exchange {shown} · 2 weeks"]

  // It goes by today's year, and not by the year of exchange.
  chain.set_exchange(days.of(2028, 3, 1))
  chain.households[0].mortgage_expiry = day
  chain.households[0].availability.set_free(day, false)
  tab = open_with(chain)
  expect tab.texts(css(".request small")) == ["Its last day is {shown}."]
  tab.click("Copy request: option 1")
  expect tab.copied()?.contains("Its last day is {shown}.") == true
  tab.click("Edit Ann")
  expect tab.texts(css(".spans button")) == [shown]
}
