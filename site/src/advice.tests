// What she's advised to do when there's nothing to ask for.
import test_tabs { BrowserTab, css }
import ./model/chain { Chain }
import ./model/days { Day }
import ./model/helpers { already_sold, confirmed, easy_chain, march, must_buy_first }
import ./page_helpers { explanation, headline, open_with }

with test_tabs

const nothing_left = "There’s nothing left to ask for."
const at_the_limit = "It can’t reach today, since 26 weeks from exchange is the limit. Moving the exchange date restarts everyone’s notice."

fn advice(tab: BrowserTab) -> Text { tab.texts(css(".shortlist .hint")).join("") }

fn exchanged_on(exchange: Day, weeks: Int) -> Chain {
  confirmed(Chain { ..easy_chain(), exchange, weeks }, march(1))
}

test "a split chain with a completed sale can no longer have a single day" {
  expect advice(open_with(already_sold()))
    == "The plan works as it stands. A single day is no longer possible, since a sale has completed."
}

test "a split chain is only advised to remove a pin, or go back to someone, if it has one" {
  var chain = must_buy_first()
  stands = "The plan works as it stands. A single day would mean"
  expect advice(open_with(chain)) == "{stands} going back to someone who has said no."
  chain.pin(0, march(19))
  chain.pin(1, march(12))
  for edit household in chain.households { household.refused = [] }
  expect advice(open_with(chain)) == "{stands} removing a pin."
}

test "a stuck chain is only advised to look further ahead below 26 weeks" {
  var chain = must_buy_first()
  chain.households[1].owed = 140_000
  expect advice(open_with(chain))
    == "{nothing_left} Try looking further ahead or going back to someone who has said no."
  expect advice(open_with(Chain { ..chain, weeks: 26 }))
    == "{nothing_left} Try going back to someone who has said no."
}

test "once 26 weeks from exchange have passed, she's told that it's the limit" {
  (weeks, end) = each((26, "Monday 1 February 2027"), (6, "Monday 14 September 2026"))
  tab = open_with(exchanged_on(days.of(2026, 8, 3), weeks))
  expect explanation(tab) == "The calendar ended on {end}. {at_the_limit}"
  expect advice(tab) == nothing_left and not tab.has_text(css("main"), "further ahead")
}

test "she's offered 26 weeks on the last day that they reach today, and not a day later" {
  tab = open_with(exchanged_on(days.of(2026, 8, 31), 6))
  expect explanation(tab)
    == "The calendar ended on Monday 12 October 2026. Move the exchange date, or look further ahead."
  tab.click("Look 26 weeks ahead")
  expect headline(tab) == "Everyone moves on Monday 1 March 2027"

  too_late = open_with(exchanged_on(days.of(2026, 8, 30), 6))
  expect explanation(too_late) == "The calendar ended on Sunday 11 October 2026. {at_the_limit}"
  expect too_late.count(css(".later")) == 0
  expect too_late.texts(css(".shortlist p")) == [nothing_left]
}

test "the offer of more weeks doesn't say that a plan for today means waiting" {
  tab = open_with(exchanged_on(days.of(2026, 11, 20), 6))
  expect tab.texts(css(".later p"))
    == ["Looking further ahead would help", "Everyone moves on Monday 1 March 2027."]
  expect advice(tab) == "{nothing_left} Try looking further ahead."
  tab.click("Look 15 weeks ahead")
  expect headline(tab) == "Everyone moves on Monday 1 March 2027"
}
