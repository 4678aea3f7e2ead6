import test_tabs { BrowserTab, css }
import ../model/chain { Chain }
import ../model/helpers { already_bought, confirmed, due_to_complete, easy_chain, february, march }
import ../page_helpers {
  asks_shown, explanation, headline, open_late_at_night, open_with, payments, wait_past_midnight,
}

with test_tabs

// Each completed sale that's named, followed by what conflicts with it.
fn named(tab: BrowserTab) -> List<Text> { tab.texts(css(".conflicts :is(p, li)")) }

const birch_row = "The sale of 1 Birch Row completed on Fri 26 Feb, which conflicts with:"
const cedar_way = "The sale of 2 Cedar Way completed on Fri 26 Feb, which conflicts with:"

test "a completed sale is named with each entry that conflicts, until they're all corrected" {
  var chain = due_to_complete()
  chain.households[0].availability.set_free(february(26), false)
  chain.households[0].mortgage_expiry = february(25)
  tab = open_with(chain)
  for answer in ["Exchanged", "Completed: 1 Birch Row"] { tab.click(answer) }
  expect headline(tab) == "No plan works yet" and tab.count(css(".option")) == 0
  days = "The days entered for Ann, which rule that day out."
  expect named(tab)
    == [birch_row, days, "The mortgage offer for Ann, whose last day is Thu 25 Feb."]

  tab.click("Edit Ann")
  tab.type(css("#expiry"), "2027-02-26")
  tab.click("Save")
  expect named(tab) == [birch_row, days]
  tab.click("Ann, Fri 26 Feb: Unavailable")
  expect named(tab) == []
  expect headline(tab) == "Two moving days: Friday 26 February and Monday 1 March"
}

test "a completed sale is named with the sale that had to complete first" {
  var chain = due_to_complete()
  chain.pin(0, none)
  chain.pin(1, february(26))
  tab = open_with(confirmed(chain, march(1)))
  expect headline(tab) == "No plan works yet" and tab.count(css(".option")) == 0
  expect named(tab) == [cedar_way, "The sale of 1 Birch Row, which had to complete first."]
}

// Ann bought on Tuesday and Bob on Friday. Each limit that bears on those sales is only just kept.
fn only_just() -> Chain {
  var chain = Chain { ..easy_chain(), exchange: february(15), weeks: 3 }
  chain.pin(0, february(23))
  chain.pin(1, february(26))
  for who, notice in [8, 8, 11] { chain.households[who].notice_days = notice }
  for who, expiry in [february(23), february(26), march(1)] {
    chain.households[who].mortgage_expiry = expiry
  }

  for who in 1..=2 { chain.households[who].max_nights = 3 }
  chain
}

type Slip =
  | exchange
  | weeks
  | weekend
  | buyer_days
  | seller_days
  | buyer_notice
  | seller_notice
  | offer
  | nights
  | order

test "each kind of entry is named once it's a day out, and no other is" {
  set_time_limit(2m)
  var chain = only_just()
  tuesday = "The sale of 1 Birch Row completed on Tue 23 Feb, which conflicts with:"
  expected: List<Text> = match each(Slip.all) {
    :exchange => {
      for edit household in chain.households { household.notice_days = 0 }
      chain.set_exchange(february(24))
      [tuesday, "The exchange date, Wed 24 Feb, which is later."]
    }
    :weeks => {
      chain.set_exchange(february(11))
      chain.weeks = 2
      [cedar_way, "The weeks to look ahead, which end on Thu 25 Feb."]
    }
    :weekend => {
      for who in 1..=2 { chain.households[who].max_nights = 4 }
      chain.households[1].mortgage_expiry = none
      chain.pin(1, february(27))
      [cedar_way.replace("Fri 26", "Sat 27"), "The calendar, since that isn’t a working day."]
    }
    :buyer_days => {
      chain.households[1].availability.set_free(february(26), false)
      [cedar_way, "The days entered for Bob, which rule that day out."]
    }
    :seller_days => {
      chain.households[2].availability.set_free(february(26), false)
      [cedar_way, "The days entered for Cat, which rule that day out."]
    }
    :buyer_notice => {
      chain.households[0].notice_days = 9
      [tuesday, "The notice for Ann, which runs until Wed 24 Feb."]
    }
    :seller_notice => {
      chain.households[2].notice_days = 12
      [cedar_way, "The notice for Cat, which runs until Sat 27 Feb."]
    }
    :offer => {
      chain.households[1].mortgage_expiry = february(25) - 365
      [cedar_way, "The mortgage offer for Bob, whose last day is Wed 25 Feb 2026."]
    }
    :nights => {
      chain.households[1].max_nights = 2
      [cedar_way, "The nights that Bob will rent, since the limit is 2 and the gap was 3."]
    }
    :order => {
      chain.households[0].mortgage_expiry = none
      chain.pin(0, march(1))
      [cedar_way, "The sale of 1 Birch Row, which had to complete first."]
    }
  }

  tab = open_with(confirmed(chain, march(1)))
  expect named(tab) == expected and tab.count(css(".option, .payments tr")) == 0
  expect tab.has_text(css(".shortlist"), "Nobody is asked to give way over a completed sale.")
}

test "nothing is named if the limits are just kept, or only stop a sale that's still to come" {
  var chain = confirmed(only_just(), march(1))
  tab = open_with(chain)
  expect named(tab) == [] and headline(tab).starts_with("3 moving days")

  // Cat has sold, so her offer and her nights only bear on her purchase.
  chain.households[2].mortgage_expiry = february(25)
  chain.households[2].max_nights = 0
  stuck = open_with(chain)
  expect named(stuck) == [] and stuck.texts(css(".option:first-of-type strong")) == ["Cat", "Cat"]
}

test "a conflict is named while another question is still open, and in print" {
  var chain = due_to_complete()
  chain.households[0].mortgage_expiry = february(25)
  tab = open_with(chain)
  expect named(tab) == []
  tab.click("Completed: 1 Birch Row")
  tab.set_printing(true)
  expect headline(tab) == "Confirm what has happened" and tab.is_visible(birch_row)
  expect named(tab) == [birch_row, "The mortgage offer for Ann, whose last day is Thu 25 Feb."]
}

test "a covered household's completed purchase doesn't conflict with its sale's being later" {
  tab = open_with(already_bought())
  expect named(tab) == [] and explanation(tab).contains("Bob would own both homes for 3 nights.")
  expect payments(tab) == [
    "1 Fri 26 Feb Paid Bob Cat 2 Cedar Way £400,000 £150,000 borrowed by Bob Nothing",
    "2 Mon 1 Mar Ann Bob 1 Birch Row £300,000 £150,000 repaid by Bob Nothing",
  ]
}

test "more nights with both homes are asked for until the sale completes, and then they're named" {
  var chain = already_bought()
  chain.households[1].max_overlap = 2
  tab = open_late_at_night(chain)
  expect headline(tab) == "No plan works yet" and named(tab) == []
  expect asks_shown(tab) == ["Bob Own both homes for 3 nights The limit is 2 nights at present."]

  tab.click("1 Birch Row, Mon 1 Mar: Wouldn’t work")
  wait_past_midnight()
  tab.click("Completed: 1 Birch Row")
  expect tab.count(css(".option")) == 0
    and named(tab) == [
      "The sale of 1 Birch Row completed on Mon 1 Mar, which conflicts with:",
      "The nights that Bob will own both homes, since the limit is 2 and the gap was 3.",
    ]
}

test "nobody is asked for a loan on a completed purchase" {
  var chain = already_bought()
  chain.households[1].max_loan = 149_999
  tab = open_with(chain)
  expect headline(tab) == "No plan works yet" and tab.count(css(".option")) == 0
  expect named(tab) == [cedar_way, "The sale of 1 Birch Row, which had to complete first."]
}
