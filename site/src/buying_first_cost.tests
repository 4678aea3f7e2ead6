// What the page shows when buying first has a cost.
import test_tabs { BrowserTab, css }
import ./model/chain { Chain, Household }
import ./model/helpers { already_bought, buying_first_at_a_cost, must_buy_first, only_on }
import ./page_helpers {
  downloaded, enter, explanation, headline, open_as_colleague, open_with, payments,
}

with test_tabs

const two_days = "Two moving days: Friday 12 March and Friday 19 March"
const bridged = "No single day suits everyone, but the gap can be bridged."
const at_a_cost = "Bob would own both homes for 7 nights at a cost of £20,000."

fn with_loan(amount: Str) -> List<Text> {
  [
    "1 Fri 12 Mar Bob Cat 2 Cedar Way £400,000 {amount} borrowed by Bob Nothing",
    "2 Fri 19 Mar Ann Bob 1 Birch Row £300,000 {amount} repaid by Bob Nothing",
  ]
}

fn expect_bob_buys_first(tab: BrowserTab) {
  expect headline(tab) == two_days and explanation(tab) == "{bridged} {at_a_cost}"
  expect payments(tab) == with_loan("£170,000")
}

test "the cost is given below the headline, and is in the loan but not in the price" {
  expect_bob_buys_first(open_with(buying_first_at_a_cost()))
}

test "a concession asks for a loan that meets the cost, and its outcome and request give the cost" {
  var chain = must_buy_first()
  chain.households[1].max_loan = 169_999
  tab = open_with(chain)
  expect headline(tab) == "No plan works yet"
  expect tab.texts(css(".request p"))
    == ["Bob Get a bridging loan of £170,000 A loan of £169,999 is agreed at present."]
  expect tab.texts(css(".outcome")) == ["{two_days}. {at_a_cost}"]
  tab.click("Copy request: option 1")
  expect tab.copied() == """
    Could the following be agreed?

    - Bob: Get a bridging loan of £170,000. A loan of £169,999 is agreed at present.

    If so: {two_days}. {at_a_cost}
    """

  tab.click("Agreed: option 1")
  expect_bob_buys_first(tab)
}

test "their own money can meet the cost, and a pound less needs a loan of £1" {
  set_time_limit(2m)
  var chain = buying_first_at_a_cost()
  (chain.households[1].own_money, chain.households[1].max_loan) = (420_000, 0)
  tab = open_with(chain)
  expect headline(tab) == two_days and explanation(tab) == "{bridged} {at_a_cost}"
  expect payments(tab).size == 2 and not tab.has_text(css(".payments"), "loan")
  enter(tab, "Bob", "#own-money", "419,999")
  expect headline(tab) == "No plan works yet"
  enter(tab, "Bob", "#loan", "1")
  expect headline(tab) == two_days and payments(tab) == with_loan("£1")
}

test "a household rents if it's only the cost that would need a loan" {
  var chain = buying_first_at_a_cost()
  chain.households[0] = Household { name: "Ann", availability: only_on([12]) }
  chain.households[2].availability = only_on([11, 19])
  edit bob = chain.households[1]
  (bob.own_money, bob.mortgage_expiry, bob.max_nights) = (400_000, none, 7)
  tab = open_with(chain)
  expect headline(tab) == two_days and explanation(tab) == "{bridged} Bob would rent for 7 nights."
  expect not tab.has_text(css("main"), "cost") and not tab.has_text(css(".payments"), "loan")

  enter(tab, "Bob", "#cost", "0")
  expect headline(tab) == "Two moving days: Thursday 11 March and Friday 12 March"
  expect explanation(tab) == "{bridged} Bob would own both homes for 1 night."
}

test "a household that moves in one day isn't charged, and its shortfall leaves out the cost" {
  var chain = buying_first_at_a_cost()
  chain.households[0].notice_days = 0
  tab = open_with(chain)
  one_day = "Everyone moves on Monday 1 March 2027"
  expect headline(tab) == one_day and tab.count(css(".shortfall")) == 0
  expect not tab.has_text(css("main"), "cost") and not tab.has_text(css(".payments"), "loan")
  enter(tab, "Bob", "#owed", "150,001")
  expect headline(tab) == one_day and tab.texts(css(".shortfall")) == ["Bob is short by £1."]
}

test "a reload or a downloaded copy keeps the cost" {
  set_time_limit(2m)
  var chain = buying_first_at_a_cost()
  chain.households[1].buying_first_cost = 0
  tab = open_with(chain)
  enter(tab, "Bob", "#cost", "20,000")
  tab.reload()
  expect_bob_buys_first(tab)

  other = open_as_colleague(downloaded(tab))
  expect_bob_buys_first(other)
}

test "clearing the cost leaves the dates and shrinks the loan, until that's undone" {
  tab = open_with(buying_first_at_a_cost())
  enter(tab, "Bob", "#cost", "")
  expect headline(tab) == two_days and payments(tab) == with_loan("£150,000")
  expect explanation(tab) == "{bridged} Bob would own both homes for 7 nights."
  tab.click("Undo")
  expect_bob_buys_first(tab)
}

test "a cost for the first or the last household changes nothing" {
  var chain = buying_first_at_a_cost()
  chain.households[each(0, 2)].buying_first_cost = 5000
  expect_bob_buys_first(open_with(chain))
}

test "a completed purchase shows the loan that met its cost" {
  var chain = already_bought()
  (chain.households[1].buying_first_cost, chain.households[1].max_loan) = (20_000, 170_000)
  tab = open_with(chain)
  expect tab.count(css(".conflicts")) == 0
  expect payments(tab) == [
    "1 Fri 26 Feb Paid Bob Cat 2 Cedar Way £400,000 £170,000 borrowed by Bob Nothing",
    "2 Mon 1 Mar Ann Bob 1 Birch Row £300,000 £170,000 repaid by Bob Nothing",
  ]
}

test "an offer to look further ahead gives the cost of the plan that it promises" {
  tab = open_with(Chain { ..buying_first_at_a_cost(), weeks: 2 })
  expect tab.has_text(css(".later"), "{two_days}. {at_a_cost}")
}

test "someone whose sale couldn't repay the larger loan doesn't buy first, and isn't called short" {
  var chain = buying_first_at_a_cost()
  chain.households[1].owed = 140_000
  tab = open_with(chain)
  expect headline(tab) == "No plan works yet" and tab.count(css(".shortfall")) == 0
  expect tab.texts(css(".request p span"))
    == ["Shorten notice to 11 days", "Get the mortgage offer extended to Fri 19 Mar"]
}
