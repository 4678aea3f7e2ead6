// What the page shows of a household that buys before it sells. The tests are grouped by rule: who
// may buy first, what it costs, why someone can't, and what they can be asked for. The rows of
// payments and the calendar's line are tested beside their views.
import test_tabs { BrowserTab, css }
import ./model/chain { Chain, Household }
import ./model/helpers {
  already_bought, away_on, buying_first, buying_first_at_a_cost, march, must_buy_first, only_on,
}
import ./page_helpers {
  asks_shown, downloaded, enter, explanation, headline, open_as_colleague, open_with, payments,
  reasons, saved_chain, shortfalls,
}

with test_tabs

const two_days = "Two moving days: Friday 12 March and Friday 19 March"
const bridged = "No single day suits everyone, but the gap can be bridged."
const at_a_cost = "Bob would own both homes for 7 nights at a cost of £20,000."

fn with_loan(amount: Str) -> List<Text> {
  [
    "1 Fri 12 Mar Bob Cat 2 Cedar Way £400,000 {amount} borrowed by Bob Nothing",
    "2 Fri 19 Mar Ann Bob 1 Birch Row £300,000 {amount} repaid by Bob Nothing",
  ]
}

fn expect_bob_buys_first(tab: BrowserTab) {
  expect headline(tab) == two_days and explanation(tab) == "{bridged} {at_a_cost}"
  expect payments(tab) == with_loan("£170,000")
}

// Bob has already bought, and has a loan of £170,000 agreed.
fn bought_at_a_cost(cost: Int) -> Chain {
  var chain = already_bought()
  (chain.households[1].buying_first_cost, chain.households[1].max_loan) = (cost, 170_000)
  chain
}

// Who may buy first, and the loan that they need.

test "the page says who would own both homes and who would rent, and tells them apart" {
  var chain = buying_first()
  tab = open_with(chain)
  expect headline(tab) == two_days and shortfalls(tab) == []
  expect explanation(tab)
    == "No single day suits everyone, but the gap can be bridged. Bob would own both homes for 7 nights."

  chain.households[2].max_nights = 7
  chain.households.push(Household { name: "Dev", price: 500_000, notice_days: 18 })
  longer = open_with(chain)
  expect headline(longer) == two_days
  expect explanation(longer)
    .contains("Bob would own both homes for 7 nights and Cat would rent for 7 nights.")
  expect longer.texts(css(".plot:has(.owning-both)")) == ["Bob 1 Birch Row Both homes for 7 nights"]
  expect longer.texts(css(".plot:has(.bridging)")) == ["Cat 2 Cedar Way Renting for 7 nights"]
  expect longer.texts(css(".lane:has(.overlap) strong")) == ["Bob"]
  expect longer.texts(css(".lane:has(.wait) strong")) == ["Cat"]
}

test "the loan is listed just while the plan needs one, as the figures are changed and undone" {
  tab = open_with(buying_first())
  enter(tab, "Bob", "#own-money", "400,000")
  expect headline(tab) == two_days and not tab.has_text(css(".payments"), "loan")
  tab.click("Undo")
  expect tab.has_text(css(".payments"), "£150,000 borrowed by Bob")
  enter(tab, "Bob", "#owed", "")
  expect headline(tab) == "No plan works yet" and tab.count(css(".owning-both, .shortfall")) == 0
}

test "their own money can meet the cost, and a pound less needs a loan of £1" {
  set_time_limit(2m)
  var chain = buying_first_at_a_cost()
  (chain.households[1].own_money, chain.households[1].max_loan) = (420_000, 0)
  tab = open_with(chain)
  expect headline(tab) == two_days and explanation(tab) == "{bridged} {at_a_cost}"
  expect payments(tab).size == 2 and not tab.has_text(css(".payments"), "loan")
  enter(tab, "Bob", "#own-money", "419,999")
  expect headline(tab) == "No plan works yet"
  enter(tab, "Bob", "#loan", "1")
  expect headline(tab) == two_days and payments(tab) == with_loan("£1")
}

test "someone whose sale couldn't repay the larger loan doesn't buy first, and isn't called short" {
  var chain = buying_first_at_a_cost()
  chain.households[1].owed = 140_000
  tab = open_with(chain)
  expect headline(tab) == "No plan works yet" and shortfalls(tab) == []
  expect tab.texts(css(".request p span"))
    == ["Shorten notice to 11 days", "Get the mortgage offer extended to Fri 19 Mar"]
}

test "a household rents if it's only the cost that would need a loan" {
  var chain = buying_first_at_a_cost()
  chain.households[0] = Household { name: "Ann", availability: only_on([12]) }
  chain.households[2].availability = only_on([11, 19])
  edit bob = chain.households[1]
  (bob.own_money, bob.mortgage_expiry, bob.max_nights) = (400_000, none, 7)
  tab = open_with(chain)
  expect headline(tab) == two_days and explanation(tab) == "{bridged} Bob would rent for 7 nights."
  expect not tab.has_text(css("main"), "cost") and not tab.has_text(css(".payments"), "loan")

  enter(tab, "Bob", "#cost", "0")
  expect headline(tab) == "Two moving days: Thursday 11 March and Friday 12 March"
  expect explanation(tab) == "{bridged} Bob would own both homes for 1 night."
}

// What buying first costs.

test "the cost is given below the headline, and is in the loan but not in the price" {
  expect_bob_buys_first(open_with(buying_first_at_a_cost()))
}

test "an offer to look further ahead gives the cost of the plan that it promises" {
  tab = open_with(Chain { ..buying_first_at_a_cost(), weeks: 2 })
  expect tab.has_text(css(".later"), "{two_days}. {at_a_cost}")
}

test "a completed purchase shows the loan that met its cost" {
  tab = open_with(bought_at_a_cost(20_000))
  expect tab.count(css(".conflicts")) == 0
  expect payments(tab) == [
    "1 Fri 26 Feb Paid Bob Cat 2 Cedar Way £400,000 £170,000 borrowed by Bob Nothing",
    "2 Mon 1 Mar Ann Bob 1 Birch Row £300,000 £170,000 repaid by Bob Nothing",
  ]
}

test "a cost for the first or the last household changes nothing" {
  var chain = buying_first_at_a_cost()
  chain.households[each(0, 2)].buying_first_cost = 5000
  expect_bob_buys_first(open_with(chain))
}

test "clearing the cost leaves the dates and shrinks the loan, until that's undone" {
  tab = open_with(buying_first_at_a_cost())
  enter(tab, "Bob", "#cost", "")
  expect headline(tab) == two_days and payments(tab) == with_loan("£150,000")
  expect explanation(tab) == "{bridged} Bob would own both homes for 7 nights."
  tab.click("Undo")
  expect_bob_buys_first(tab)
}

test "a reload or a downloaded copy keeps the cost" {
  set_time_limit(2m)
  var chain = buying_first_at_a_cost()
  chain.households[1].buying_first_cost = 0
  tab = open_with(chain)
  enter(tab, "Bob", "#cost", "20,000")
  tab.reload()
  expect_bob_buys_first(tab)

  other = open_as_colleague(downloaded(tab))
  expect_bob_buys_first(other)
}

// Why a household can't buy first.

fn because(reason: Str) -> List<Text> { ["Bob can’t buy first, because {reason}."] }

fn lacks(amount: Str) -> List<Text> {
  because("they lack {amount} to afford it, including any cost of buying first")
}

test "each blank figure is named" {
  set_time_limit(2m)
  tab = open_with(must_buy_first())
  enter(tab, "Bob", "#owed", "")
  expect headline(tab) == "No plan works yet"
  expect reasons(tab) == because("what they owe on their home is blank")
  tab.click("Edit Cat")
  tab.type("Sale price (£)", "")
  tab.click("Save")
  expect reasons(tab) == because("what they owe on their home and the sale price for Cat are blank")
}

test "their own money and their own sale price are named too" {
  var chain = must_buy_first()
  (chain.households[1].own_money, chain.households[1].price) = (none, none)
  expect reasons(open_with(chain))
    == because("their money without their sale and their own sale price are blank")
}

test "each household has its own reason, from the bottom of the chain up" {
  tab = open_with(Chain {
    ..buying_first(),
    households: [
      Household { name: "Ann", notice_days: 18 },
      Household { name: "Bob", mortgage_expiry: march(12), max_overlap: 7 },
      Household { name: "Cat", own_money: 100_000, owed: 0, max_overlap: 7 },
      Household { name: "Dev", price: 500_000 },
    ],
  })

  expect headline(tab) == "No plan works yet"
  expect reasons(tab) == [
    "Bob can’t buy first, because their money without their sale, what they owe on their home, their own sale price and the sale price for Cat are blank.",
    "Cat can’t buy first, because their own sale price is blank.",
  ]
}

test "someone who can't afford the cost is told how much they lack, and isn't called short" {
  var chain = must_buy_first()
  chain.households[1].owed = 140_000
  tab = open_with(chain)
  expect reasons(tab) == lacks("£10,000") and shortfalls(tab) == []
  tab.set_printing(true)
  expect tab.is_visible(lacks("£10,000")[0])
}

test "someone who's short is named as short, and what they lack includes the cost" {
  var chain = bought_at_a_cost(20_000)
  chain.households[1].price = 249_000
  tab = open_with(chain)
  expect reasons(tab) == lacks("£21,000")
  expect shortfalls(tab) == ["Bob is short by £1,000."]
}

test "a loan that's too small is given with the one that's needed, which is still asked for" {
  var chain = must_buy_first()
  chain.households[1].max_loan = 169_999
  tab = open_with(chain)
  expect reasons(tab) == because("they need a loan of £170,000 and have £169,999 agreed")
  expect tab.texts(css(".request span")) == ["Get a bridging loan of £170,000"]
}

test "a completed purchase that isn't covered is explained, whatever nights are agreed" {
  var chain = bought_at_a_cost(20_001)
  chain.households[1].max_overlap = each(7, 0)
  tab = open_with(chain)
  expect reasons(tab) == because("they need a loan of £170,001 and have £170,000 agreed")
  expect tab.texts(css(".conflicts li"))
    == ["The sale of 1 Birch Row, which had to complete first."]
}

test "a reason is given while a question is open, as a conflict is" {
  tab = open_with(Chain { ..bought_at_a_cost(20_001), confirmed_exchange: none })
  expect headline(tab) == "Confirm what has happened"
  expect reasons(tab) == because("they need a loan of £170,001 and have £170,000 agreed")
}

test "no reason is given when there's a plan, even if it's one in which they can't buy first" {
  var chain = must_buy_first()
  chain.households[1].owed = 130_000
  if each(false, true) {
    (chain.households[0].notice_days, chain.households[1].owed) = (0, 140_000)
  }

  tab = open_with(chain)
  expect headline(tab) != "No plan works yet" and reasons(tab) == []
}

test "no reason is given for someone who has no nights with both homes agreed" {
  var chain = must_buy_first()
  (chain.households[1].owed, chain.households[1].max_overlap) = (140_000, 0)
  tab = open_with(chain)
  expect headline(tab) == "No plan works yet" and reasons(tab) == []
}

// What a household can be asked for, so that it can buy first.

// Bob has to buy first, and has agreed no loan and no nights with both homes.
fn yet_to_agree() -> Chain {
  var chain = must_buy_first(cost: 0)
  (chain.households[1].max_loan, chain.households[1].max_overlap) = (0, 0)
  chain
}

test "a request for a loan and for nights with both homes is previewed and copied" {
  tab = open_with(yet_to_agree())
  expect tab.count(css(".option")) == 1
  tab.hover("Agreed: option 1")
  expect tab.texts(css(".trial .moving b")) == ["12", "19"]
  expect tab.texts(css(".asked:has(.overlap) .label")) == ["Bob Both homes for 7 nights"]
  outcome = "{two_days}. Bob would own both homes for 7 nights."
  expect tab.texts(css(".outcome")) == [outcome]
  tab.click("Copy request: option 1")
  expect tab.copied() == """
    Could the following be agreed?

    - Bob: Get a bridging loan of £150,000. No loan is agreed at present.
    - Bob: Own both homes for 7 nights. No nights with both homes are agreed at present.

    If so: {outcome}
    """
}

test "a concession asks for a loan that meets the cost, and its outcome and request give the cost" {
  var chain = must_buy_first()
  chain.households[1].max_loan = 169_999
  tab = open_with(chain)
  expect headline(tab) == "No plan works yet"
  expect asks_shown(tab)
    == ["Bob Get a bridging loan of £170,000 A loan of £169,999 is agreed at present."]
  expect tab.texts(css(".outcome")) == ["{two_days}. {at_a_cost}"]
  tab.click("Copy request: option 1")
  expect tab.copied() == """
    Could the following be agreed?

    - Bob: Get a bridging loan of £170,000. A loan of £169,999 is agreed at present.

    If so: {two_days}. {at_a_cost}
    """

  tab.click("Agreed: option 1")
  expect_bob_buys_first(tab)
}

test "a no to the loan or to the nights is saved by itself, and leaves nothing to ask" {
  tab = open_with(yet_to_agree())
  for at, refusal in ["Bob won’t borrow", "Bob won’t own both homes"] {
    tab.click(css(".request:nth-of-type({at + 1}) button"))
    expect asks_shown(tab) == []
    tab.click("Ask again: {refusal} beyond what’s agreed")
    expect saved_chain(tab) == yet_to_agree()
  }
}

test "an agreed loan and nights are kept, and a higher price needs a larger loan" {
  set_time_limit(2m)
  tab = open_with(yet_to_agree())
  tab.click("Agreed: option 1")
  tab.reload()
  expect headline(tab) == two_days and saved_chain(tab) == must_buy_first(cost: 0)

  other = open_as_colleague(downloaded(tab))
  expect headline(other) == two_days

  tab.click("Edit Cat")
  tab.type("Sale price (£)", "410,000")
  tab.click("Save")
  expect headline(tab) == "No plan works yet"
  expect asks_shown(tab)
    == ["Bob Get a bridging loan of £160,000 A loan of £150,000 is agreed at present."]
}

test "someone who buys first is asked to shorten their notice to that purchase" {
  var chain = must_buy_first(cost: 0)
  chain.households[1].notice_days = 14
  tab = open_with(chain)
  expect headline(tab) == "No plan works yet"
  expect asks_shown(tab) == ["Bob Shorten notice to 11 days It’s 14 days at present."]
  tab.click("Agreed: option 1")
  expect headline(tab) == two_days
}

test "a household's asks go from its sale to its notice to its purchase, in a copied request too" {
  var chain = buying_first_at_a_cost()
  chain.households[0] = Household { name: "Ann", availability: only_on([19]), refused: [:dates] }
  (chain.households[2].availability, chain.households[2].refused) = (only_on([12]), [:dates])
  edit bob = chain.households[1]
  (bob.availability, bob.notice_days, bob.mortgage_expiry) = (away_on([12, 19]), 14, march(10))
  (bob.max_loan, bob.max_overlap) = (0, 0)
  tab = open_with(chain)
  expect tab.count(css(".option")) == 1
  expected = [
    ("Be free to move on Fri 19 Mar", "That day is ruled out at present."),
    ("Shorten notice to 11 days", "It’s 14 days at present."),
    ("Be free to move on Fri 12 Mar", "That day is ruled out at present."),
    ("Get a bridging loan of £170,000", "No loan is agreed at present."),
    ("Own both homes for 7 nights", "No nights with both homes are agreed at present."),
    ("Get the mortgage offer extended to Fri 12 Mar", "Its last day is Wed 10 Mar."),
  ]

  expect asks_shown(tab) == expected.map(((what, at_present)) => "Bob {what} {at_present}")
  tab.click("Copy request: option 1")
  lines = expected.map(((what, at_present)) => "- Bob: {what}. {at_present}").join("\n")
  expect tab.copied()
    == "Could the following be agreed?\n\n{lines}\n\nIf so: {two_days}. {at_a_cost}"
}
