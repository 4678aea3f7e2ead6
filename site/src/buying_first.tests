// What the page shows when a household's figures are known.
import test_tabs { BrowserTab, css }
import ./model/chain { Chain, Household }
import ./model/helpers { buying_first, must_buy_first }
import ./page_helpers {
  downloaded, enter, explanation, headline, open_as_colleague, open_with, saved_chain,
}

with test_tabs

fn shortfalls(tab: BrowserTab) -> List<Text> { tab.texts(css(".shortfall")) }

const two_days = "Two moving days: Friday 12 March and Friday 19 March"

test "the page says who would own both homes and who would rent, and tells them apart" {
  var chain = buying_first()
  tab = open_with(chain)
  expect headline(tab) == two_days and shortfalls(tab) == []
  expect explanation(tab)
    == "No single day suits everyone, but the gap can be bridged. Bob would own both homes for 7 nights."

  chain.households[2].max_nights = 7
  chain.households.push(Household { name: "Dev", price: 500_000, notice_days: 18 })
  longer = open_with(chain)
  expect headline(longer) == two_days
  expect explanation(longer)
    .contains("Bob would own both homes for 7 nights and Cat would rent for 7 nights.")
  expect longer.texts(css(".plot:has(.owning-both)")) == ["Bob 1 Birch Row Both homes for 7 nights"]
  expect longer.texts(css(".plot:has(.bridging)")) == ["Cat 2 Cedar Way Renting for 7 nights"]
  expect longer.texts(css(".lane:has(.overlap) strong")) == ["Bob"]
  expect longer.texts(css(".lane:has(.wait) strong")) == ["Cat"]
}

test "the loan is listed just while the plan needs one, as the figures are changed and undone" {
  tab = open_with(buying_first())
  enter(tab, "Bob", "#own-money", "400,000")
  expect headline(tab) == two_days and not tab.has_text(css(".payments"), "loan")
  tab.click("Undo")
  expect tab.has_text(css(".payments"), "£150,000 borrowed by Bob")
  enter(tab, "Bob", "#owed", "")
  expect headline(tab) == "No plan works yet" and tab.count(css(".owning-both, .shortfall")) == 0
}

test "everyone who's short is named, in print too, and that doesn't stop the usual order" {
  var chain = buying_first()
  chain.households[1].owed = 150_001
  tab = open_with(chain)
  expect headline(tab) == "No plan works yet" and shortfalls(tab) == ["Bob is short by £1."]

  enter(tab, "Ann", "#notice", "0")
  enter(tab, "Ann", "#own-money", "290,000")
  expect headline(tab) == "Everyone moves on Monday 1 March 2027"
  tab.set_printing(true)
  expect shortfalls(tab) == ["Ann is short by £10,000.", "Bob is short by £1."]
  expect tab.is_visible("Ann is short by £10,000.")
}

test "the largest amounts that can be typed are added up exactly" {
  var chain = buying_first()
  edit bob = chain.households[1]
  (bob.own_money, bob.price, bob.owed) = (0, 0, Int.max_value())
  chain.households[2].price = Int.max_value()
  expect shortfalls(open_with(chain)) == ["Bob is short by £18,446,744,073,709,551,614."]
}

fn requests(tab: BrowserTab) -> List<Text> { tab.texts(css(".request p")) }

fn yet_to_agree() -> Chain {
  var chain = must_buy_first(cost: 0)
  (chain.households[1].max_loan, chain.households[1].max_overlap) = (0, 0)
  chain
}

test "a request for a loan and for nights with both homes is previewed and copied" {
  tab = open_with(yet_to_agree())
  expect tab.count(css(".option")) == 1
  tab.hover("Agreed: option 1")
  expect tab.texts(css(".trial .moving b")) == ["12", "19"]
  expect tab.texts(css(".asked:has(.overlap) .label")) == ["Bob Both homes for 7 nights"]
  outcome = "{two_days}. Bob would own both homes for 7 nights."
  expect tab.texts(css(".outcome")) == [outcome]
  tab.click("Copy request: option 1")
  expect tab.copied() == """
    Could the following be agreed?

    - Bob: Get a bridging loan of £150,000. No loan is agreed at present.
    - Bob: Own both homes for 7 nights. No nights with both homes are agreed at present.

    If so: {outcome}
    """
}

test "a no to the loan or to the nights is saved by itself, and leaves nothing to ask" {
  tab = open_with(yet_to_agree())
  for at, refusal in ["Bob won’t borrow", "Bob won’t own both homes"] {
    tab.click(css(".request:nth-of-type({at + 1}) button"))
    expect requests(tab) == []
    tab.click("Ask again: {refusal} beyond what’s agreed")
    expect saved_chain(tab) == yet_to_agree()
  }
}

test "an agreed loan and nights are kept, and a higher price needs a larger loan" {
  set_time_limit(2m)
  tab = open_with(yet_to_agree())
  tab.click("Agreed: option 1")
  tab.reload()
  expect headline(tab) == two_days and saved_chain(tab) == must_buy_first(cost: 0)

  other = open_as_colleague(downloaded(tab))
  expect headline(other) == two_days

  tab.click("Edit Cat")
  tab.type("Sale price (£)", "410,000")
  tab.click("Save")
  expect headline(tab) == "No plan works yet"
  expect requests(tab)
    == ["Bob Get a bridging loan of £160,000 A loan of £150,000 is agreed at present."]
}

test "someone who buys first is asked to shorten their notice to that purchase" {
  var chain = must_buy_first(cost: 0)
  chain.households[1].notice_days = 14
  tab = open_with(chain)
  expect headline(tab) == "No plan works yet"
  expect requests(tab) == ["Bob Shorten notice to 11 days It’s 14 days at present."]
  tab.click("Agreed: option 1")
  expect headline(tab) == two_days
}
