// What the page says when there's no plan, and money is why a household can't buy first.
import test_tabs { BrowserTab, css }
import ./model/chain { Chain }
import ./model/helpers { already_bought, must_buy_first }
import ./page_helpers { enter, headline, open_with }

with test_tabs

fn reasons(tab: BrowserTab) -> List<Text> { tab.texts(css(".hindrance")) }

fn because(reason: Str) -> List<Text> { ["Bob can’t buy first, because {reason}."] }

fn lacks(amount: Str) -> List<Text> {
  because("they lack {amount} to afford it, including any cost of buying first")
}

test "each blank figure is named" {
  set_time_limit(2m)
  tab = open_with(must_buy_first())
  enter(tab, "Bob", "#owed", "")
  expect headline(tab) == "No plan works yet"
  expect reasons(tab) == because("what they owe on their home is blank")
  tab.click("Edit Cat")
  tab.type("Sale price (£)", "")
  tab.click("Save")
  expect reasons(tab) == because("what they owe on their home and the sale price for Cat are blank")
}

test "their own money and their own sale price are named too" {
  var chain = must_buy_first()
  (chain.households[1].own_money, chain.households[1].price) = (none, none)
  expect reasons(open_with(chain))
    == because("their money without their sale and their own sale price are blank")
}

test "someone who can't afford the cost is told how much they lack, and isn't called short" {
  var chain = must_buy_first()
  chain.households[1].owed = 140_000
  tab = open_with(chain)
  expect reasons(tab) == lacks("£10,000") and tab.count(css(".shortfall")) == 0
  tab.set_printing(true)
  expect tab.is_visible(lacks("£10,000")[0])
}

test "a loan that's too small is given with the one that's needed, which is still asked for" {
  var chain = must_buy_first()
  chain.households[1].max_loan = 169_999
  tab = open_with(chain)
  expect reasons(tab) == because("they need a loan of £170,000 and have £169,999 agreed")
  expect tab.texts(css(".request span")) == ["Get a bridging loan of £170,000"]
}

test "no reason is given when there's a plan, even if it's one in which they can't buy first" {
  var chain = must_buy_first()
  chain.households[1].owed = 130_000
  if each(false, true) {
    (chain.households[0].notice_days, chain.households[1].owed) = (0, 140_000)
  }

  tab = open_with(chain)
  expect headline(tab) != "No plan works yet" and reasons(tab) == []
}

test "no reason is given for someone who has no nights with both homes agreed" {
  var chain = must_buy_first()
  (chain.households[1].owed, chain.households[1].max_overlap) = (140_000, 0)
  tab = open_with(chain)
  expect headline(tab) == "No plan works yet" and reasons(tab) == []
}

fn bought_at_a_cost(cost: Int) -> Chain {
  var chain = already_bought()
  (chain.households[1].buying_first_cost, chain.households[1].max_loan) = (cost, 170_000)
  chain
}

test "a completed purchase that isn't covered is explained, whatever nights are agreed" {
  var chain = bought_at_a_cost(20_001)
  chain.households[1].max_overlap = each(7, 0)
  tab = open_with(chain)
  expect reasons(tab) == because("they need a loan of £170,001 and have £170,000 agreed")
  expect tab.texts(css(".conflicts li"))
    == ["The sale of 1 Birch Row, which had to complete first."]
}

test "someone who's short is named as short, and what they lack includes the cost" {
  var chain = bought_at_a_cost(20_000)
  chain.households[1].price = 249_000
  tab = open_with(chain)
  expect reasons(tab) == lacks("£21,000")
  expect tab.texts(css(".shortfall")) == ["Bob is short by £1,000."]
}

test "a reason is given while a question is open, as a conflict is" {
  tab = open_with(Chain { ..bought_at_a_cost(20_001), confirmed_exchange: none })
  expect headline(tab) == "Confirm what has happened"
  expect reasons(tab) == because("they need a loan of £170,001 and have £170,000 agreed")
}
