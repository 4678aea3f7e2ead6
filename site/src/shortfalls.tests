// Who the page names as short of money.
import test_tabs { css }
import ./model/helpers { buying_first, buying_first_at_a_cost }
import ./page_helpers { enter, headline, open_with, shortfalls }

with test_tabs

test "everyone who's short is named, in print too, and that doesn't stop the usual order" {
  var chain = buying_first()
  chain.households[1].owed = 150_001
  tab = open_with(chain)
  expect headline(tab) == "No plan works yet" and shortfalls(tab) == ["Bob is short by £1."]

  enter(tab, "Ann", "#notice", "0")
  enter(tab, "Ann", "#own-money", "290,000")
  expect headline(tab) == "Everyone moves on Monday 1 March 2027"
  tab.set_printing(true)
  expect shortfalls(tab) == ["Ann is short by £10,000.", "Bob is short by £1."]
  expect tab.is_visible("Ann is short by £10,000.")
}

test "a household that moves in one day isn't charged, and its shortfall leaves out the cost" {
  var chain = buying_first_at_a_cost()
  chain.households[0].notice_days = 0
  tab = open_with(chain)
  one_day = "Everyone moves on Monday 1 March 2027"
  expect headline(tab) == one_day and shortfalls(tab) == []
  expect not tab.has_text(css("main"), "cost") and not tab.has_text(css(".payments"), "loan")
  enter(tab, "Bob", "#owed", "150,001")
  expect headline(tab) == one_day and shortfalls(tab) == ["Bob is short by £1."]
}

test "the largest amounts that can be typed are added up exactly" {
  var chain = buying_first()
  edit bob = chain.households[1]
  (bob.own_money, bob.price, bob.owed) = (0, 0, Int.max_value())
  chain.households[2].price = Int.max_value()
  expect shortfalls(open_with(chain)) == ["Bob is short by £18,446,744,073,709,551,614."]
}
