// What the page shows when a household's figures are known.
import test_tabs { BrowserTab, css }
import ./model/helpers { buying_first }
import ./page_helpers { headline, open_with }

with test_tabs

fn shortfalls(tab: BrowserTab) -> List<Text> { tab.texts(css(".shortfall")) }

fn enter(tab: BrowserTab, name: Str, field: Str, typed: Str) {
  tab.click("Edit {name}")
  tab.type(css(field), typed)
  tab.click("Save")
}

test "everyone who's short is named, in print too, and that doesn't stop the usual order" {
  var chain = buying_first()
  chain.households[1].owed = 150_001
  tab = open_with(chain)
  expect headline(tab) == "No plan works yet" and shortfalls(tab) == ["Bob is short by £1."]

  enter(tab, "Ann", "#notice", "0")
  enter(tab, "Ann", "#own-money", "290,000")
  expect headline(tab) == "Everyone moves on Monday 1 March 2027"
  tab.set_printing(true)
  expect shortfalls(tab) == ["Ann is short by £10,000.", "Bob is short by £1."]
  expect tab.is_visible("Ann is short by £10,000.")
}

test "the largest amounts that can be typed are added up exactly" {
  var chain = buying_first()
  edit bob = chain.households[1]
  (bob.own_money, bob.price, bob.owed) = (0, 0, Int.max_value())
  chain.households[2].price = Int.max_value()
  expect shortfalls(open_with(chain)) == ["Bob is short by £18,446,744,073,709,551,614."]
}
