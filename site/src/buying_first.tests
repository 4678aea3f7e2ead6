// What the page shows when a household's figures are known.
import test_tabs { BrowserTab, css }
import ./model/chain { Household }
import ./model/helpers { buying_first }
import ./page_helpers { headline, open_with }

with test_tabs

fn shortfalls(tab: BrowserTab) -> List<Text> { tab.texts(css(".shortfall")) }

fn enter(tab: BrowserTab, name: Str, field: Str, typed: Str) {
  tab.click("Edit {name}")
  tab.type(css(field), typed)
  tab.click("Save")
}

const two_days = "Two moving days: Friday 12 March and Friday 19 March"

test "the page says who would own both homes and who would rent, and tells them apart" {
  var chain = buying_first()
  tab = open_with(chain)
  expect headline(tab) == two_days and shortfalls(tab) == []
  expect tab.texts(css("hgroup p")) == [
    "No single day suits everyone, but the gap can be bridged. Bob would own both homes for 7 nights.",
  ]

  chain.households[2].max_nights = 7
  chain.households.push(Household { name: "Dev", price: 500_000, notice_days: 18 })
  longer = open_with(chain)
  expect headline(longer) == two_days
  expect longer.has_text(
    css("hgroup p"),
    "Bob would own both homes for 7 nights and Cat would rent for 7 nights.",
  )
  expect longer.texts(css(".plot:has(.owning-both)")) == ["Bob 1 Birch Row Both homes for 7 nights"]
  expect longer.texts(css(".plot:has(.bridging)")) == ["Cat 2 Cedar Way Renting for 7 nights"]
  expect longer.texts(css(".lane:has(.overlap) strong")) == ["Bob"]
  expect longer.texts(css(".lane:has(.wait) strong")) == ["Cat"]
}

test "everyone who's short is named, in print too, and that doesn't stop the usual order" {
  var chain = buying_first()
  chain.households[1].owed = 150_001
  tab = open_with(chain)
  expect headline(tab) == "No plan works yet" and shortfalls(tab) == ["Bob is short by £1."]

  enter(tab, "Ann", "#notice", "0")
  enter(tab, "Ann", "#own-money", "290,000")
  expect headline(tab) == "Everyone moves on Monday 1 March 2027"
  tab.set_printing(true)
  expect shortfalls(tab) == ["Ann is short by £10,000.", "Bob is short by £1."]
  expect tab.is_visible("Ann is short by £10,000.")
}

test "the largest amounts that can be typed are added up exactly" {
  var chain = buying_first()
  edit bob = chain.households[1]
  (bob.own_money, bob.price, bob.owed) = (0, 0, Int.max_value())
  chain.households[2].price = Int.max_value()
  expect shortfalls(open_with(chain)) == ["Bob is short by £18,446,744,073,709,551,614."]
}
