import test_tabs { css, open_tab }
import ../model/helpers { already_sold, easy_chain, march }
import ../page_helpers { headline, move_last_up, names, open_with, pins, saved_chain }

with test_tabs

test "notice runs from the exchange date, and a longer calendar can find a plan" {
  var chain = easy_chain()
  chain.households[2].notice_days = 21
  tab = open_with(chain)
  expect headline(tab) == "No plan works yet"
  tab.click(css(".details"))
  tab.type(css("#exchange"), "2027-03-03")
  tab.type(css("#weeks"), "3")
  tab.click("Save")
  expect headline(tab) == "Everyone moves on Wednesday 24 March 2027"
  expect tab.texts(css(".details")) == ["Exchange Wed 3 Mar · 3 weeks"]
}

test "a half-filled form isn't saved" {
  tab = open_with(easy_chain())
  tab.click(css(".details"))
  tab.type(css("#weeks"), "")
  tab.click("Save")
  expect tab.texts(css("dialog .alert")) == ["Say how many weeks to look ahead."]
  tab.type(css("#exchange"), "")
  tab.click("Save")
  expect tab.texts(css("dialog .alert")) == ["Enter the exchange date."]
}

test "the details aren't saved over another tab's change" {
  (first, second) = (open_with(already_sold()), open_tab("/"))
  first.click(css(".details"))
  second.click("Pin all dates")
  first.type(css("#weeks"), "8")
  first.click("Save")
  expect first.texts(css("dialog .alert"))
    == ["This chain has been changed in another tab. Cancel, and try again."]
  expect saved_chain(first)?.weeks == 6 and pins(second) == ["Fri 26 Feb", "Mon 1 Mar"]
}

test "reordering keeps the pins that still apply, and warns of an offer that no longer does" {
  var chain = easy_chain()
  chain.households[2].mortgage_expiry = march(9)
  tab = open_with(chain)
  tab.click("Pin all dates")
  expect tab.count(css(".loose-end")) == 0
  tab.click(css(".details"))
  move_last_up(tab)
  tab.click("Save")
  expect names(tab) == ["Ann", "Bob", "Dev", "Cat"] and pins(tab).size == 1
  expect tab.has_text(css(".loose-end"), "The mortgage offer for Cat isn’t being checked")
}

test "a first buyer who has a home to sell is warned about" {
  var chain = easy_chain()
  chain.remove(0, march(1))
  expect open_with(chain).has_text(css(".loose-end"), "Nobody here buys from Bob")
}
