import test_tabs { BrowserTab, css }
import ../model/helpers { confirmed, due_to_complete, february, march }
import ../page_helpers { headline, open_with }

with test_tabs

// Each completed sale that's named, followed by what conflicts with it.
fn named(tab: BrowserTab) -> List<Text> { tab.texts(css(".conflicts :is(p, li)")) }

const birch_row = "The sale of 1 Birch Row completed on Fri 26 Feb, which conflicts with:"
const cedar_way = "The sale of 2 Cedar Way completed on Fri 26 Feb, which conflicts with:"

test "a completed sale is named with each entry that conflicts, until they're all corrected" {
  var chain = due_to_complete()
  chain.households[0].availability.set_free(february(26), false)
  chain.households[0].mortgage_expiry = february(25)
  tab = open_with(chain)
  for answer in ["Exchanged", "Completed: 1 Birch Row"] { tab.click(answer) }
  expect headline(tab) == "No plan works yet" and tab.count(css(".option")) == 0
  days = "The days entered for Ann, which rule that day out."
  expect named(tab)
    == [birch_row, days, "The mortgage offer for Ann, whose last day is Thu 25 Feb."]

  tab.click("Edit Ann")
  tab.type(css("#expiry"), "2027-02-26")
  tab.click("Save")
  expect named(tab) == [birch_row, days]
  tab.click("Ann, Fri 26 Feb: Unavailable")
  expect named(tab) == []
  expect headline(tab) == "Two moving days: Friday 26 February and Monday 1 March"
}

test "a completed sale is named with the sale that had to complete first" {
  var chain = due_to_complete()
  chain.pin(0, none)
  chain.pin(1, february(26))
  tab = open_with(confirmed(chain, march(1)))
  expect headline(tab) == "No plan works yet" and tab.count(css(".option")) == 0
  expect named(tab) == [cedar_way, "The sale of 1 Birch Row, which had to complete first."]
}
