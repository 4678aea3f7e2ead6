import test_tabs { BrowserTab, css }
import ../model/helpers { away_on, easy_chain, march, only_on, stuck_chain }
import ../page_helpers { dates, headline, open_with, pins }

with test_tabs

// The days of March on which the cell in this row matches the selector.
fn marked(tab: BrowserTab, row: Str, selector: Str) -> List<Int> {
  [1, 2, 3, 4, 5, 8, 9, 10, 11, 12, 15].filter(day => {
    tab.count(css("[aria-label^='{row}, {wording.short_date(march(day))}:']{selector}")) > 0
  })
}

test "each household's row shows what stops it, to the day" {
  var chain = stuck_chain()
  chain.households[1].availability = away_on([3, 8])
  chain.households[3].mortgage_expiry = march(2)
  tab = open_with(chain)
  expect tab.texts(css(".dates b")).join(" ") == "1 2 3 4 5 8 9 10 11 12 15"
  expect marked(tab, "Ann", ".is-expired") == [8, 9, 10, 11, 12, 15]
  expect marked(tab, "Bob", ".is-away") == [3, 8]
  expect marked(tab, "Dev", ".is-notice") == [1, 2, 3, 4, 5, 8]
  expect marked(tab, "Dev", ".is-expired").is_empty()
  expect tab.texts(css(".household small"))
    == ["Only buying", "Won’t rent", "Will rent up to 2 nights", "Only selling"]
}

test "the line follows the plan, and the rings are the other days that would work" {
  var chain = stuck_chain()
  chain.households[2].max_nights = 5
  tab = open_with(chain)
  expect tab.texts(css(".moving b")) == ["5", "9"]
  expect marked(tab, "2 Cedar Way", " .stop") == [5] and marked(tab, "3 Dock Lane", " .stop") == [9]
  expect marked(tab, "Cat", " .money-in") == [5] and marked(tab, "Cat", " .money-out") == [9]
  expect marked(tab, "Cat", " .wait") == [5, 8, 9] and marked(tab, "Bob", " .wait").is_empty()
  expect marked(tab, "2 Cedar Way", " .opening") == [4]
  expect marked(tab, "3 Dock Lane", " .opening") == [10]
}

test "a click pins a sale, and the rest of the chain follows" {
  tab = open_with(easy_chain())
  tab.click("2 Cedar Way, Thu 11 Mar: Would also work")
  expect pins(tab) == ["Thu 11 Mar"] and headline(tab) == "Everyone moves on Thursday 11 March 2027"
  tab.click("2 Cedar Way, Thu 11 Mar: Pinned")
  expect headline(tab) == "Everyone moves on Monday 1 March 2027"
}

test "pointing at a suggestion shows its plan, and changes nothing" {
  tab = open_with(stuck_chain())
  tab.hover("Agreed: option 3")
  expect tab.texts(css(".trial .moving b")) == ["8", "9"]
  expect tab.texts(css(".asked strong")) == ["Ann"]
  expect dates(tab) == ["No date", "No date", "No date"]
  tab.hover(css("h1"))
  expect tab.count(css(".moving")) == 0
}
