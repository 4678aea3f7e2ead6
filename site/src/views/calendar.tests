import test_tabs { BrowserTab, css }
import ../model/helpers { away_on, buying_first, easy_chain, march, only_on, stuck_chain }
import ../page_helpers { dates, headline, open_with, pins }
import ../model/chain

with test_tabs

// The days of March on which the cell in this row matches the selector.
fn marked(tab: BrowserTab, row: Str, selector: Str) -> List<Int> {
  [1, 2, 3, 4, 5, 8, 9, 10, 11, 12, 15, 16, 17, 18, 19, 22, 23].filter(day => {
    tab.count(css("[aria-label^='{row}, {dates.short_date(march(day))}:']{selector}")) > 0
  })
}

test "each household's row shows what stops it, to the day" {
  var chain = stuck_chain()
  chain.households[1].availability = away_on([3, 8])
  chain.households[3].mortgage_expiry = march(2)
  tab = open_with(chain)
  expect tab.texts(css(".dates b")).join(" ") == "1 2 3 4 5 8 9 10 11 12 15"
  expect marked(tab, "Ann", ".is-expired") == [8, 9, 10, 11, 12, 15]
  expect marked(tab, "Bob", ".is-away") == [3, 8]
  expect marked(tab, "Dev", ".is-notice") == [1, 2, 3, 4, 5, 8]
  expect marked(tab, "Dev", ".is-expired").is_empty()
  expect tab.texts(css(".household small"))
    == ["Only buying", "Won’t rent", "Will rent up to 2 nights", "Only selling"]
}

test "the line follows the plan, and the rings are the other days that would work" {
  var chain = stuck_chain()
  chain.households[2].max_nights = 5
  tab = open_with(chain)
  expect tab.texts(css(".moving b")) == ["5", "9"]
  expect marked(tab, "2 Cedar Way", " .stop") == [5] and marked(tab, "3 Dock Lane", " .stop") == [9]
  expect marked(tab, "Cat", " .money-in") == [5] and marked(tab, "Cat", " .money-out") == [9]
  expect marked(tab, "Cat", " .wait") == [5, 8, 9] and marked(tab, "Bob", " .wait").is_empty()
  expect marked(tab, "2 Cedar Way", " .opening") == [4]
  expect marked(tab, "3 Dock Lane", " .opening") == [10]
}

test "the line steps back for a household that owns both homes, and the rings include such plans" {
  var chain = buying_first()
  tab = open_with(chain)
  expect tab.texts(css(".moving b")) == ["12", "19"] and tab.count(css(".days .opening")) == 0
  expect marked(tab, "Bob", " .money-out") == [12] and marked(tab, "Bob", " .money-in") == [19]
  expect marked(tab, "Bob", " .overlap") == [12, 15, 16, 17, 18, 19]
  expect tab.count(css(".days .wait")) == 0

  chain.households[1].max_overlap = 10
  longer = open_with(chain)
  expect dates(longer) == ["Fri 19 Mar", "Fri 12 Mar"]
  expect longer.texts(css(".household small"))
    == ["Only buying", "Both homes for 7 nights", "Only selling"]
  expect marked(longer, "2 Cedar Way", " .opening") == [9, 10, 11]
  expect marked(longer, "1 Birch Row", " .opening") == [22]
  expect longer.count(css(".days .opening")) == 4
}

test "a click pins a sale, and the rest of the chain follows" {
  tab = open_with(easy_chain())
  tab.click("2 Cedar Way, Thu 11 Mar: Would also work")
  expect pins(tab) == ["Thu 11 Mar"] and headline(tab) == "Everyone moves on Thursday 11 March 2027"
  tab.click("2 Cedar Way, Thu 11 Mar: Pinned")
  expect headline(tab) == "Everyone moves on Monday 1 March 2027"
}

test "pointing at a suggestion shows its plan, and changes nothing" {
  tab = open_with(stuck_chain())
  tab.hover("Agreed: option 3")
  expect tab.texts(css(".trial .moving b")) == ["8", "9"]
  expect tab.texts(css(".asked strong")) == ["Ann"]
  expect dates(tab) == ["No date", "No date", "No date"]
  tab.hover(css("h1"))
  expect tab.count(css(".moving")) == 0
}

test "a click rules a day out, and another frees it" {
  tab = open_with(easy_chain())
  tab.click("Cat, Mon 1 Mar: Free")
  expect headline(tab) == "Everyone moves on Tuesday 2 March 2027"
  tab.click("Cat, Mon 1 Mar: Unavailable")
  expect headline(tab) == "Everyone moves on Monday 1 March 2027"
}

fn begin_drag(tab: BrowserTab, from: Str, to: Str) {
  tab.hover(from)
  tab.pointer_down()
  tab.hover(to)
}

test "a drag marks the row that it began in, in either direction, as one step" {
  tab = open_with(easy_chain())
  begin_drag(tab, "Bob, Tue 9 Mar: Free", "Cat, Thu 4 Mar: Free")
  expect marked(tab, "Bob", ".brushed") == [4, 5, 8, 9]
  tab.pointer_up()
  expect marked(tab, "Bob", ".is-away") == [4, 5, 8, 9]
    and marked(tab, "Cat", ".is-away").is_empty()
  begin_drag(tab, "Bob, Mon 8 Mar: Unavailable", "Bob, Wed 10 Mar: Free")
  tab.pointer_up()
  expect marked(tab, "Bob", ".is-away") == [4, 5]
  tab.click("Undo")
  expect marked(tab, "Bob", ".is-away") == [4, 5, 8, 9]
}

test "a drag is given up by Escape, or by leaving the calendar" {
  tab = open_with(easy_chain())
  begin_drag(tab, "Bob, Tue 2 Mar: Free", "Bob, Thu 4 Mar: Free")
  if each(true, false) { tab.press("escape") } else { tab.hover(css("h1")) }
  tab.pointer_up()
  expect tab.count(css(".cell.is-away, .brushed")) == 0
}

test "the calendar can be worked by the keyboard" {
  tab = open_with(easy_chain())
  tab.focus("Ann, Mon 1 Mar: Free")
  for key in ["up", "left", "right", "enter", "down", "end", "right", "enter"] { tab.press(key) }
  expect marked(tab, "Ann", ".is-away") == [2] and pins(tab) == ["Mon 15 Mar"]
  expect tab.count(css(".cell[tabindex='0']")) == 1
}

test "the second half of a double click is ignored" {
  tab = open_with(easy_chain())
  tab.double_click("Bob, Tue 2 Mar: Free")
  tab.double_click("1 Birch Row, Wed 3 Mar: Would also work")
  expect marked(tab, "Bob", ".is-away") == [2] and pins(tab) == ["Wed 3 Mar"]
}

test "the rows and columns are labelled, and only days before today are past" {
  tab = open_with(chain.Chain { ..easy_chain(), exchange: march(1) - 4, weeks: 1 })
  expect tab.texts(css(".dates .cell")) == ["Feb T 25", "F 26", "Mar M 1", "T 2", "W 3", "T 4"]
  expect tab.texts(css(".dates .past b")) == ["25", "26"]
  expect tab.count(css(".household .past")) == 8
  expect tab.texts(css(".completion .label")) == ["↓ 1 Birch Row", "↓ 2 Cedar Way", "↓ 3 Dock Lane"]
  expect tab.is_visible("1 Birch Row, Fri 26 Feb: Past")
}

test "once a suggestion is agreed, the calendar shows the real plan and not the next suggestion" {
  tab = open_with(stuck_chain())
  tab.press_in("Agreed: option 1", "enter")
  expect tab.texts(css(".moving b")) == ["5", "9"] and tab.count(css(".trial")) == 0
}
