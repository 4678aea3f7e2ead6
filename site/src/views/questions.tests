import json
import test_tabs { BrowserTab, css, open_tab }
import ../model/cabinet { Cabinet }
import ../model/helpers { away_on, confirmed, due_to_complete, due_to_exchange, february, march }
import ../page_helpers {
  choose, choose_file, dates, downloaded, headline, open_late_at_night, open_with, payments, pins,
  saved_chain, wait_past_midnight,
}

with test_tabs

fn asked(tab: BrowserTab) -> List<Text> { tab.texts(css(".questions p")) }

fn save_exchange(tab: BrowserTab, date: Str) {
  tab.type(css("#exchange"), date)
  tab.click("Save")
}

test "no purchase is planned on the money from a sale that may not have completed" {
  tab = open_with(due_to_complete())
  expect payments(tab) == []
  expect headline(tab) == "Confirm what has happened"
}

test "notice isn't counted from an exchange that may not have happened" {
  tab = open_with(due_to_exchange())
  expect headline(tab) == "Confirm what has happened"
  expect payments(tab) == []
}

test "an exchange that's confirmed gives the plan, and a reload doesn't ask again" {
  tab = open_with(due_to_exchange())
  expect asked(tab) == ["Were contracts exchanged on Monday 15 February 2027?"]
  tab.click("Exchanged")
  expect headline(tab) == "Everyone moves on Monday 1 March 2027"
  tab.reload()
  expect asked(tab) == [] and headline(tab) == "Everyone moves on Monday 1 March 2027"
}

test "an exchange that hasn't happened is asked about until it has a new date" {
  tab = open_with(due_to_exchange())
  tab.click("Not yet")
  save_exchange(tab, "2027-02-15")
  expect asked(tab).size == 1
  tab.click("Not yet")
  save_exchange(tab, "2027-03-03")
  expect asked(tab) == [] and headline(tab) == "Everyone moves on Wednesday 17 March 2027"
}

test "a confirmed exchange is asked about again just if its date changes" {
  tab = open_with(due_to_exchange())
  tab.click("Exchanged")
  tab.click(css(".details"))
  tab.type(css("#weeks"), "5")
  tab.click("Save")
  expect asked(tab) == []
  tab.click(css(".details"))
  save_exchange(tab, "2027-02-22")
  expect asked(tab) == ["Were contracts exchanged on Monday 22 February 2027?"]
  if each(true, false) {
    tab.click("Exchanged")
    expect headline(tab) == "Everyone moves on Monday 8 March 2027"
  } else {
    tab.click("Not yet")
    save_exchange(tab, "2027-02-15")
    expect asked(tab) == ["Were contracts exchanged on Monday 15 February 2027?"]
  }
}

test "a sale that completed is planned around, and one that didn't is unpinned" {
  tab = open_with(due_to_complete())
  tab.click("Exchanged")
  tab.click("Completed: 1 Birch Row")
  expect headline(tab) == "Two moving days: Friday 26 February and Monday 1 March"
  expect tab.texts(css(".plot:has(.bridging)")) == ["Bob 1 Birch Row Renting for 3 nights"]
  expect payments(tab) == [
    "1 Fri 26 Feb Paid Ann Bob 1 Birch Row — Nothing",
    "2 Mon 1 Mar Bob Cat 2 Cedar Way — No. 1, held 3 nights",
  ]
  expect tab.count(css(".days .opening")) == 4
  for day in ["Tue 2", "Wed 3", "Thu 4", "Fri 5"] {
    expect tab.is_visible("2 Cedar Way, {day} Mar: Would also work")
  }

  tab.click("Undo")
  expect asked(tab) == ["Did the sale of 1 Birch Row complete on Friday 26 February 2027?"]
  tab.click("Didn’t complete: 1 Birch Row")
  expect headline(tab) == "Everyone moves on Monday 1 March 2027" and pins(tab) == []
}

test "today's dates are asked about tomorrow, and there's no plan until both are answered" {
  var chain = due_to_exchange()
  chain.households[0].notice_days = 0
  chain.set_exchange(march(1))
  chain.pin(0, march(1))
  tab = open_late_at_night(chain)
  expect asked(tab) == [] and payments(tab) == ["1 Mon 1 Mar Ann Bob 1 Birch Row — Nothing"]
  wait_past_midnight()
  expect asked(tab) == [
    "Were contracts exchanged on Monday 1 March 2027?",
    "Did the sale of 1 Birch Row complete on Monday 1 March 2027?",
  ]
  answers = ["Exchanged", "Completed: 1 Birch Row"]
  first = each(0, 1)
  tab.click(answers[first])
  expect headline(tab) == "Confirm what has happened" and payments(tab) == []
  tab.click(answers[1 - first])
  expect payments(tab) == ["1 Mon 1 Mar Paid Ann Bob 1 Birch Row — Nothing"]
}

test "nothing is offered while a question is open, on screen or in print" {
  var chain = due_to_complete()
  chain.weeks = 3
  chain.households[1].max_nights = 14
  chain.pin(0, none)
  chain.households[0].availability = away_on([8])
  chain.households[2].notice_days = 21
  tab = open_with(chain)
  offers = [".payments tr", ".option", ".later", ".days .opening", ".moving", ".bridging"]
  for is_printing in [true, false] {
    tab.set_printing(is_printing)
    expect tab.is_visible("Were contracts exchanged on Monday 15 February 2027?")
    expect offers.filter(it => tab.count(css(it)) > 0) == []
    expect dates(tab) == ["No date", "No date"]
  }

  // She can still edit the chain.
  tab.click("Bob, Tue 2 Mar: Free")
  expect tab.is_visible("Bob, Tue 2 Mar: Unavailable")
  expect tab.is_visible("2 Cedar Way, Mon 8 Mar: Not known yet")
  tab.click("Exchanged")
  expect offers.filter(it => tab.count(css(it)) == 0) == []
}

test "a completed sale outlasts Clear pins, a copy and a file" {
  set_time_limit(2m)
  tab = open_with(due_to_complete())
  for label in ["Exchanged", "Completed: 1 Birch Row", "Pin all dates"] { tab.click(label) }
  expect pins(tab) == ["Fri 26 Feb", "Mon 1 Mar"]
  tab.click("Clear pins")
  expect pins(tab) == ["Fri 26 Feb"] and not tab.is_visible("Clear pins")

  choose(tab, "Make a copy to try things on")
  file = downloaded(tab)
  choose(tab, "Start a new chain")
  tab.click("Cancel")
  choose_file(tab, file)
  expect asked(tab) == []
  expect payments(tab)[0] == "1 Fri 26 Feb Paid Ann Bob 1 Birch Row — Nothing"

  tab.click("Add household")
  tab.type("Name", "Dev")
  tab.type("Place in the chain", "Selling to Ann")
  tab.click("Save")
  expect tab.has_text(css("dialog .alert"), "The sale of 1 Birch Row completed on Fri 26 Feb")
  expect pins(tab) == ["Fri 26 Feb"] and tab.has_text(css(".payments"), "Paid")
}

test "a completed sale can be unpinned by itself, and is asked about if it's pinned again" {
  tab = open_with(confirmed(due_to_complete(), march(1)))
  tab.click(each("Pin Fri 26 Feb for 1 Birch Row", "1 Birch Row, Fri 26 Feb: Pinned"))
  expect headline(tab) == "Everyone moves on Monday 1 March 2027"
  tab.click("1 Birch Row, Fri 26 Feb: Past")
  expect asked(tab) == ["Did the sale of 1 Birch Row complete on Friday 26 February 2027?"]
  tab.click("Clear pins")
  expect asked(tab) == [] and pins(tab) == []
}

// What follows an answer moves up, and so comes under the pointer.
test "a double click gives one answer, and does nothing else" {
  set_time_limit(2m)
  var chain = due_to_complete()
  chain.pin(1, february(26))
  tab = open_with(chain)
  tab.resize(each(1280, 390), 800)
  for answer in ["Exchanged", "Didn’t complete: 2 Cedar Way", "Completed: 1 Birch Row"] {
    before = asked(tab).size
    tab.double_click(answer)
    expect asked(tab).size == before - 1 and tab.count(css("dialog")) == 0
  }

  tab.click("Undo")
  tab.double_click("Clear pins")
  expect pins(tab) == [] and tab.count(css("dialog")) == 0
}

test "an answer reaches another tab, and isn't taken for a date that this tab hasn't seen" {
  (first, second) = (open_with(due_to_complete()), open_tab("/"))
  second.click("Exchanged")
  expect asked(first) == ["Did the sale of 1 Birch Row complete on Friday 26 February 2027?"]

  var moved = saved_chain(first) else panic("nothing was saved")
  moved.pin(0, february(25))
  first.store(:local, "chains", json.encode(Cabinet(moved)), is_heard: false)
  first.click("Completed: 1 Birch Row")
  expect saved_chain(first) == moved
  expect asked(first) == ["Did the sale of 1 Birch Row complete on Thursday 25 February 2027?"]
}
