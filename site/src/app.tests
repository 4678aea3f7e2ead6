import json
import test_tabs { css, open_tab, wait }
import ./model/cabinet { Cabinet }
import ./model/chain { Chain, Household, max_households, max_weeks }
import ./model/days
import ./model/helpers {
  already_bought, away_on, confirmed, due_to_complete, easy_chain, march, stuck_chain,
}
import ./page_helpers {
  dates, headline, move_last_up, open_late_at_night, open_with, payments, pins, saved_chain,
  wait_past_midnight,
}

with test_tabs

test "a first visit shows an example, with who bridges its gap" {
  tab = open_tab("/")
  expect headline(tab) == "Two moving days: Friday 9 April and Wednesday 14 April"
  expect dates(tab) == ["Fri 9 Apr", "Fri 9 Apr", "Wed 14 Apr", "Wed 14 Apr"]
  expect tab.texts(css(".plot:has(.bridging)")) == ["The Okafors 14 Mill Lane Renting for 5 nights"]
}

test "a proposed date is pinned by one click, outlasts a reload, and is unpinned by another" {
  tab = open_tab("/")
  tab.click("Pin Wed 14 Apr for 8 Orchard Rise")
  tab.reload()
  expect pins(tab) == ["Wed 14 Apr"]
  tab.click("Pin Wed 14 Apr for 8 Orchard Rise")
  expect pins(tab).is_empty()
}

test "a double click on an agreed date doesn't pin one that nobody has agreed" {
  var chain = easy_chain()
  chain.pin(0, march(5))
  tab = open_with(chain)
  tab.double_click("Pin Fri 5 Mar for 1 Birch Row")
  expect pins(tab) == []
}

test "a double click on any kind of button makes one change at most" {
  set_time_limit(2m)
  var chain = stuck_chain()
  chain.households[2].max_nights = 7
  chain.households[1].refused = [:dates, :renting]
  chain.pin(0, march(4))
  tab = open_with(chain)
  for selector in [
    ".verdict header button:nth-of-type(1)",
    ".verdict header button:nth-of-type(2)",
    ".street li:nth-of-type(2) .tag",
    ".street li:nth-of-type(3) .tag",
    "#cell-0-0",
    "#cell-1-0",
    ".option:first-of-type .request button",
    ".option:first-of-type .primary",
    ".refusals li:first-of-type button",
  ] {
    tab.double_click(css(selector))
    tab.click("Undo")
    expect saved_chain(tab) == chain and tab.is_disabled("Undo")
  }
}

test "pinning or clearing every date is one step to undo" {
  tab = open_tab("/")
  expect tab.is_disabled("Undo")
  tab.click("Pin all dates")
  expect pins(tab) == ["Fri 9 Apr", "Fri 9 Apr", "Wed 14 Apr", "Wed 14 Apr"]
  tab.click("Clear pins")
  expect pins(tab).is_empty()
  tab.click("Undo")
  expect pins(tab).size == 4
  tab.press("ctrl+z")
  expect pins(tab).is_empty() and tab.is_disabled("Undo")
  tab.press("ctrl+shift+z")
  expect pins(tab).size == 4
}

test "undo can't erase what another tab has done" {
  (first, second) = (open_tab("/"), open_tab("/"))
  first.click("Pin Fri 9 Apr for 14 Mill Lane")
  second.click("Pin Wed 14 Apr for 8 Orchard Rise")
  expect pins(first) == ["Fri 9 Apr", "Wed 14 Apr"]
  expect first.is_disabled("Undo")
}

test "undo and redo outlast every outside change, except one to the open chain" {
  set_time_limit(2m)
  tab = open_with(easy_chain())
  for label in ["Pin all dates", "Clear pins", "Undo"] { tab.click(label) }
  var cabinet = Cabinet(saved_chain(tab) else panic("nothing was saved"))
  other = cabinet.add(stuck_chain())
  var versions: List<Cabinet> = [cabinet, Cabinet { ..cabinet, last_opened: other }]
  expect cabinet.put(cabinet.find(other), easy_chain())
  versions.push(cabinet)
  cabinet.remove(other, easy_chain())
  for version in versions + [cabinet] {
    tab.store(:local, "chains", json.encode(version))
    expect tab.is_enabled("Undo") and tab.is_enabled("Redo")
  }

  // The open chain is changed, or else deleted in favour of one that's just like it.
  mine = cabinet.find(1)
  if each(true, false) {
    _ = cabinet.put(mine, stuck_chain())
  } else {
    cabinet.remove(1, mine.chain)
  }

  tab.store(:local, "chains", json.encode(cabinet))
  expect tab.is_disabled("Undo") and tab.is_disabled("Redo")
}

test "a tab that has missed another's change doesn't save over it" {
  tab = open_with(easy_chain())
  tab.click("Bob, Tue 2 Mar: Free")
  tab.store(:local, "chains", json.encode(Cabinet(stuck_chain())), is_heard: false)
  tab.click(each("Pin all dates", "Undo"))
  expect saved_chain(tab) == stuck_chain()
  expect tab.has_text(css("body"), "That wasn’t saved")
  expect headline(tab) == "No plan works yet" and tab.is_disabled("Undo")
  tab.click("Agreed: option 2")
  expect headline(tab) == "Everyone moves on Friday 5 March 2027"
}

test "a page that's left open overnight stops proposing yesterday" {
  tab = open_late_at_night(easy_chain())
  expect headline(tab) == "Everyone moves on Monday 1 March 2027"
  wait_past_midnight()
  tab.click("Exchanged")
  expect headline(tab) == "Everyone moves on Tuesday 2 March 2027"
}

test "saved chains that can't be read aren't passed off as a first visit, or erased" {
  tab = open_tab("/")
  tab.store(:local, "chains", "damaged")
  tab.reload()
  expect tab.has_text(css(".alert"), "couldn’t be read")
  tab.click("Pin all dates")
  expect tab.stored(:local, "chains.unread") == "damaged"
}

test "changes that the browser had no room for are saved with the next one" {
  tab = open_with(easy_chain())
  tab.set_storage_full(true)
  tab.click("Pin all dates")
  tab.click("Bob, Tue 2 Mar: Free")
  expect tab.has_text(css("body"), "couldn't be saved") and saved_chain(tab) == easy_chain()
  tab.set_storage_full(false)
  tab.click("Bob, Wed 3 Mar: Free")
  tab.reload()
  expect pins(tab).size == 3 and tab.count(css(".cell.is-away")) == 2
}

type Work = household | listed_days | details | order | full_storage

test "the browser asks before leaving just when some work isn't saved" {
  set_time_limit(2m)
  (work, is_changed) = (each(Work.all), each(true, false))
  var chain = easy_chain()
  chain.households[1].availability = away_on([2])
  tab = open_with(chain)
  if work is :household | :listed_days { tab.click("Edit Bob") }
  if work is :details | :order { tab.click(css(".details")) }
  match work {
    :full_storage => {
      tab.set_storage_full(is_changed)
      tab.click("Pin all dates")
    }
    _ if not is_changed => {}
    :household => tab.type(css("#notice"), "3")
    :listed_days => tab.click("Remove Tue 2 Mar")
    :details => tab.type(css("#weeks"), "3")
    :order => move_last_up(tab)
  }

  tab.reload()
  expect tab.browser_messages().has("Leave site?") == is_changed
}

test "the longest chain on the longest calendar can be put right" {
  set_time_limit(2m)
  var chain = Chain { name: "Long", exchange: march(1), weeks: max_weeks }
  for n in 0..max_households {
    chain.households.push(Household {
      name: "H{n}",
      notice_days: 12 * n,
      mortgage_expiry: march(9),
    })
  }

  tab = open_with(chain)
  expect tab.is_disabled("Full at 15 households") and headline(tab) == "No plan works yet"
  tab.click("Agreed: option 1")
  expect tab.count(css(".street button.tag")) == 14
}

test "in the longest chain, everyone in the middle can be asked for a loan to buy first" {
  set_time_limit(2m)
  var chain = Chain { name: "Long", exchange: march(1), weeks: max_weeks }
  for n in 0..max_households {
    chain.households.push(Household {
      name: "H{n}",
      price: 300_000,
      own_money: 300_000 - n,
      owed: 0,
      notice_days: if n == 0 { 178 } else { 0 },
      mortgage_expiry: march(1) + 178 - 7 * n,
      max_overlap: 7,
      refused: [:notice, :mortgage, :overlap],
    })
  }

  tab = open_with(chain)
  expect tab.count(css(".option:first-of-type .request")) == 13
  expect tab.count(css(".hindrance")) == 13
  tab.click("Agreed: option 1")
  expect headline(tab) == "14 moving days, from Thursday 27 May to Thursday 26 August"
  expect tab.count(css(".street .owning-both")) == 13
  expect payments(tab)[0] == "1 Thu 27 May H13 H14 Home of H14 £300,000 £13 borrowed by H13 Nothing"
}

test "the longest chain can have every sale in conflict with all of those before it" {
  set_time_limit(2m)
  var chain = Chain { name: "Long", exchange: march(1) - 28, weeks: max_weeks }
  for n in 0..max_households { chain.households.push(Household { name: "H{n}" }) }
  open_days = days.working_days(chain.exchange, march(1) - 1).reversed()
  for sale in chain.sales() { chain.pin(sale, open_days[sale]) }
  tab = open_with(chain)
  expect tab.count(css(".questions li")) == 15
  tab.click("Exchanged")
  for n in 1..max_households { tab.click("Completed: Home of H{n}") }
  expect headline(tab) == "No plan works yet" and tab.count(css(".conflicts li")) == 13 * 14 / 2
  expect tab.count(css(".hindrance")) == 13
  tab.click("Edit H14")
  tab.click("Remove")
  expect tab.has_text(css("dialog .alert"), "The sale of Home of H14 completed on Tue 9 Feb")
}

test "random use never breaks the page" {
  set_time_limit(2m)
  open_with(stuck_chain()).run_random_steps(60)
}

test "random use of a chain that's under way never breaks the page" {
  set_time_limit(2m)
  var chain = due_to_complete()
  chain.households[0].mortgage_expiry = chain.exchange
  chain = confirmed(chain, march(1))
  chain.pin(1, chain.exchange)
  open_with(chain).run_random_steps(60)
}

test "random use of a chain in which someone has bought first never breaks the page" {
  set_time_limit(2m)
  var chain = already_bought()
  chain.households[1].max_overlap = 2
  open_with(chain).run_random_steps(60)
}

test "on a phone the page fits, and the calendar opens at the plan" {
  tab = open_tab("/")
  tab.resize(390, 800)
  tab.reload()
  wait(1s)
  expect not tab.overflows_horizontally(css("html"))
  expect 150.0 < tab.bounding_boxes(css(".moving"))[0].x < 340.0
}
