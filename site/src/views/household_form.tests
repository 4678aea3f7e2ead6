import json
import test_tabs { BrowserTab, css, open_tab }
import ../model/cabinet { Cabinet }
import ../model/helpers { already_sold, away_on, buying_first_at_a_cost, easy_chain, stuck_chain }
import ../page_helpers { enter, headline, names, open_with, payments, pins, saved_chain }

with test_tabs

test "a chain is entered from nothing, and every field counts" {
  tab = open_with(Chain { ..easy_chain(), households: [] })
  expect headline(tab) == "Who’s in the chain?"
  tab.click("Add household")
  tab.type("Name", "Ann")
  tab.type(css("#expiry"), "2027-03-05")
  tab.click("Save")
  expect tab.is_visible("Now add whoever is selling to Ann.")

  tab.click("Add household")
  tab.type("Name", "Cat")
  tab.type(css("#notice"), "8")
  tab.click("Save")
  expect headline(tab) == "No plan works yet"

  tab.click("Add household")
  tab.type("Name", "Bob")
  tab.type("Place in the chain", "Selling to Ann")
  tab.type("Home they’re selling", "1 Birch Row")
  tab.type("Sale price (£)", "200,000")
  tab.type(css("#nights"), "4")
  tab.click("Save")
  expect names(tab) == ["Ann", "Bob", "Cat"]
  expect headline(tab) == "Two moving days: Friday 5 March and Tuesday 9 March"
  expect payments(tab) == [
    "1 Fri 5 Mar Ann Bob 1 Birch Row £200,000 Nothing",
    "2 Tue 9 Mar Bob Cat Home of Cat — No. 1, held 4 nights",
  ]
}

test "listed days can be the ones ruled out, or the only ones that suit" {
  tab = open_with(easy_chain())
  tab.click("Edit Bob")
  tab.type("From", "2027-03-01")
  tab.type("To (optional)", "2027-03-08")
  tab.click("Add these days")
  tab.type("From", "2027-03-11")  // This one is typed, but never added.
  tab.click("Save")
  expect headline(tab) == "Everyone moves on Tuesday 9 March 2027"

  tab.click("Edit Bob")
  tab.click("Remove Mon 1 Mar to Mon 8 Mar")
  expect listed(tab) == ["Thu 11 Mar"]
  tab.type("When they can move", "Only on the days listed below")
  tab.type("From", "2027-03-11")
  tab.click("Save")
  expect headline(tab) == "Everyone moves on Thursday 11 March 2027"
}

const except_those = "Any working day, except those listed below"
const only_those = "Only on the days listed below"

fn listed(tab: BrowserTab) -> List<Text> { tab.texts(css(".spans button")) }

fn open_with_bob_away_today() -> BrowserTab {
  tab = open_with(Chain { ..easy_chain(), weeks: 6 })
  tab.click("Bob, Mon 1 Mar: Free")
  expect headline(tab) == "Everyone moves on Tuesday 2 March 2027"
  tab.click("Edit Bob")
  tab
}

test "changing what the listed days mean starts with none, either way" {
  set_time_limit(2m)
  tab = open_with_bob_away_today()
  tab.type("When they can move", only_those)
  tab.type("From", "2027-03-12")
  tab.click("Save")
  expect headline(tab) == "Everyone moves on Friday 12 March 2027"

  tab.click("Edit Bob")
  tab.type("When they can move", except_those)
  expect listed(tab) == []
  tab.click("Save")
  expect headline(tab) == "Everyone moves on Monday 1 March 2027"
  expect tab.is_visible("Bob, Fri 12 Mar: Free")
}

test "changing back restores the earlier list, and only the chosen one is saved" {
  tab = open_with_bob_away_today()
  before = saved_chain(tab)
  tab.type("When they can move", only_those)
  expect listed(tab) == [] and tab.is_visible("No days are listed.")
  tab.type("From", "2027-03-12")
  tab.click("Add these days")
  tab.type("When they can move", except_those)
  expect listed(tab) == ["Mon 1 Mar"]
  tab.click("Save")
  expect headline(tab) == "Everyone moves on Tuesday 2 March 2027" and saved_chain(tab) == before
}

test "dates that are typed but not added stay with the choice that they were typed for" {
  tab = open_with_bob_away_today()
  tab.type("From", "2027-03-02")
  tab.type("To (optional)", "2027-03-03")
  tab.type("When they can move", only_those)
  expect tab.value("From") == "" and tab.value("To (optional)") == ""
  tab.type("When they can move", except_those)
  tab.click("Save")
  expect headline(tab) == "Everyone moves on Thursday 4 March 2027"
}

test "a mistake keeps the form open, and Cancel keeps nothing" {
  tab = open_with(stuck_chain())
  tab.click("Edit Dev")
  tab.type(css("#notice"), "-1")
  tab.click("Save")
  tab.type(css("#notice"), "0")
  tab.type("Name", "Ann")
  tab.click("Save")
  expect tab.has_text(css("dialog .alert"), "Another household has that name.")
  tab.click("Cancel")
  expect headline(tab) == "No plan works yet" and tab.is_disabled("Undo")
  tab.click("Edit Dev")
  expect tab.value(css("#notice")) == "8"
}

test "a household's figures start blank or at 0, and are kept and undone like its other entries" {
  var chain = easy_chain()
  tab = open_with(chain)
  fields = [css("#own-money"), css("#owed"), css("#loan"), css("#overlap"), css("#cost")]
  tab.click("Edit Bob")
  expect fields.map(it => tab.value(it)) == ["", "", "0", "0", "0"]
  for at, typed in ["250000", "£100,000", "150,000", "365", "20000"] { tab.type(fields[at], typed) }
  tab.click("Save")
  tab.click("Undo")
  expect saved_chain(tab) == chain

  tab.click("Redo")
  edit bob = chain.households[1]
  (bob.own_money, bob.owed, bob.max_loan, bob.max_overlap) = (250_000, 100_000, 150_000, 365)
  bob.buying_first_cost = 20_000
  expect saved_chain(tab) == chain
  tab.reload()
  tab.click("Edit Bob")
  expect fields.map(it => tab.value(it)) == ["250,000", "100,000", "150,000", "365", "20,000"]
}

test "amounts that aren't whole pounds are refused, and so are 366 nights with both homes" {
  tab = open_with(easy_chain())
  tab.click("Edit Bob")
  for field in [css("#own-money"), css("#owed"), css("#loan"), css("#cost")] {
    for wrong in ["-5", "12.50"] {
      tab.type(field, wrong)
      tab.click("Save")
      expect tab.has_text(css("dialog .alert"), "in whole pounds")
    }

    tab.type(field, "5")
  }

  tab.type(css("#overlap"), "366")
  tab.click("Save")
  expect tab.count(css("#overlap:invalid")) == 1 and saved_chain(tab) == easy_chain()
}

test "a stray comma doesn't give a household the money to buy first" {
  var chain = buying_first_at_a_cost()
  chain.households[1].max_loan = 0
  tab = open_with(chain)
  enter(tab, "Bob", "#own-money", "250,000,00")
  expect headline(tab) == "No plan works yet" and saved_chain(tab) == chain
  expect tab.texts(css("dialog .alert"))
    == ["Enter the money without their sale in whole pounds, such as 325,000."]
}

test "a household can be removed, and brought back" {
  tab = open_with(stuck_chain())
  tab.click("Edit Dev")
  tab.click("Remove")
  expect names(tab) == ["Ann", "Bob", "Cat"]
  tab.click("Undo")
  expect names(tab) == ["Ann", "Bob", "Cat", "Dev"]
}

test "a form doesn't save over another tab's change" {
  (first, second) = (open_with(easy_chain()), open_tab("/"))
  first.click("Edit Cat")
  second.click("Edit Ann")
  second.click("Remove")
  first.click("Save")
  expect first.has_text(css("dialog .alert"), "changed in another tab")
  expect names(second) == ["Bob", "Cat", "Dev"]
}

test "a household isn't removed over another tab's change" {
  (first, second) = (open_with(already_sold()), open_tab("/"))
  first.click("Edit Cat")
  second.click("Pin all dates")
  first.click("Remove")
  expect first.texts(css("dialog .alert"))
    == ["This chain has been changed in another tab. Cancel, and try again."]
  for tab in [first, second] {
    expect names(tab) == ["Ann", "Bob", "Cat"] and pins(tab) == ["Fri 26 Feb", "Mon 1 Mar"]
  }
}

test "a form stays open if its save meets a change that this tab had missed" {
  tab = open_with(easy_chain())
  tab.click("Edit Cat")
  tab.type(css("#notice"), "3")
  tab.store(:local, "chains", json.encode(Cabinet(stuck_chain())), is_heard: false)
  tab.click("Save")
  expect tab.has_text(css("dialog .alert"), "changed in another tab")
  expect saved_chain(tab) == stuck_chain() and tab.value(css("#notice")) == "3"
}

test "adding days doesn't erase a mortgage expiry that's half typed" {
  tab = open_with(stuck_chain())
  tab.click("Edit Ann")
  tab.press_in(css("#expiry"), "backspace")
  tab.type("From", "2027-03-11")
  tab.click("Add these days")
  tab.click("Save")
  expect headline(tab) == "No plan works yet"
}

test "an entry that can't be read is never taken as blank, whatever else is pressed" {
  set_time_limit(2m)
  var chain = stuck_chain()
  chain.households[0].availability = away_on([2])
  tab = open_with(chain)
  tab.click("Edit Ann")
  tab.type("From", "2027-03-10")
  tab.type("To (optional)", "2027-03-12")
  (field, key) = each(
    (css("#notice"), "x"),
    (css("#nights"), "x"),
    (css("#overlap"), "x"),
    (css("#expiry"), "backspace"),
    (css(".range label:nth-of-type(1) input"), "backspace"),
    (css(".range label:nth-of-type(2) input"), "backspace"),
  )

  tab.press_in(field, key)
  for control in [".range button", ".spans button:first-of-type", "dialog .primary"] {
    tab.click(css(control))
    expect tab.count(css("dialog input:invalid")) == 1 and tab.is_focused(field)
  }

  tab.click("When they can move")
  tab.type("When they can move", "Only on the days listed below")
  expect tab.value("When they can move") == "any_day_except" and listed(tab) == ["Tue 2 Mar"]
  tab.click("Save")
  expect tab.count(css("dialog input:invalid")) == 1 and saved_chain(tab) == chain
  expect not tab.is_visible("Remove Wed 10 Mar")
}

test "the browser asks before a reload loses a household that's being typed" {
  tab = open_with(easy_chain())
  tab.click("Add household")
  tab.type("Name", "Eve")
  tab.reload()
  expect tab.browser_messages() == ["Leave site?"]
}
