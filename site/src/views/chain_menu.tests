import json
import test_tabs { css, open_tab, role }
import ../model/helpers { easy_chain, stuck_chain }
import ../page_helpers {
  asks_shown, choose, choose_file, downloaded, headline, names, open_as_colleague, open_with, pins,
}

with test_tabs

test "a new chain leaves the others alone, and is the one that a reload opens" {
  tab = open_with(easy_chain())
  tab.click("Pin all dates")
  choose(tab, "Start a new chain")
  tab.type("Name or reference", "Patel purchase")
  tab.click("Save")
  tab.reload()
  expect tab.texts(css(".chain-name")) == ["Patel purchase"] and names(tab).is_empty()
  choose(tab, "Test chain")
  expect pins(tab).size == 3
}

test "undo doesn't carry one chain into another" {
  tab = open_with(easy_chain())
  choose(tab, "Make a copy to try things on")
  tab.click("Pin all dates")
  choose(tab, "Test chain")
  expect pins(tab).is_empty() and tab.is_disabled("Undo")
}

test "two tabs can work on different chains at once" {
  set_time_limit(2m)
  (first, second) = (open_with(easy_chain()), open_tab("/"))
  choose(second, "Make a copy to try things on")
  first.click("Cat, Mon 1 Mar: Free")
  second.click("Pin all dates")
  expect headline(first) == "Everyone moves on Tuesday 2 March 2027" and pins(first).is_empty()
  expect pins(second) == ["Mon 1 Mar", "Mon 1 Mar", "Mon 1 Mar"]
}

test "a removed household can be brought back after another tab starts a chain" {
  (first, second) = (open_with(easy_chain()), open_tab("/"))
  first.click("Edit Dev")
  first.click("Remove")
  choose(second, "Start a new chain")
  expect first.is_enabled("Undo")
  first.click("Undo")
  expect names(first) == ["Ann", "Bob", "Cat", "Dev"]
}

test "deleting asks first, and deleting the only chain leaves a blank one" {
  tab = open_with(easy_chain())
  choose(tab, "Delete this chain")
  tab.click("Cancel")
  expect names(tab).size == 4
  choose(tab, "Delete this chain")
  tab.click("Delete")
  expect headline(tab) == "Who’s in the chain?"
}

test "a downloaded chain opens in another browser, and any other file is refused" {
  sent = downloaded(open_with(stuck_chain()))
  tab = open_as_colleague(`{"name": "x", "exchange": 1}`.bytes)
  expect tab.is_visible("That isn’t a chain that was downloaded from this page.")
  choose_file(tab, sent)
  expect names(tab) == ["Ann", "Bob", "Cat", "Dev"] and headline(tab) == "No plan works yet"
}

test "a file can't lead to a concession that names nobody" {
  var chain = stuck_chain()
  chain.households[2].name = ""
  tab = open_with(easy_chain())
  choose_file(tab, json.encode(chain).bytes)
  expect asks_shown(tab) == []
  expect tab.is_visible("That isn’t a chain that was downloaded from this page.")
}
