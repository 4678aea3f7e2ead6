// What may and may not be done to a chain in which a sale has completed.
import test_tabs { BrowserTab, css }
import ./model/helpers { already_sold }
import ./page_helpers { headline, move_last_up, names, open_with, payments, pins, saved_chain }

with test_tabs

const paid = "1 Fri 26 Feb Paid Ann Bob 1 Birch Row £300,000 Nothing"
const refusal = "The sale of 1 Birch Row completed on Fri 26 Feb, so its buyer, seller and date can’t change. Unpin it first if it’s wrong."

fn expect_nothing_changed(tab: BrowserTab) {
  expect payments(tab)[0] == paid
  expect saved_chain(tab) == already_sold() and tab.is_disabled("Undo")
}

fn expect_form_refused(tab: BrowserTab) {
  expect tab.texts(css("dialog .alert")) == [refusal]
  tab.click("Cancel")
  expect_nothing_changed(tab)
}

fn add_dev(tab: BrowserTab, place: Str) {
  tab.click("Add household")
  tab.type("Name", "Dev")
  tab.type("Place in the chain", place)
  tab.click("Save")
}

fn remove(tab: BrowserTab, name: Str) {
  tab.click("Edit {name}")
  tab.click("Remove")
}

fn swap_last_two(tab: BrowserTab) {
  tab.click(css(".details"))
  move_last_up(tab)
  tab.click("Save")
}

test "another day is refused for a completed sale, by click or by key" {
  tab = open_with(already_sold())
  cell = "1 Birch Row, Tue 2 Mar: Wouldn’t work"
  if each(true, false) { tab.click(cell) } else { tab.press_in(cell, "enter") }
  expect_nothing_changed(tab)
  expect tab.has_text(css(".toast"), refusal)
}

test "nobody is added between a completed sale's buyer and seller, and the form keeps its typing" {
  tab = open_with(already_sold())
  add_dev(tab, "Selling to Ann")
  expect names(tab) == ["Ann", "Bob", "Cat"]
  expect tab.value("Name") == "Dev" and tab.value("Place in the chain") == "1"
  expect_form_refused(tab)
}

test "neither side of a completed sale can be removed" {
  tab = open_with(already_sold())
  remove(tab, each("Ann", "Bob"))
  expect_form_refused(tab)
}

test "nobody is moved between a completed sale's buyer and seller" {
  tab = open_with(already_sold())
  swap_last_two(tab)
  expect_form_refused(tab)
}

test "the rest of the chain can still be added to, reordered and removed" {
  set_time_limit(2m)
  tab = open_with(already_sold())
  add_dev(tab, "Selling to Cat")
  expect names(tab) == ["Ann", "Bob", "Cat", "Dev"] and payments(tab)[0] == paid
  swap_last_two(tab)
  remove(tab, "Cat")
  expect names(tab) == ["Ann", "Bob", "Dev"] and payments(tab)[0] == paid
}

test "once a completed sale is unpinned, its buyer can be removed" {
  tab = open_with(already_sold())
  tab.click(each("Pin Fri 26 Feb for 1 Birch Row", "1 Birch Row, Fri 26 Feb: Pinned"))
  expect headline(tab) == "Everyone moves on Monday 1 March 2027"
  remove(tab, "Ann")
  expect names(tab) == ["Bob", "Cat"]
}

test "a pin on a sale that hasn't completed moves with one click" {
  tab = open_with(already_sold())
  for day in ["Tue 2 Mar", "Wed 3 Mar"] {
    tab.click("2 Cedar Way, {day}: Would also work")
    expect pins(tab) == ["Fri 26 Feb", day]
  }
}
