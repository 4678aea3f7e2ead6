// What may and may not be done to a chain in which a sale has completed.
import test_tabs { BrowserTab, css }
import ./model/chain { Household }
import ./model/helpers { already_sold, confirmed, february, march }
import ./page_helpers { headline, move_last_up, names, open_with, payments, pins, saved_chain }

with test_tabs

const paid = "1 Fri 26 Feb Paid Ann Bob 1 Birch Row £300,000 Nothing"
const birch_row_stays = cant_change("1 Birch Row", "Fri 26 Feb")

fn cant_change(home: Str, day: Str) -> Text {
  "The sale of {home} completed on {day}, so its buyer, seller and date can’t change. Unpin it first if it’s wrong."
}

fn expect_nothing_changed(tab: BrowserTab) {
  expect payments(tab)[0] == paid
  expect saved_chain(tab) == already_sold() and tab.is_disabled("Undo")
}

fn expect_turned_down(tab: BrowserTab) {
  expect tab.texts(css("dialog .alert")) == [birch_row_stays]
  tab.click("Cancel")
  expect_nothing_changed(tab)
}

fn add_dev(tab: BrowserTab, place: Str) {
  tab.click("Add household")
  tab.type("Name", "Dev")
  tab.type("Place in the chain", place)
  tab.click("Save")
}

fn remove(tab: BrowserTab, name: Str) {
  tab.click("Edit {name}")
  tab.click("Remove")
}

fn swap_last_two(tab: BrowserTab) {
  tab.click(css(".details"))
  move_last_up(tab)
  tab.click("Save")
}

test "another day is refused for a completed sale, by click or by key" {
  tab = open_with(already_sold())
  cell = "1 Birch Row, Tue 2 Mar: Wouldn’t work"
  if each(true, false) { tab.click(cell) } else { tab.press_in(cell, "enter") }
  expect_nothing_changed(tab)
  expect tab.has_text(css(".toast"), birch_row_stays)
}

test "nobody is added between a completed sale's buyer and seller, and the form keeps its typing" {
  tab = open_with(already_sold())
  add_dev(tab, "Selling to Ann")
  expect names(tab) == ["Ann", "Bob", "Cat"]
  expect tab.value("Name") == "Dev" and tab.value("Place in the chain") == "1"
  expect_turned_down(tab)
}

test "neither side of a completed sale can be removed" {
  tab = open_with(already_sold())
  remove(tab, each("Ann", "Bob"))
  expect_turned_down(tab)
}

test "a removal that's turned down names the lowest completed sale that it would part" {
  var chain = already_sold()
  chain.households[2].max_nights = 7
  chain.households.push(Household { name: "Dev" })
  chain.pin(0, february(25))
  chain.pin(1, february(26))
  tab = open_with(confirmed(chain, march(1)))
  for (name, home, day) in [
    ("Bob", "1 Birch Row", "Thu 25 Feb"), ("Cat", "2 Cedar Way", "Fri 26 Feb"),
  ] {
    remove(tab, name)
    expect tab.texts(css("dialog .alert")) == [cant_change(home, day)]
    tab.click("Cancel")
  }

  remove(tab, "Dev")
  expect payments(tab) == [
    "1 Thu 25 Feb Paid Ann Bob 1 Birch Row £300,000 Nothing",
    "2 Fri 26 Feb Paid Bob Cat 2 Cedar Way £400,000 No. 1, held 1 night",
  ]
}

test "nobody is moved between a completed sale's buyer and seller" {
  tab = open_with(already_sold())
  swap_last_two(tab)
  expect_turned_down(tab)
}

test "a new order that's turned down saves none of the details, and a blank name is told first" {
  tab = open_with(already_sold())
  tab.click(css(".details"))
  tab.type("Name or reference", "Lee purchase")
  tab.type(css("#weeks"), "8")
  move_last_up(tab)
  tab.click("Save")
  expect tab.texts(css("dialog .alert")) == [birch_row_stays]
  expect tab.value("Name or reference") == "Lee purchase" and tab.value(css("#weeks")) == "8"
  expect saved_chain(tab) == already_sold()

  tab.type("Name or reference", "")
  tab.click("Save")
  expect tab.texts(css("dialog .alert")) == ["Give the chain a name."]
}

test "either side of a completed sale can be corrected, and it stays paid" {
  tab = open_with(already_sold())
  for (name, field, typed) in [("Ann", "Name", "Ann Lee"), ("Bob", "Sale price (£)", "295,000")] {
    tab.click("Edit {name}")
    tab.type(field, typed)
    tab.click("Save")
  }

  expect payments(tab)[0] == "1 Fri 26 Feb Paid Ann Lee Bob 1 Birch Row £295,000 Nothing"
}

test "the rest of the chain can still be added to, reordered and removed" {
  set_time_limit(2m)
  tab = open_with(already_sold())
  add_dev(tab, "Selling to Cat")
  expect names(tab) == ["Ann", "Bob", "Cat", "Dev"] and payments(tab)[0] == paid
  swap_last_two(tab)
  remove(tab, "Cat")
  expect names(tab) == ["Ann", "Bob", "Dev"] and payments(tab)[0] == paid
}

test "once a completed sale is unpinned, its buyer can be removed" {
  tab = open_with(already_sold())
  tab.click(each("Pin Fri 26 Feb for 1 Birch Row", "1 Birch Row, Fri 26 Feb: Pinned"))
  expect headline(tab) == "Everyone moves on Monday 1 March 2027"
  remove(tab, "Ann")
  expect names(tab) == ["Bob", "Cat"]
}

test "Undo brings back a completed sale without asking about it, and Redo unpins it again" {
  tab = open_with(already_sold())
  tab.click("Pin Fri 26 Feb for 1 Birch Row")
  one_day = "Everyone moves on Monday 1 March 2027"
  expect headline(tab) == one_day
  tab.click("Undo")
  expect payments(tab)[0] == paid and tab.count(css(".questions")) == 0
  tab.click("Redo")
  expect headline(tab) == one_day and pins(tab) == []
}

test "a pin on a sale that hasn't completed moves with one click" {
  tab = open_with(already_sold())
  for day in ["Tue 2 Mar", "Wed 3 Mar"] {
    tab.click("2 Cedar Way, {day}: Would also work")
    expect pins(tab) == ["Fri 26 Feb", day]
  }
}
