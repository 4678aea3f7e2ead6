import test_tabs { css }
import ../model/chain { Chain }
import ../model/helpers { away_on, confirmed, easy_chain, march, stuck_chain }
import ../page_helpers {
  asks_shown, dates, headline, open_late_at_night, open_with, pins, saved_chain, wait_past_midnight,
}

with test_tabs

test "each option says who gives way, by how much, and what follows" {
  tab = open_with(stuck_chain())
  expect headline(tab) == "No plan works yet"
  expect asks_shown(tab) == [
    "Cat Rent for 4 nights between homes The limit is 2 nights at present.",
    "Dev Shorten notice to 4 days It’s 8 days at present.",
    "Ann Get the mortgage offer extended to Mon 8 Mar Its last day is Fri 5 Mar.",
  ]
  expect tab.texts(css(".outcome")) == [
    "Two moving days: Friday 5 March and Tuesday 9 March. Cat would rent for 4 nights.",
    "Everyone moves on Friday 5 March 2027.",
    "Two moving days: Monday 8 March and Tuesday 9 March. Cat would rent for 1 night.",
  ]
}

test "agreeing to an option gives the plan that it promised" {
  tab = open_with(stuck_chain())
  for at, promised in tab.texts(css(".outcome")) {
    tab.click("Agreed: option {at + 1}")
    expect promised.starts_with("{headline(tab)}.")
    tab.click("Undo")
  }
}

test "a double click gives one answer" {
  tab = open_with(stuck_chain())
  tab.double_click("Agreed: option 1")
  expect dates(tab) == ["Fri 5 Mar", "Fri 5 Mar", "Tue 9 Mar"]
  tab.double_click("Said no: Dev, option 1")
  expect tab.texts(css(".refusals span")) == ["Dev won’t shorten notice"]
}

test "someone who has said no isn't asked again until she chooses to" {
  tab = open_with(stuck_chain())
  for name in ["Cat", "Dev", "Ann", "Bob"] { tab.click("Said no: {name}, option 1") }
  expect tab.count(css(".option")) == 0
  expect tab.has_text(css(".shortlist"), "There’s nothing left to ask for.")
  tab.click("Ask again: Dev won’t shorten notice")
  expect tab.texts(css(".request strong")) == ["Dev"]
}

test "moving an agreed date names both sides" {
  var chain = easy_chain()
  chain.pin(1, march(2))
  chain.households[2].availability = away_on([1, 2])
  tab = open_with(chain)
  expect asks_shown(tab) == [
    "Cat Be free to move on Tue 2 Mar That day is ruled out at present.",
    "Bob and Cat Move the sale of 2 Cedar Way to Wed 3 Mar It’s pinned to Tue 2 Mar.",
  ]
  tab.click("Agreed: option 2")
  expect pins(tab) == ["Wed 3 Mar"]
}

test "a request can be copied for an email" {
  tab = open_with(stuck_chain())
  tab.click("Copy request: option 2")
  expect tab.copied() == """
    Could the following be agreed?

    - Dev: Shorten notice to 4 days. It’s 8 days at present.

    If so: Everyone moves on Friday 5 March 2027.
    """
}

test "she's told when waiting would save asking anyone" {
  var chain = easy_chain()
  chain.households[1].notice_days = 25  // That ends on Good Friday.
  tab = open_with(chain)
  expect tab.texts(css(".later p + p")) == ["Everyone moves on Tuesday 30 March 2027."]
  tab.click("Look 5 weeks ahead")
  expect headline(tab) == "Everyone moves on Tuesday 30 March 2027"
  expect tab.count(css(".later, .option")) == 0
}

test "she's told when waiting would bring a split chain down to one day" {
  var chain = easy_chain()
  chain.households[0].availability = away_on([15])
  chain.households[1].max_nights = 3
  chain.households[3].notice_days = 14
  tab = open_with(chain)
  expect dates(tab) == ["Fri 12 Mar", "Mon 15 Mar", "Mon 15 Mar"]
  expect tab.texts(css(".later p + p")) == ["Everyone moves on Tuesday 16 March 2027."]
  tab.click("Look 3 weeks ahead")
  expect headline(tab) == "Everyone moves on Tuesday 16 March 2027"
  expect saved_chain(tab) == Chain { ..chain, weeks: 3 }
}

// Cat's sale is pinned to today, when Bob is away and Cat hasn't had her notice.
fn pinned_too_soon() -> Chain {
  var chain = easy_chain()
  chain.pin(1, march(1))
  chain.households[1].availability = away_on([1, 4])
  chain.households[2].notice_days = 2
  chain.households[2].mortgage_expiry = march(10)
  chain
}

test "agreeing to an option saves each of its asks, and nothing else" {
  var chain = pinned_too_soon()
  tab = open_with(chain)
  expect tab.texts(css(".option:first-of-type .request span"))
    == ["Be free to move on Mon 1 Mar", "Do without any notice"]
  tab.click("Agreed: option 1")
  chain.households[1].availability = away_on([4])
  chain.households[2].notice_days = 0
  expect saved_chain(tab) == chain
}

test "a no is saved for one household and one subject, and so is asking again" {
  var chain = pinned_too_soon()
  tab = open_with(chain)
  tab.click("Said no: Cat, option 1")
  expect tab.texts(css(".request span")) == ["Move the sale of 2 Cedar Way to Wed 3 Mar"]
  tab.click("Said no: Bob and Cat, option 1")
  expect tab.texts(css(".refusals span"))
    == ["Cat won’t shorten notice", "Bob and Cat won’t move the agreed date"]
  expect tab.count(css(".option")) == 0
  tab.click("Ask again: Cat won’t shorten notice")
  chain.households[2].refused = [:pin]
  expect saved_chain(tab) == chain
}

test "a page that's left open overnight stops offering to move a sale that has completed" {
  var chain = easy_chain()
  chain.pin(0, march(1))
  chain.households[2].notice_days = 2
  chain.households[2].refused = [:notice]
  tab = open_late_at_night(chain)
  expect tab.texts(css(".request span"))
    == ["Rent for 2 nights between homes", "Move the sale of 1 Birch Row to Wed 3 Mar"]
  wait_past_midnight()
  for answer in ["Exchanged", "Completed: 1 Birch Row"] { tab.click(answer) }
  expect tab.texts(css(".request span")) == ["Rent for 2 nights between homes"]
  tab.click("Agreed: option 1")
  expect dates(tab) == ["Mon 1 Mar", "Wed 3 Mar", "Wed 3 Mar"]
}

// Ann's purchase completed last Friday, two days after her mortgage offer ran out.
fn pinned_too_late() -> Chain {
  var chain = Chain { ..easy_chain(), exchange: march(1) - 7 }
  chain.households[0].mortgage_expiry = march(1) - 5
  chain.pin(0, march(1) - 3)
  confirmed(chain, march(1))
}

test "nobody is asked to extend an offer to a day that has passed" {
  tab = open_with(pinned_too_late())
  expect tab.texts(css(".request span")) == []
  tab.click("Pin Fri 26 Feb for 1 Birch Row")
  expect tab.texts(css(".request span")) == ["Get the mortgage offer extended to Mon 1 Mar"]
}
