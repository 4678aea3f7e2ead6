import test_tabs { css }
import ../model/helpers { away_on, easy_chain, march, stuck_chain }
import ../page_helpers { dates, headline, open_with, pins }

with test_tabs

test "each option says who gives way, by how much, and what follows" {
  tab = open_with(stuck_chain())
  expect headline(tab) == "No plan works yet"
  expect tab.texts(css(".request p")) == [
    "Cat Rent for 4 nights between homes The limit is 2 nights at present.",
    "Dev Shorten notice to 4 days It’s 8 days at present.",
    "Ann Get the mortgage offer extended to Mon 8 Mar Its last day is Fri 5 Mar.",
  ]
  expect tab.texts(css(".outcome")) == [
    "Two moving days: Friday 5 March and Tuesday 9 March. Cat would rent for 4 nights.",
    "Everyone moves on Friday 5 March 2027.",
    "Two moving days: Monday 8 March and Tuesday 9 March. Cat would rent for 1 night.",
  ]
}

test "agreeing to an option gives the plan that it promised" {
  tab = open_with(stuck_chain())
  for at, promised in tab.texts(css(".outcome")) {
    tab.click("Agreed: option {at + 1}")
    expect promised.starts_with("{headline(tab)}.")
    tab.click("Undo")
  }
}

test "a double click gives one answer" {
  tab = open_with(stuck_chain())
  tab.double_click("Agreed: option 1")
  expect dates(tab) == ["Fri 5 Mar", "Fri 5 Mar", "Tue 9 Mar"]
  tab.double_click("Said no: Dev, option 1")
  expect tab.texts(css(".refusals span")) == ["Dev won’t shorten notice"]
}

test "someone who has said no isn't asked again until she chooses to" {
  tab = open_with(stuck_chain())
  for name in ["Cat", "Dev", "Ann", "Bob"] { tab.click("Said no: {name}, option 1") }
  expect tab.count(css(".option")) == 0
  expect tab.has_text(css(".shortlist"), "There’s nothing left to ask for.")
  tab.click("Ask again: Dev won’t shorten notice")
  expect tab.texts(css(".request strong")) == ["Dev"]
}

test "moving an agreed date names both sides" {
  var chain = easy_chain()
  chain.pin(1, march(2))
  chain.households[2].availability = away_on([1, 2])
  tab = open_with(chain)
  expect tab.texts(css(".request p")) == [
    "Cat Be free to move on Tue 2 Mar That day is ruled out at present.",
    "Bob and Cat Move the sale of 2 Cedar Way to Wed 3 Mar It’s pinned to Tue 2 Mar.",
  ]
  tab.click("Agreed: option 2")
  expect pins(tab) == ["Wed 3 Mar"]
}

test "a request can be copied for an email" {
  tab = open_with(stuck_chain())
  tab.click("Copy request: option 2")
  expect tab.copied() == """
    Could the following be agreed?

    - Dev: Shorten notice to 4 days. It’s 8 days at present.

    If so: Everyone moves on Friday 5 March 2027.
    """
}

test "she's told when waiting would save asking anyone" {
  var chain = easy_chain()
  chain.households[1].notice_days = 25  // That ends on Good Friday.
  tab = open_with(chain)
  expect tab.texts(css(".later p + p")) == ["Everyone moves on Tuesday 30 March 2027."]
  tab.click("Look 5 weeks ahead")
  expect headline(tab) == "Everyone moves on Tuesday 30 March 2027"
  expect tab.count(css(".later, .option")) == 0
}
