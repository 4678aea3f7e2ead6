import ../model/helpers { easy_chain, march }

test "the headline counts days, and not sales" {
  chain = easy_chain()
  expect headline(chain, [5, 5, 5].map(march)) == "Everyone moves on Friday 5 March 2027"
  expect headline(chain, [5, 8, 8].map(march))
    == "Two moving days: Friday 5 March and Monday 8 March"
  expect headline(chain, [5, 8, 9].map(march))
    == "3 moving days, from Friday 5 March to Tuesday 9 March"
  expect headline(chain, none) == "No plan works yet"
}

test "the headline has each day once and in date order, when someone buys first" {
  expect headline(easy_chain(), each([19, 12, 12], [19, 12, 19], [12, 19, 12]).map(march))
    == "Two moving days: Friday 12 March and Friday 19 March"
  expect headline(easy_chain(), [9, 12, 5].map(march))
    == "3 moving days, from Friday 5 March to Friday 12 March"
}

test "the explanation names everyone who bridges" {
  expect explanation(easy_chain(), march(1), [5, 8, 9].map(march))
    == "No single day suits everyone, but the gap can be bridged. Bob would rent for 3 nights and Cat would rent for 1 night."
  expect explanation(easy_chain(), march(1), [9, 8, 12].map(march))
    .ends_with("Bob would own both homes for 1 night and Cat would rent for 4 nights.")
}

test "a cost is given for each household that buys first, and for nobody else" {
  var chain = easy_chain()
  for who, edit household in chain.households { household.buying_first_cost = 1000 * (who + 1) }
  said =
    [[9, 8, 5], [9, 8, 12], [9, 9, 8], [9, 9, 9]].map(plan => gaps(chain, plan.map(march)) else "")
  expect said == [
    "Bob would own both homes for 1 night at a cost of £2,000 and Cat would own both homes for 3 nights at a cost of £3,000.",
    "Bob would own both homes for 1 night at a cost of £2,000 and Cat would rent for 4 nights.",
    "Cat would own both homes for 1 night at a cost of £3,000.",
    "",
  ]
}

test "a calendar that has run out is given as the reason for having no plan" {
  expect explanation(easy_chain(), march(15), none)
    .starts_with("No set of dates up to Monday 15 March")
  expect explanation(easy_chain(), march(16), none)
    .starts_with("The calendar ended on Monday 15 March 2027")
}
