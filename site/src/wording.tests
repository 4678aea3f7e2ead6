import ./model/helpers { confirmed, easy_chain, march }
import ./model/slow_model { small_case }

test "the headline counts days, and not sales" {
  chain = easy_chain()
  expect headline(chain, [5, 5, 5].map(march)) == "Everyone moves on Friday 5 March 2027"
  expect headline(chain, [5, 8, 8].map(march))
    == "Two moving days: Friday 5 March and Monday 8 March"
  expect headline(chain, [5, 8, 9].map(march))
    == "3 moving days, from Friday 5 March to Tuesday 9 March"
  expect headline(chain, none) == "No plan works yet"
}

test "the headline has each day once and in date order, when someone buys first" {
  expect headline(easy_chain(), each([19, 12, 12], [19, 12, 19], [12, 19, 12]).map(march))
    == "Two moving days: Friday 12 March and Friday 19 March"
  expect headline(easy_chain(), [9, 12, 5].map(march))
    == "3 moving days, from Friday 5 March to Friday 12 March"
}

test "the explanation names everyone who bridges" {
  expect explanation(easy_chain(), march(1), [5, 8, 9].map(march))
    == "No single day suits everyone, but the gap can be bridged. Bob would rent for 3 nights and Cat would rent for 1 night."
  expect explanation(easy_chain(), march(1), [9, 8, 12].map(march))
    .ends_with("Bob would own both homes for 1 night and Cat would rent for 4 nights.")
}

test "a cost is given for each household that buys first, and for nobody else" {
  var chain = easy_chain()
  for who, edit household in chain.households { household.buying_first_cost = 1000 * (who + 1) }
  said =
    [[9, 8, 5], [9, 8, 12], [9, 9, 8], [9, 9, 9]].map(plan => gaps(chain, plan.map(march)) else "")
  expect said == [
    "Bob would own both homes for 1 night at a cost of £2,000 and Cat would own both homes for 3 nights at a cost of £3,000.",
    "Bob would own both homes for 1 night at a cost of £2,000 and Cat would rent for 4 nights.",
    "Cat would own both homes for 1 night at a cost of £3,000.",
    "",
  ]
}

test "a calendar that has run out is given as the reason for having no plan" {
  expect explanation(easy_chain(), march(15), none)
    .starts_with("No set of dates up to Monday 15 March")
  expect explanation(easy_chain(), march(16), none)
    .starts_with("The calendar ended on Monday 15 March 2027")
}

test "each piece of advice is given just when she could follow it" {
  (weeks, days_since_exchange) = (each(1, 25, 26), each(0, 5, 182, 183))
  for seed in 0..200 {
    var (chain, _) = small_case(seed)
    today: Day = chain.exchange + days_since_exchange
    chain = confirmed(Chain { ..chain, weeks }, today)
    pins = chain.households[1..].filter_map(it => it.pinned)
    has_completed_sale = pins.any(day => day < today)
    has_other_pin = pins.any(day => day >= today)
    has_refusal = chain.households.any(it => it.refused.size > 0)
    is_past_limit = days_since_exchange > 26 * 7

    stuck = "{explanation(chain, today, none)} {advice_when_stuck(chain, today)}"
    expect stuck.contains("further ahead") == (weeks < 26 and not is_past_limit)
    expect stuck.contains("removing a pin") == has_other_pin
    expect stuck.contains("going back") == has_refusal
    expect stuck.contains("is the limit") == is_past_limit
    expect stuck.contains("restarts everyone’s notice") == is_past_limit

    split = advice_when_split(chain, today)
    expect split.contains("no longer possible") == has_completed_sale
    expect split.contains("removing a pin") == (has_other_pin and not has_completed_sale)
    expect split.contains("going back") == (has_refusal and not has_completed_sale)
  }
}

test "a stuck chain can be given all three pieces of advice" {
  var chain = easy_chain()
  chain.pin(0, march(5))
  chain.households[0].refused = [:dates]
  expect advice_when_stuck(chain, march(1))
    == "There’s nothing left to ask for. Try looking further ahead, removing a pin, or going back to someone who has said no."
}
