// What the page says of a plan, or of there being none.
import ../model/chain { Chain }
import ../model/days { Day }
import ../model/planner { Plan }
import ./advice
import ./dates { full_date, long_date }
import ./phrases { nights, pounds, series }

pub fn headline(chain: Chain, found: read Plan?) -> Text {
  if chain.sale_count() == 0 { return "Who’s in the chain?" }
  plan = found else return "No plan works yet"
  in_order = plan.sorted()
  (first, last) = (in_order[0], in_order[plan.size - 1])
  match planner.day_count(plan) {
    1 => "Everyone moves on {full_date(first)}"
    2 => "Two moving days: {long_date(first)} and {long_date(last)}"
    count => "{count} moving days, from {long_date(first)} to {long_date(last)}"
  }
}

pub fn explanation(chain: Chain, today: Day, found: Plan?) -> Text {
  if chain.households.is_empty() {
    return "Start at the bottom, with the buyer who has nothing to sell."
  }

  if chain.sale_count() == 0 {
    return "Now add whoever is selling to {chain.households[0].name}."
  }

  if found is none and chain.last_day() < today {
    return "The calendar ended on {full_date(chain.last_day())}. {advice.when_ended(chain, today)}"
  }

  plan = found
    else return "No set of dates up to {long_date(chain.last_day())} keeps to what everyone has agreed."

  who_bridges = gaps(chain, plan) else return "Nobody spends a night between homes."
  reason = if chain.has_pins() { "fits everyone and the pinned dates" } else { "suits everyone" }
  "No single day {reason}, but the gap can be bridged. {who_bridges}"
}

pub fn summary(chain: Chain, plan: Plan) -> Text {
  "{headline(chain, plan)}. {gaps(chain, plan) else ""}".trim()
}

fn gaps(chain: Chain, plan: Plan) -> Text? {
  var parts = List<Text>()
  for position, household in chain.households {
    count = planner.nights_between(plan, position)
    if count > 0 {
      parts.push("{household.name} would rent for {nights(count)}")
    }

    if count < 0 {
      cost = household.buying_first_cost
      at_a_cost: Text = if cost == 0 { "" } else { " at a cost of {pounds(cost)}" }
      parts.push("{household.name} would own both homes for {nights(-count)}{at_a_cost}")
    }
  }

  if parts.is_empty() { none } else { "{series(parts)}." }
}
