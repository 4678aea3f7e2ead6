// Proposes a completion day for each sale.
import ./chain { Chain, Household }
import ./days { Day }
import ./questions
import ./rules { bridgers, is_one_day, works }
import ./search { Cost }

part proofs/planner

// The completion day of each sale, from the bottom of the chain to the top.
pub type Plan = List<Day>

// This is more than the nights in the longest calendar, so one household's long wait is always
// preferred to two households' moving twice.
const cost_of_moving_twice = 1000

// The plan that leaves the fewest households between homes, and then for the fewest nights, and
// then finishes soonest.
pub fn best_plan(chain: Chain, today: Day) -> Plan? {
  claim if result is some(plan) { works(chain, today, plan) }

  // If any plan works then one is found, and no other has fewer households moving twice.
  claim every other: Plan {
    if works(chain, today, other) {
      result is some(plan) and bridgers(plan, plan.size) <= bridgers(other, other.size)
    }
  }

  // The chain is only split when no single day suits everyone.
  claim every other: Plan {
    if works(chain, today, other) and is_one_day(other) {
      result is some(plan) and is_one_day(plan)
    }
  }

  // Ties go to the fewest nights, and then to the soonest finish.
  claim rules.is_best(chain, today, result)

  if chain.sale_count() == 0 or not questions.open(chain, today).is_empty() { return none }
  calendar = chain.calendar()
  prove every plan: Plan {
    if plan.size == chain.sale_count() { is_priced_fairly(chain, today, calendar, plan, plan.size) }
  } by {
    pricing_is_fair(chain, today, calendar, plan, plan.size)
  }

  search.cheapest(
    chain.sale_count(),
    calendar,
    (sale, previous, day) => cost(chain, today, sale, previous, day),
  )
}

pub fn day_count(plan: [Day]) -> Size {
  // Each household that moves twice adds one moving day.
  claim if plan.size >= 1 and (every sale in 1..plan.size { plan[sale - 1] <= plan[sale] }) {
    result == bridgers(plan, plan.size) + 1 and (result == 1) == is_one_day(plan)
  }

  distinct = Set.of(plan)
  prove if plan.size >= 1 and (every sale in 1..plan.size { plan[sale - 1] <= plan[sale] }) {
    distinct.size == bridgers(plan, plan.size) + 1
  } by {
    each_bridger_adds_a_day(plan, distinct.keys(), plan.size)
  }

  distinct.size
}

// The nights that the household at this position spends between selling and buying.
pub fn nights_between(plan: [Day], position: Size) -> Int {
  if 0 < position < plan.size { plan[position] - plan[position - 1] } else { 0 }
}

fn cost(chain: Chain, today: Day, sale: Size, previous: Day?, day: Day) -> Cost? {
  if not fits(chain, today, sale, previous, day) { return none }
  nights = day - (previous else day)
  if nights == 0 { 0 } else { cost_of_moving_twice + nights }
}

// Whether a sale can complete on this day of the calendar, if its buyer sold on `previous`.
pub fn fits(chain: Chain, today: Day, sale: Size, previous: Day?, day: Day) -> Bool {
  if sale >= chain.sale_count() { return false }
  buyer = chain.buyer(sale)
  seller = chain.seller(sale)
  if previous is some(sold) and not (0 <= day - sold <= buyer.max_nights) { return false }
  if buyer.mortgage_expiry is some(expiry) and day > expiry { return false }
  is_allowed = if seller.pinned is some(pinned) { day == pinned } else { day >= today }
  is_allowed and can_move(chain, buyer, day) and can_move(chain, seller, day)
}

fn can_move(chain: Chain, household: Household, day: Day) -> Bool {
  day - chain.exchange >= household.notice_days and household.availability.is_free(day)
}
