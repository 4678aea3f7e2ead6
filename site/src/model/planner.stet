// Proposes a completion day for each sale.
import ./chain { Chain, Household }
import ./days { Day }
import ./funds { Standing, are_standings }
import ./questions
import ./rules { bridgers, is_one_day, works }
import ./search { Cost }

part proofs/planner

// The completion day of each sale, from the bottom of the chain to the top.
pub type Plan = List<Day>

// A loan costs more than all the nights that the longest chain could have, and a gap more than all
// of those and its loans.
const cost_of_a_loan = 10_000
const cost_of_a_gap = 1_000_000

// The best of the plans that work, or none if no plan does.
pub fn best_plan(chain: Chain, today: Day) -> Plan? {
  claim rules.is_best(chain, today, result)

  if chain.sale_count() == 0 or not questions.open(chain, today).is_empty() { return none }
  (calendar, standings) = (chain.calendar(), funds.standings(chain))
  prove every plan: Plan {
    if plan.size == chain.sale_count() {
      is_priced_fairly(chain, standings, today, calendar, plan, plan.size)
    }
  } by {
    pricing_is_fair(chain, standings, today, calendar, plan, plan.size)
  }

  search.cheapest(
    chain.sale_count(),
    calendar,
    (sale, previous, day) => cost(chain, standings, today, sale, previous, day),
  )
}

pub fn day_count(plan: [Day]) -> Size {
  // In the usual order, each household that moves twice adds one moving day.
  claim if plan.size >= 1 and (every sale in 1..plan.size { plan[sale - 1] <= plan[sale] }) {
    result == bridgers(plan, plan.size) + 1
  }

  claim if plan.size >= 1 { (result == 1) == is_one_day(plan) }

  distinct = Set.of(plan)
  prove if plan.size >= 1 and (every sale in 1..plan.size { plan[sale - 1] <= plan[sale] }) {
    distinct.size == bridgers(plan, plan.size) + 1
  } by {
    each_bridger_adds_a_day(plan, distinct.keys(), plan.size)
  }

  distinct.size
}

pub fn gap_count(plan: [Day]) -> Size {
  claim result == bridgers(plan, plan.size)

  var count: Size = 0
  for sale, day in plan {
    if sale > 0 and plan[sale - 1] != day { count += 1 }
  }

  count
}

// The nights that the household at this position spends between selling and buying. If it buys
// first, they're negative.
pub fn nights_between(plan: [Day], position: Size) -> Int {
  if 0 < position < plan.size { plan[position] - plan[position - 1] } else { 0 }
}

fn cost(
  chain: Chain,
  standings: [Standing],
  today: Day,
  sale: Size,
  previous: Day?,
  day: Day,
) -> Cost? {
  if not fits(chain, standings, today, sale, previous, day) { return none }
  nights = day - (previous else day)
  if nights == 0 { return 0 }
  is_borrowing = nights < 0 and standings.get(sale) is some(:covered(loan)) and loan > 0
  cost_of_a_gap + (if is_borrowing { cost_of_a_loan } else { 0 }) + nights.abs()
}

// Whether a sale can complete on this day of the calendar, if its buyer sells on `previous`.
pub fn fits(
  chain: Chain,
  standings: [Standing],
  today: Day,
  sale: Size,
  previous: Day?,
  day: Day,
) -> Bool {
  if sale >= chain.sale_count() { return false }
  buyer = chain.buyer(sale)
  seller = chain.seller(sale)
  if previous is some(sold) {
    if not (-buyer.max_overlap <= day - sold <= buyer.max_nights) { return false }
    if day < sold and standings.get(sale) is not some(:covered(_)) { return false }
  }

  if buyer.mortgage_expiry is some(expiry) and day > expiry { return false }
  is_allowed = if seller.pinned is some(pinned) { day == pinned } else { day >= today }
  is_allowed and can_move(chain, buyer, day) and can_move(chain, seller, day)
}

fn can_move(chain: Chain, household: Household, day: Day) -> Bool {
  day - chain.exchange >= household.notice_days and household.availability.is_free(day)
}
