// What it means for a plan to work. Nothing here runs: it's what the planner is proved against.
// A plan is a list that has the completion day of each sale.
import ./chain { Chain, Household }
import ./days { Day }

pub spec fn works(chain: Chain, today: Day, plan: [Day]) -> Bool {
  plan.size >= 1
    and plan.size == chain.households.size - 1
    and is_past_confirmed(chain, today)
    and every sale in 0..plan.size { sale_works(chain, today, plan, sale) }
}

// Exchanges and sales often slip, so a date before today only counts once she has confirmed it.
pub spec fn is_past_confirmed(chain: Chain, today: Day) -> Bool {
  (chain.exchange >= today or chain.confirmed_exchange == chain.exchange)
    and every who in 1..chain.households.size {
      seller = chain.households[who]
      if seller.pinned is some(day) and day < today { seller.confirmed_sale == day }
    }
}

pub spec fn sale_works(chain: Chain, today: Day, plan: [Day], sale: Int) -> Bool {
  require 0 <= sale < plan.size and plan.size < chain.households.size

  (buyer, seller, day) = (chain.households[sale], chain.households[sale + 1], plan[sale])

  // No purchase comes before the money that it depends on, or after its mortgage offer expires.
  is_funded = sale == 0 or plan[sale - 1] <= day
  is_in_time = is_offer_valid(buyer, day)

  // Nobody is left between homes for longer than they've agreed to be.
  is_gap_agreed = sale == 0 or day - plan[sale - 1] <= buyer.max_nights

  // A pinned date is kept. It's the only kind that may have passed, as it has once a sale is done.
  is_date_allowed = if seller.pinned is some(pinned) { day == pinned } else { day >= today }

  is_funded
    and is_in_time
    and is_gap_agreed
    and is_date_allowed
    and is_in_calendar(chain, day)
    and suits(chain, buyer, day)
    and suits(chain, seller, day)
}

pub spec fn is_offer_valid(buyer: Household, day: Day) -> Bool {
  if buyer.mortgage_expiry is some(expiry) { day <= expiry } else { true }
}

pub spec fn is_in_calendar(chain: Chain, day: Day) -> Bool {
  chain.exchange <= day <= chain.exchange + 7 * chain.weeks and days.is_working_day(day)
}

pub spec fn suits(chain: Chain, household: Household, day: Day) -> Bool {
  is_available(household, day) and day >= chain.exchange + household.notice_days
}

// This mustn't call Availability.is_free, or a slip there would change the rule with the code.
pub spec fn is_available(household: Household, day: Day) -> Bool {
  match household.availability.basis {
    :any_day_except => not household.availability.listed.has(day)
    :only_on => household.availability.listed.has(day)
  }
}

// The first household has no sale, so only the price that they pay and their own money count.
pub spec fn is_short_by(chain: Chain, who: Int, amount: Int) -> Bool {
  buyer = chain.households.get(who) else return false
  price = chain.households.get(who + 1)?.price else return false
  own_money = buyer.own_money else return false
  amount > 0 and if who == 0 {
    price == own_money + amount
  } else {
    buyer.owed is some(owed)
      and buyer.price is some(proceeds)
      and price + owed == own_money + proceeds + amount
  }
}

// How many of the buyers in the first `sales` sales spend a night between homes.
pub spec fn bridgers(plan: [Day], sales: Int) -> Int {
  require sales <= plan.size
  claim result >= 0

  if sales <= 1 { return 0 }
  bridgers(plan, sales - 1) + if plan[sales - 2] == plan[sales - 1] { 0 } else { 1 }
}

// Of two plans, the better has fewer households moving twice, then fewer nights from its first sale
// to its last, and then finishes sooner.
pub spec fn is_as_good(plan: [Day], other: [Day]) -> Bool {
  require plan.size >= 1 and other.size >= 1

  (moves, other_moves) = (bridgers(plan, plan.size), bridgers(other, other.size))
  (nights, other_nights) = (plan[plan.size - 1] - plan[0], other[other.size - 1] - other[0])
  if moves != other_moves { return moves < other_moves }
  if nights != other_nights { return nights < other_nights }
  is_as_soon(plan, other)
}

// This goes by the last sale on which the two plans differ.
pub spec fn is_as_soon(plan: [Day], other: [Day]) -> Bool {
  day = plan.last() else return true
  other_day = other.last() else return true
  if day != other_day { return day < other_day }
  is_as_soon(plan[..plan.size - 1], other[..other.size - 1])
}

// It's the best plan that works, or none if no plan does.
pub spec fn is_best(chain: Chain, today: Day, found: List<Day>?) -> Bool {
  (if found is some(plan) { works(chain, today, plan) } else { true }) and every other: List<Day> {
    if works(chain, today, other) { found is some(plan) and is_as_good(plan, other) }
  }
}

// So a plan that's promised as the best is the one that the planner will give.
pub proof fn only_one_is_best(chain: Chain, today: Day, plan: List<Day>) {
  require is_best(chain, today, plan)
  claim not is_best(chain, today, none)
  claim every other: List<Day> {
    if is_best(chain, today, other) { other == plan }
  } by {
    equally_soon_are_equal(other, plan)
  }
}

proof fn equally_soon_are_equal(plan: [Day], other: [Day]) {
  require plan.size == other.size and is_as_soon(plan, other) and is_as_soon(other, plan)
  claim plan == other

  if plan.size > 0 {
    equally_soon_are_equal(plan[..plan.size - 1], other[..other.size - 1])
  }
}

pub spec fn is_one_day(plan: [Day]) -> Bool {
  every sale in 0..plan.size { plan[sale] == plan[0] }
}

// The harm that the rules are there to prevent, from the side of one household that's buying.
pub proof fn nobody_is_harmed(chain: Chain, today: Day, plan: [Day], buyer: Size) {
  require works(chain, today, plan) and buyer < plan.size

  // They never have to pay while any of the money from further down is still to move.
  claim every below in 0..buyer { plan[below] <= plan[buyer] }

  // Once the nights that they agreed to have run out, they have their keys.
  claim every day: Day {
    if buyer > 0 and day >= plan[buyer - 1] + chain.households[buyer].max_nights {
      plan[buyer] <= day
    }
  }

  // No sale that they're waiting for is left until after their own offer has expired.
  claim if chain.households[buyer].mortgage_expiry is some(expiry) {
    every sale in 0..=buyer { plan[sale] <= expiry }
  }

  if buyer > 0 { nobody_is_harmed(chain, today, plan, buyer - 1) }
}

// A plan never spends money, or counts notice, from something that may not have happened.
pub proof fn nothing_is_taken_as_done(chain: Chain, today: Day, plan: [Day]) {
  require works(chain, today, plan)
  claim every sale, day in plan {
    day >= today or chain.households[sale + 1].confirmed_sale == day
  }

  claim chain.exchange >= today or chain.confirmed_exchange == chain.exchange
}

// The completed sales are just those whose money a plan counts as already paid.
pub proof fn no_past_sale_is_hidden(chain: Chain, today: Day, plan: [Day]) {
  require works(chain, today, plan)
  claim every sale, day in plan { chain.is_completed(sale, today) == (day < today) }
}
