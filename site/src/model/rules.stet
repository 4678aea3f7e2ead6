// What it means for a plan to work. Nothing here runs: it's what the planner is proved against.
// A plan is a list that has the completion day of each sale.
import ./chain { Chain, Household }
import ./days { Day }

pub spec fn works(chain: Chain, today: Day, plan: [Day]) -> Bool {
  plan.size >= 1
    and plan.size == chain.households.size - 1
    and is_past_confirmed(chain, today)
    and every sale in 0..plan.size { sale_works(chain, today, plan, sale) }
}

// Exchanges and sales often slip, so a date before today only counts once she has confirmed it.
pub spec fn is_past_confirmed(chain: Chain, today: Day) -> Bool {
  (chain.exchange >= today or chain.confirmed_exchange == chain.exchange)
    and every who in 1..chain.households.size {
      seller = chain.households[who]
      if seller.pinned is some(day) and day < today { seller.confirmed_sale == day }
    }
}

pub spec fn sale_works(chain: Chain, today: Day, plan: [Day], sale: Int) -> Bool {
  require 0 <= sale < plan.size and plan.size < chain.households.size

  (buyer, seller, day) = (chain.households[sale], chain.households[sale + 1], plan[sale])

  // No purchase comes before the money that it depends on, or after its mortgage offer expires.
  is_funded = sale == 0 or plan[sale - 1] <= day or is_covered(buyer, seller)
  is_in_time = is_offer_valid(buyer, day)

  // Nobody is left between homes, or with both, for longer than they've agreed to be.
  is_gap_agreed = sale == 0 or -buyer.max_overlap <= day - plan[sale - 1] <= buyer.max_nights

  // A pinned date is kept. It's the only kind that may have passed, as it has once a sale is done.
  is_date_allowed = if seller.pinned is some(pinned) { day == pinned } else { day >= today }

  is_funded
    and is_in_time
    and is_gap_agreed
    and is_date_allowed
    and is_in_calendar(chain, day)
    and suits(chain, buyer, day)
    and suits(chain, seller, day)
}

pub spec fn is_offer_valid(buyer: Household, day: Day) -> Bool {
  if buyer.mortgage_expiry is some(expiry) { day <= expiry } else { true }
}

pub spec fn is_in_calendar(chain: Chain, day: Day) -> Bool {
  chain.exchange <= day <= chain.exchange + 7 * chain.weeks and days.is_working_day(day)
}

pub spec fn suits(chain: Chain, household: Household, day: Day) -> Bool {
  is_available(household, day) and day >= chain.exchange + household.notice_days
}

// This mustn't call Availability.is_free, or a slip there would change the rule with the code.
pub spec fn is_available(household: Household, day: Day) -> Bool {
  match household.availability.basis {
    :any_day_except => not household.availability.listed.has(day)
    :only_on => household.availability.listed.has(day)
  }
}

// Only a household that's covered may buy before it sells.
pub spec fn is_covered(buyer: Household, seller: Household) -> Bool {
  can_afford(buyer, seller) and loan_for(buyer, seller) <= buyer.max_loan
}

// The buyer's four figures are known, and they'd have enough even after the cost of buying first.
// It isn't enough that they aren't short, since their sale has to repay a loan for that cost too.
pub spec fn can_afford(buyer: Household, seller: Household) -> Bool {
  seller.price is some(price)
    and buyer.owed is some(owed)
    and buyer.own_money is some(own_money)
    and buyer.price is some(proceeds)
    and price + buyer.buying_first_cost + owed <= own_money + proceeds
}

pub spec fn loan_for(buyer: Household, seller: Household) -> Int {
  price = seller.price else return 0
  own_money = buyer.own_money else return 0
  due = price + buyer.buying_first_cost
  if own_money >= due { 0 } else { due - own_money }
}

// The loan that a household takes in this plan.
pub spec fn borrowed(households: [Household], plan: [Day], who: Int) -> Int {
  buyer = households.get(who) else return 0
  seller = households.get(who + 1) else return 0
  if 0 < who < plan.size and plan[who] < plan[who - 1] { loan_for(buyer, seller) } else { 0 }
}

// The first household has no sale, so only the price that they pay and their own money count.
pub spec fn is_short_by(chain: Chain, who: Int, amount: Int) -> Bool {
  buyer = chain.households.get(who) else return false
  price = chain.households.get(who + 1)?.price else return false
  own_money = buyer.own_money else return false
  amount > 0
    and if who == 0 {
      price == own_money + amount
    } else {
      buyer.owed is some(owed)
        and buyer.price is some(proceeds)
        and price + owed == own_money + proceeds + amount
    }
}

// How many of the buyers in the first `sales` sales have a gap, whether they rent or own both
// homes.
pub spec fn bridgers(plan: [Day], sales: Int) -> Int {
  require sales <= plan.size
  claim result >= 0
  claim (result == 0) == every sale in 0..sales { plan[sale] == plan[0] }

  if sales <= 1 { return 0 }
  bridgers(plan, sales - 1) + if plan[sales - 2] == plan[sales - 1] { 0 } else { 1 }
}

// How many of those buyers buy first, and need a loan to do it.
pub spec fn loans(households: [Household], plan: [Day], sales: Int) -> Int {
  require sales <= plan.size
  claim 0 <= result <= max(sales, 0)

  if sales <= 1 { return 0 }
  loans(households, plan, sales - 1) + if borrowed(households, plan, sales - 1) > 0 { 1 } else { 0 }
}

// The nights in all of those buyers' gaps together.
pub spec fn nights(plan: [Day], sales: Int) -> Int {
  require sales <= plan.size
  claim result >= 0

  if sales <= 1 { return 0 }
  (sold, bought) = (plan[sales - 2], plan[sales - 1])
  nights(plan, sales - 1) + if sold <= bought { bought - sold } else { sold - bought }
}

// Of two plans, the better has fewer gaps, then fewer loans, then fewer nights in its gaps, and
// then the earlier date for the top sale, and so on down.
pub spec fn is_as_good(households: [Household], plan: [Day], other: [Day]) -> Bool {
  require plan.size == other.size

  sales = plan.size
  (gaps, other_gaps) = (bridgers(plan, sales), bridgers(other, sales))
  (borrowers, other_borrowers) = (loans(households, plan, sales), loans(households, other, sales))
  (length, other_length) = (nights(plan, sales), nights(other, sales))
  if gaps != other_gaps { return gaps < other_gaps }
  if borrowers != other_borrowers { return borrowers < other_borrowers }
  if length != other_length { return length < other_length }
  is_as_soon(plan, other)
}

// This goes by the last sale on which the two plans differ.
pub spec fn is_as_soon(plan: [Day], other: [Day]) -> Bool {
  day = plan.last() else return true
  other_day = other.last() else return true
  if day != other_day { return day < other_day }
  is_as_soon(plan[..plan.size - 1], other[..other.size - 1])
}

// It's the best plan that works, or none if no plan does.
pub spec fn is_best(chain: Chain, today: Day, found: List<Day>?) -> Bool {
  (if found is some(plan) { works(chain, today, plan) } else { true }) and every other: List<Day> {
    if works(chain, today, other) {
      found is some(plan) and is_as_good(chain.households, plan, other)
    }
  }
}

// What follows from being the best. The plan works, and if any plan does then one is found. No
// other has fewer households with a gap, so the chain is only split when no single day suits
// everyone.
pub proof fn best_has_fewest_gaps(chain: Chain, today: Day, found: List<Day>?) {
  require is_best(chain, today, found)
  claim if found is some(plan) { works(chain, today, plan) }
  claim every other: List<Day> {
    if works(chain, today, other) {
      found is some(plan) and bridgers(plan, plan.size) <= bridgers(other, other.size)
    }
  }

  claim every other: List<Day> {
    if works(chain, today, other) and is_one_day(other) { found is some(plan) and is_one_day(plan) }
  }
}

// A plan that's promised as the best is the one that the planner will give.
pub proof fn only_one_is_best(chain: Chain, today: Day, plan: List<Day>) {
  require is_best(chain, today, plan)
  claim not is_best(chain, today, none)
  claim every other: List<Day> {
    if is_best(chain, today, other) { other == plan }
  } by {
    equally_soon_are_equal(other, plan)
  }
}

proof fn equally_soon_are_equal(plan: [Day], other: [Day]) {
  require plan.size == other.size and is_as_soon(plan, other) and is_as_soon(other, plan)
  claim plan == other

  if plan.size > 0 {
    equally_soon_are_equal(plan[..plan.size - 1], other[..other.size - 1])
  }
}

pub spec fn is_one_day(plan: [Day]) -> Bool {
  every sale in 0..plan.size { plan[sale] == plan[0] }
}

// A sale depends on one further down unless its buyer, or a household between them, is covered.
pub spec fn is_waiting_for(chain: Chain, sale: Int, below: Int) -> Bool {
  require 0 <= below and sale + 1 < chain.households.size

  every who in below + 1..=sale {
    not is_covered(chain.households[who], chain.households[who + 1])
  }
}

// The harm that the rules are there to prevent, from the side of one household that's buying.
pub proof fn nobody_is_harmed(chain: Chain, today: Day, plan: [Day], buyer: Size) {
  require works(chain, today, plan) and buyer < plan.size

  spec household = chain.households[buyer]

  // If they pay before they're paid, their own money and their agreed loan meet the whole price and
  // the cost of buying first. What their sale leaves them, once what they owe is paid off, then
  // repays all that they borrowed.
  claim if buyer > 0 and plan[buyer] < plan[buyer - 1] {
    chain.households[buyer + 1].price is some(price)
      and household.own_money is some(own_money)
      and household.price is some(proceeds)
      and household.owed is some(owed)
      and own_money + household.max_loan >= price + household.buying_first_cost
      and proceeds - owed >= price + household.buying_first_cost - own_money
  }

  // Otherwise they never have to pay while any money that theirs depends on is still to move.
  claim every below in 0..buyer {
    if is_waiting_for(chain, buyer, below) { plan[below] <= plan[buyer] }
  }

  // Once the nights that they agreed to have run out, they have their keys, and only one home.
  claim every day: Day {
    if buyer > 0 and day >= plan[buyer - 1] + household.max_nights { plan[buyer] <= day }
  }

  claim every day: Day {
    if buyer > 0 and day >= plan[buyer] + household.max_overlap { plan[buyer - 1] <= day }
  }

  // No sale that they're waiting for is left until after their own offer has expired.
  claim if household.mortgage_expiry is some(expiry) {
    every sale in 0..=buyer {
      if is_waiting_for(chain, buyer, sale) { plan[sale] <= expiry }
    }
  }

  if buyer > 0 { nobody_is_harmed(chain, today, plan, buyer - 1) }
}

// If no household has both its own money and what it owes filled in, everyone sells before they buy
// or on the same day, and nobody borrows. The nights in all the gaps are then just those from the
// first sale to the last.
pub proof fn figures_are_needed_to_buy_first(chain: Chain, today: Day, plan: [Day], sales: Int) {
  require works(chain, today, plan) and 1 <= sales <= plan.size
  require every household in chain.households {
    household.own_money is none or household.owed is none
  }

  claim every sale in 1..sales { plan[sale - 1] <= plan[sale] }
  claim loans(chain.households, plan, sales) == 0
  claim nights(plan, sales) == plan[sales - 1] - plan[0]

  if sales > 1 {
    figures_are_needed_to_buy_first(chain, today, plan, sales - 1)
  }
}

// The cost makes no difference to a household that sells first or moves in one day, or to the first
// or the last. If theirs is changed, the plan works just if it did, and has the same loans.
pub proof fn only_buying_first_is_charged(chain: Chain, changed: Chain, today: Day, plan: [Day]) {
  require differs_only_in_costs(chain, changed)
  require every who in 1..min(plan.size, chain.households.size) {
    if plan[who] < plan[who - 1] {
      changed.households[who].buying_first_cost == chain.households[who].buying_first_cost
    }
  }

  claim works(changed, today, plan) == works(chain, today, plan)
  claim every who: Int {
    borrowed(changed.households, plan, who) == borrowed(chain.households, plan, who)
  }
}

pub proof fn shortfalls_ignore_costs(chain: Chain, changed: Chain, who: Int, amount: Int) {
  require differs_only_in_costs(chain, changed)
  claim is_short_by(changed, who, amount) == is_short_by(chain, who, amount)
}

spec fn differs_only_in_costs(chain: Chain, changed: Chain) -> Bool {
  identical(changed, Chain { ..chain, households: changed.households })
    and changed.households.size == chain.households.size
    and every who, after in changed.households {
      identical(after, Household {
        ..chain.households[who],
        buying_first_cost: after.buying_first_cost,
      })
    }
}

// A household whose figures are known, and whose cost is 0, is covered just if it isn't short and
// its agreed loan makes up the price. It borrows only what the price needs.
pub proof fn zero_cost_changes_nothing(buyer: Household, seller: Household) {
  require buyer.buying_first_cost == 0
  claim if seller.price is some(price)
      and buyer.own_money is some(own_money)
      and buyer.owed is some(owed)
      and buyer.price is some(proceeds) {
    can_afford(buyer, seller) == (price + owed <= own_money + proceeds)
      and is_covered(buyer, seller)
        == (can_afford(buyer, seller) and own_money + buyer.max_loan >= price)
      and loan_for(buyer, seller) == max(price - own_money, 0)
  }
}

// A plan never spends money, or counts notice, from something that may not have happened.
pub proof fn nothing_is_taken_as_done(chain: Chain, today: Day, plan: [Day]) {
  require works(chain, today, plan)
  claim every sale, day in plan {
    day >= today or chain.households[sale + 1].confirmed_sale == day
  }

  claim chain.exchange >= today or chain.confirmed_exchange == chain.exchange
}

// The completed sales are just those whose money a plan counts as already paid.
pub proof fn no_past_sale_is_hidden(chain: Chain, today: Day, plan: [Day]) {
  require works(chain, today, plan)
  claim every sale, day in plan { chain.is_completed(sale, today) == (day < today) }
}
