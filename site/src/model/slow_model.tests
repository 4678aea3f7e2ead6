// A slow and obvious version of the rules, which tries every plan for a small chain. It calls none
// of the code that it checks.
import random
import ./availability { Availability }
import ./chain { Chain, Household, Topic }
import ./days { Day }
import ./helpers { confirmed }
import ./slow_calendar { open_days_between }

const exchanges: List<Day> = [
  days.of(2027, 3, 1),    // An ordinary Monday.
  days.of(2027, 3, 23),   // Just before Easter.
  days.of(2027, 5, 1),    // A Saturday, before a bank holiday.
  days.of(2027, 8, 23),   // A week before a bank holiday.
  days.of(2027, 12, 22),  // Christmas and New Year both fall at weekends.
  days.of(2028, 2, 24),   // Just before a leap day.
]

// A chain of two to five households and a day to look at it on, which is anywhere from before
// exchange to after the calendar has ended. Every date that has passed is confirmed. Over half of
// these have no plan.
pub fn small_case(seed: Int, has_figures: Bool = false) -> (Chain, Day) {
  var rng = random.new(seed)
  exchange = exchanges[rng.below(exchanges.size)]
  var chain = Chain { name: "Small", exchange, weeks: 1 + rng.below(2) }
  (open, length) = (open_days(chain), 7 * chain.weeks)
  for position in 0..2 + rng.below(4) {
    var household = Household { name: "H{position}" }
    busy = open.filter(_ => rng.below(4) == 0)
    household.availability = if rng.below(2) == 0 {
      Availability { basis: :any_day_except, listed: Set.of(busy) }
    } else {
      Availability { basis: :only_on, listed: Set.of(open.filter(day => not busy.has(day))) }
    }

    household.max_nights = rng.below(8)
    household.refused =
      [Topic.dates, :notice, :renting, :mortgage, :pin].filter(_ => rng.below(4) == 0)
    if rng.below(4) == 0 { household.notice_days = rng.below(length + 2) }
    if rng.below(4) == 0 {
      household.mortgage_expiry = exchange - 1 + rng.below(length + 3)
    }

    if rng.below(6) == 0 { household.pinned = exchange - 1 + rng.below(length + 3) }
    chain.households.push(household)
  }

  today: Day = exchange - 1 + rng.below(if rng.below(2) == 0 { 3 } else { length + 3 })

  // In some chains the first sale has just completed.
  if rng.below(3) == 0 and open.last_where(day => day < today) is some(day) {
    chain.households[1].pinned = day
  }

  if has_figures {
    add_figures(edit chain, today, rng.below(1_000_000))
    for edit household in chain.households {
      if rng.below(3) == 0 { household.buying_first_cost = 1 + rng.below(2) }
    }
  }

  (confirmed(chain, today), today)
}

// The amounts are tiny, so that many households are only just covered, or only just not.
fn add_figures(edit chain: Chain, today: Day, seed: Int) {
  var rng = random.new(seed)
  for edit household in chain.households {
    household.price = if rng.below(20) == 0 { none } else { 4 + rng.below(2) }
    household.own_money = if rng.below(20) == 0 { none } else { 2 + rng.below(4) }
    household.owed = if rng.below(20) == 0 { none } else { rng.below(4) }
    household.max_loan = rng.below(4)
    household.max_overlap = rng.below(8)
    household.refused += [Topic.loan, :overlap].filter(_ => rng.below(4) == 0)
    if rng.below(2) == 0 {
      (household.notice_days, household.mortgage_expiry) = (0, none)
    }
  }

  // Most chains are given a reason to buy first: a delay low down and a deadline higher up, or a
  // purchase that has just completed.
  if chain.sale_count() < 2 { return }
  sale = 1 + rng.below(chain.sale_count() - 1)
  if rng.below(3) > 0 {
    deadline = max(today, chain.exchange) + rng.below(6)
    chain.households[rng.below(sale)].notice_days = deadline - chain.exchange + 1
    chain.households[sale].mortgage_expiry = deadline
  }

  if rng.below(3) == 0 and open_days(chain).last_where(day => day < today) is some(day) {
    chain.households[sale + 1].pinned = day
  }
}

// The same, but any confirmation may be missing, or be for the day before.
pub fn doubtful_case(seed: Int) -> (Chain, Day) {
  var (chain, today) = small_case(seed)
  var rng = random.new(seed + 1)
  chain.confirmed_exchange = spoiled(chain.confirmed_exchange, rng.below(6))
  for edit household in chain.households {
    household.confirmed_sale = spoiled(household.confirmed_sale, rng.below(4))
  }

  (chain, today)
}

fn spoiled(day: Day?, draw: Int) -> Day? {
  match draw {
    0 => none
    1 => (try day) - 1
    else => day
  }
}

pub fn is_in_doubt(chain: Chain, today: Day) -> Bool {
  dates = chain.households[1..].map(it => (it.pinned, it.confirmed_sale))
    + [(some(chain.exchange), chain.confirmed_exchange)]
  dates.any(((date, answer)) => date is some(day) and day < today and answer != day)
}

pub fn open_days(chain: Chain) -> List<Day> {
  open_days_between(chain.exchange, chain.exchange + 7 * chain.weeks)
}

pub fn working_plans(chain: Chain, today: Day) -> List<List<Day>> {
  conceivable_plans(chain, today).filter(plan => objections(chain, plan).is_empty())
}

// The plans that would work if everyone gave way on everything. Money still moves in order unless
// a loan would do, a completed sale stays where it is, and nothing else happens in the past. Nor
// can anyone give way over what's past, or anything be planned while the past is in doubt.
pub fn conceivable_plans(chain: Chain, today: Day) -> List<List<Day>> {
  if is_in_doubt(chain, today) { return [] }
  open = open_days(chain)
  var plans: List<List<Day>> = [[]]
  for sale, seller in chain.households[1..] {
    is_completed = seller.pinned is some(pinned) and pinned < today
    choices = open.filter(day => if is_completed { seller.pinned == day } else { day >= today })
    may_buy_first = sale == 0 or loan(chain, sale) is not none
    plans = plans.flat_map(
      plan => choices.filter(day => may_buy_first or plan[sale - 1] <= day).map(day => plan + [day])
    )
  }

  plans.filter(plan => objections(chain, plan, before: today).is_empty())
}

// What a household would borrow to buy first, if its four figures are known and it would be out of
// debt once it had sold.
pub fn loan(chain: Chain, who: Size) -> Int? {
  household = chain.households[who]
  (price, own_money) = (try chain.households[who + 1].price, try household.own_money)
  borrowed = max(price + household.buying_first_cost - own_money, 0)
  after_buying = own_money + borrowed - price - household.buying_first_cost
  after_selling = after_buying + (try household.price) - (try household.owed) - borrowed
  if after_selling < 0 { none } else { borrowed }
}

// Who would object to this plan, and about what, counting only its days `before` that one. A
// household objects to each day that it's away.
pub fn objections(chain: Chain, plan: [Day], before: Day? = none) -> List<(Size, Topic)> {
  var found = List<(Size, Topic)>()
  for who, household in chain.households {
    (sells, buys) = (counted(plan.get(who - 1), before), counted(plan.get(who), before))
    one = sells else buys else continue
    (first, last) = (min(one, buys else one), max(one, buys else one))
    if is_away(household, first) { found.push((who, :dates)) }
    if last != first and is_away(household, last) { found.push((who, :dates)) }
    if first < chain.exchange + household.notice_days { found.push((who, :notice)) }
    if sells == first and last > first + household.max_nights { found.push((who, :renting)) }
    if buys is some(bought) and household.mortgage_expiry is some(expiry) and bought > expiry {
      found.push((who, :mortgage))
    }

    if sells is some(sold) and household.pinned is some(pinned) and pinned != sold {
      found.push((who, :pin))
    }

    if who > 0 and buys is some(bought) and bought < plan[who - 1] {
      amount = loan(chain, who) else panic("this plan isn't conceivable")
      if amount > household.max_loan { found.push((who, :loan)) }
      if last > first + household.max_overlap { found.push((who, :overlap)) }
    }
  }

  found
}

fn counted(day: Day?, before: Day?) -> Day? {
  if before is some(end) and (try day) >= end { none } else { day }
}

fn is_away(household: Household, day: Day) -> Bool {
  household.availability.listed.has(day) == (household.availability.basis is :any_day_except)
}
