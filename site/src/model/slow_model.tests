// A slow and obvious version of the rules, which tries every plan for a small chain.
import random
import ./chain { Chain, Household }
import ./days { Day }
import ./helpers { away_on, march, only_on }

pub const open_days: List<Day> = [1, 2, 3, 4, 5, 8].map(march)

// From two to five households, with enough trouble that about half of these chains have no plan.
pub fn small_chain(seed: Int) -> Chain {
  var rng = random.new(seed)
  var chain = Chain { name: "Small", exchange: march(1), weeks: 1 }
  for position in 0..2 + rng.below(4) {
    var household = Household { name: "H{position}" }
    busy = [1, 2, 3, 4, 5, 8].filter(_ => rng.below(4) == 0)
    free = [1, 2, 3, 4, 5, 8].filter(day => not busy.has(day))
    household.availability = if rng.below(2) == 0 { away_on(busy) } else { only_on(free) }
    household.max_nights = rng.below(7)
    if rng.below(4) == 0 { household.notice_days = rng.below(9) }
    if rng.below(4) == 0 { household.mortgage_expiry = march(1) + rng.below(9) - 1 }
    if rng.below(6) == 0 { household.pinned = march(1 + rng.below(9)) }
    chain.households.push(household)
  }

  chain
}

pub fn working_plans(chain: Chain, today: Day) -> List<List<Day>> {
  var plans: List<List<Day>> = [[]]
  for _ in 1..chain.households.size {
    plans = plans.flat_map(
      plan => open_days.filter(day => plan.all(it => it <= day)).map(day => plan + [day])
    )
  }

  plans.filter(plan => chain.positions().all(position => is_content(chain, today, plan, position)))
}

fn is_content(chain: Chain, today: Day, plan: [Day], position: Int) -> Bool {
  household = chain.households[position]
  (sells, buys) = (plan.get(position - 1), plan.get(position))
  for event in [sells, buys] {
    day = event else continue
    is_listed = household.availability.listed.has(day)
    if is_listed == (household.availability.basis is :any_day_except) { return false }
    if day < chain.exchange + household.notice_days { return false }
  }

  if sells is some(sold) {
    if household.pinned is none and sold < today { return false }
    if household.pinned is some(pinned) and pinned != sold { return false }
    if buys is some(bought) and bought > sold + household.max_nights { return false }
  }

  not (buys is some(bought) and household.mortgage_expiry is some(expiry) and bought > expiry)
}
