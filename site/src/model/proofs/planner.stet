part of planner

// The search allows the first `sales` sales of a plan just when they keep the rules, and charges
// for each gap, each loan and each night.
spec fn is_priced_fairly(
  chain: Chain,
  standings: [Standing],
  today: Day,
  calendar: [Day],
  plan: [Day],
  sales: Int,
) -> Bool {
  require 1 <= sales <= plan.size and plan.size < chain.households.size

  keeps_rules = every sale in 0..sales { rules.sale_works(chain, today, plan, sale) }
  (loans, nights) = (rules.loans(chain.households, plan, sales), rules.nights(plan, sales))
  is_together = every sale in 0..sales { plan[sale] == plan[0] }
  match search.total(
    plan[..sales],
    calendar,
    (sale, previous, day) => cost(chain, standings, today, sale, previous, day),
  ) {
    none => not keeps_rules
    some(total) => keeps_rules
      and total == cost_of_a_gap * bridgers(plan, sales) + cost_of_a_loan * loans + nights
      and nights <= 365 * sales
      and is_together == (bridgers(plan, sales) == 0)
  }
}

proof fn pricing_is_fair(
  chain: Chain,
  standings: [Standing],
  today: Day,
  calendar: [Day],
  plan: [Day],
  sales: Int,
) {
  require 1 <= sales <= plan.size and plan.size < chain.households.size
  require are_standings(chain, standings)
  require every day: Day { calendar.has(day) == rules.is_in_calendar(chain, day) }
  claim is_priced_fairly(chain, standings, today, calendar, plan, sales)

  if sales > 1 {
    pricing_is_fair(chain, standings, today, calendar, plan, sales - 1)
  }
}

proof fn each_bridger_adds_a_day(plan: [Day], distinct: [Day], sales: Int) {
  require 1 <= sales <= plan.size and every sale in 1..plan.size { plan[sale - 1] <= plan[sale] }
  require distinct.all_distinct(day => day)
    and every day: Day { distinct.has(day) == plan.has(day) }
  claim distinct.count(day => day <= plan[sales - 1]) == bridgers(plan, sales) + 1

  prove every later in 0..plan.size {
    every earlier in 0..later { plan[earlier] <= plan[later] }
  }

  prove distinct.count(day => day == plan[sales - 1]) == 1

  if sales > 1 {
    each_bridger_adds_a_day(plan, distinct, sales - 1)
    prove every day in distinct { day <= plan[sales - 2] or day >= plan[sales - 1] }
  }
}
