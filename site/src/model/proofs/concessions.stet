part of concessions

// A sale could be on this day, if people agreed to things that they may be asked.
spec fn is_step_open(
  chain: Chain,
  today: Day,
  goal: Goal,
  sale: Int,
  previous: Day?,
  day: Day,
) -> Bool {
  seller = chain.households.get(sale + 1) else return false
  sold = previous else day
  (if goal is :one_day { sold == day } else { sold <= day })
    and (day >= today or seller.pinned == day)
    and every ask: Ask {
      if asks.is_needed_for_sale(chain, sale, previous, day, ask) {
        may_be_asked(chain, today, goal, ask)
      }
    }
}

spec fn is_open_up_to(chain: Chain, today: Day, goal: Goal, plan: [Day], sales: Int) -> Bool {
  require sales <= plan.size

  every sale in 0..sales {
    rules.is_in_calendar(chain, plan[sale])
      and is_step_open(chain, today, goal, sale, plan.get(sale - 1), plan[sale])
  }
}

spec fn is_way_out(chain: Chain, today: Day, goal: Goal, plan: [Day]) -> Bool {
  plan.size == chain.sale_count() and is_open_up_to(chain, today, goal, plan, plan.size)
}

// These are the asks that some way out needs.
spec fn is_promising(chain: Chain, today: Day, goal: Goal, wanted: [Ask]) -> Bool {
  any plan: Plan {
    is_way_out(chain, today, goal, plan) and asks.are_needs_of(chain, plan, wanted)
  }
}

proof fn allowed_steps_are_open(
  chain: Chain,
  today: Day,
  goal: Goal,
  spared: [(Size, Topic)],
  calendar: [Day],
  plan: [Day],
  sales: Int,
) {
  require 0 <= sales <= plan.size
  require every day: Day { calendar.has(day) == rules.is_in_calendar(chain, day) }
  claim if search.total(
    plan[..sales],
    calendar,
    (sale, previous, day) => cost(chain, today, goal, spared, sale, previous, day),
  ) is not none {
    is_open_up_to(chain, today, goal, plan, sales)
  }

  if sales > 0 {
    allowed_steps_are_open(chain, today, goal, spared, calendar, plan, sales - 1)
  }
}
