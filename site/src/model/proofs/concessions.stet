part of concessions

// A sale could be on this day, if people agreed to things that they may be asked.
spec fn is_step_open(
  chain: Chain,
  today: Day,
  goal: Goal,
  sale: Int,
  previous: Day?,
  day: Day,
) -> Bool {
  seller = chain.households.get(sale + 1) else return false
  sold = previous else day
  is_in_order = sold <= day or concession_rules.could_buy_first(chain, sale)
  (if goal is :one_day { sold == day } else { is_in_order })
    and chain.exchange <= sold <= chain.last_day()
    and chain.exchange <= day <= chain.last_day()
    and (day >= today or seller.pinned == day)
    and every ask: Ask {
      if asks.is_needed_for_sale(chain, sale, previous, day, ask) {
        may_be_asked(chain, today, goal, ask)
      }
    }
}

spec fn is_open_up_to(chain: Chain, today: Day, goal: Goal, plan: [Day], sales: Int) -> Bool {
  require sales <= plan.size

  every sale in 0..sales {
    rules.is_in_calendar(chain, plan[sale])
      and is_step_open(chain, today, goal, sale, plan.get(sale - 1), plan[sale])
  }
}

spec fn is_step_free(chain: Chain, sale: Int, previous: Day?, day: Day) -> Bool {
  every ask: Ask { not asks.is_needed_for_sale(chain, sale, previous, day, ask) }
}

spec fn is_free_up_to(chain: Chain, plan: [Day], sales: Int) -> Bool {
  require sales <= plan.size

  every sale in 0..sales { is_step_free(chain, sale, plan.get(sale - 1), plan[sale]) }
}

spec fn needs_nothing(chain: Chain, plan: [Day]) -> Bool {
  every ask: Ask { not asks.is_needed(chain, plan, ask) }
}

// These are the asks that some way out needs.
spec fn is_promising(chain: Chain, today: Day, goal: Goal, wanted: [Ask]) -> Bool {
  any plan: Plan {
    is_way_out(chain, today, goal, plan) and asks.are_needs_of(chain, plan, wanted)
  }
}

spec fn price(
  chain: Chain,
  standings: [Standing],
  today: Day,
  goal: Goal,
  spared: [(Size, Topic)],
  calendar: [Day],
  plan: [Day],
) -> Int? {
  search.total(
    plan,
    calendar,
    (sale, previous, day) => cost(chain, standings, today, goal, spared, sale, previous, day),
  )
}

// The search allows only ways out, and all of them if nobody is spared. One that needs no asks
// costs less than any that does.
spec fn is_priced_fairly(
  chain: Chain,
  standings: [Standing],
  today: Day,
  goal: Goal,
  spared: [(Size, Topic)],
  calendar: [Day],
  plan: [Day],
) -> Bool {
  match price(chain, standings, today, goal, spared, calendar, plan) {
    none => not (spared.is_empty() and is_way_out(chain, today, goal, plan))
    some(total) => is_way_out(chain, today, goal, plan)
      and (total < cost_of_asking) == needs_nothing(chain, plan)
  }
}

proof fn pricing_is_fair(
  chain: Chain,
  standings: [Standing],
  today: Day,
  goal: Goal,
  spared: [(Size, Topic)],
  calendar: [Day],
  plan: [Day],
) {
  require are_standings(chain, standings)
  require plan.size == chain.sale_count() and plan.size > 0
  require rules.is_past_confirmed(chain, today)
  require every day: Day { calendar.has(day) == rules.is_in_calendar(chain, day) }
  claim is_priced_fairly(chain, standings, today, goal, spared, calendar, plan)

  steps_add_up(chain, standings, today, goal, spared, calendar, plan, plan.size)
  needs_go_by_sale(chain, plan)
}

proof fn steps_add_up(
  chain: Chain,
  standings: [Standing],
  today: Day,
  goal: Goal,
  spared: [(Size, Topic)],
  calendar: [Day],
  plan: [Day],
  sales: Int,
) {
  require are_standings(chain, standings)
  require 0 <= sales <= plan.size
  require every day: Day { calendar.has(day) == rules.is_in_calendar(chain, day) }
  claim match price(chain, standings, today, goal, spared, calendar, plan[..sales]) {
    none => not (spared.is_empty() and is_open_up_to(chain, today, goal, plan, sales))
    some(total) => is_open_up_to(chain, today, goal, plan, sales)
      and if is_free_up_to(chain, plan, sales) {
        0 <= total <= sales
      } else {
        total >= cost_of_asking
      }
  }

  claim if goal is :one_day and is_open_up_to(chain, today, goal, plan, sales) {
    every sale in 0..sales { plan[sale] == plan[0] }
  }

  if sales > 0 {
    steps_add_up(chain, standings, today, goal, spared, calendar, plan, sales - 1)
  }
}

proof fn needs_go_by_sale(chain: Chain, plan: [Day]) {
  require plan.size == chain.sale_count()
  claim every ask: Ask {
    asks.is_needed(chain, plan, ask) == any sale in 0..plan.size {
      asks.is_needed_for_sale(chain, sale, plan.get(sale - 1), plan[sale], ask)
    }
  }
}

proof fn working_plan_needs_nothing(chain: Chain, today: Day, goal: Goal, plan: [Day]) {
  require rules.works(chain, today, plan) and (goal is :any_plan or rules.is_one_day(plan))
  claim needs_nothing(chain, plan) and is_way_out(chain, today, goal, plan)
}

// Once everyone has given what a way out needs, that way out works.
proof fn granting_meets_goal(chain: Chain, today: Day, goal: Goal, wanted: [Ask], eased: Chain) {
  require is_promising(chain, today, goal, wanted)
  require eased.households.size == chain.households.size
  require eased.exchange == chain.exchange and eased.weeks == chain.weeks
  require eased.confirmed_exchange == chain.confirmed_exchange
  require every who, household in chain.households {
    asks.has_given(wanted, who, household, eased.households[who])
  }

  claim is_met(eased, today, goal)

  prove every plan: Plan {
    if is_way_out(chain, today, goal, plan) and asks.are_needs_of(chain, plan, wanted) {
      rules.works(eased, today, plan)
    }
  } by {
    prove every who in 0..chain.households.size { is_content(eased, plan, who) } by {
      giving_is_enough(chain, plan, wanted, eased, who)
    }
  }
}

// The plan is within all of this household's limits.
spec fn is_content(chain: Chain, plan: [Day], who: Int) -> Bool {
  household = chain.households.get(who) else return false
  (sells, buys) = (plan.get(who - 1), plan.get(who))
  sold = (sells else buys) else return false
  bought = buys else sold
  rules.suits(chain, household, sold)
    and rules.suits(chain, household, bought)
    and -household.max_overlap <= bought - sold <= household.max_nights
    and (sold <= bought
      or (chain.households.get(who + 1) is some(seller) and rules.is_covered(household, seller)))
    and (buys is none or rules.is_offer_valid(household, bought))
    and (sells is none or household.pinned is none or household.pinned == sells)
}

proof fn giving_is_enough(chain: Chain, plan: [Day], wanted: [Ask], eased: Chain, who: Size) {
  require plan.size >= 1 and who <= plan.size
  require eased.households.size == chain.households.size and chain.households.size == plan.size + 1
  require eased.exchange == chain.exchange
  require every day in plan { chain.exchange <= day <= chain.last_day() }
  require asks.are_needs_of(chain, plan, wanted)
  require asks.has_given(wanted, who, chain.households[who], eased.households[who])
  require if 0 < who < plan.size and plan[who] < plan[who - 1] {
    concession_rules.could_buy_first(chain, who)
      and eased.households[who + 1].price == chain.households[who + 1].price
  }

  claim is_content(eased, plan, who)

  // The prover only tries the asks that something mentions.
  (sold, bought) = (plan[max(who - 1, 0)], plan[min(who, plan.size - 1)])
  prove is_asked_if_needed(chain, plan, wanted, Ask {
    who,
    change: :cut_notice_to(min(sold, bought) - chain.exchange),
  })

  prove is_asked_if_needed(chain, plan, wanted, Ask {
    who,
    change: :rent_for(max(bought - sold, 0)),
  })

  prove is_asked_if_needed(chain, plan, wanted, Ask {
    who,
    change: :own_both_for(max(sold - bought, 0)),
  })

  prove if bought < sold
      and funds.standing(chain.households[who], chain.households[who + 1])
        is :hindered(:loan(loan, _)) {
    is_asked_if_needed(chain, plan, wanted, Ask { who, change: :borrow(loan) })
  }

  prove is_asked_if_needed(chain, plan, wanted, Ask { who, change: :extend_offer_to(bought) })
  prove is_asked_if_needed(chain, plan, wanted, Ask { who, change: :move_pin_to(sold) })
}

spec fn is_asked_if_needed(chain: Chain, plan: [Day], wanted: [Ask], ask: Ask) -> Bool {
  wanted.has(ask) == asks.is_needed(chain, plan, ask)
}
