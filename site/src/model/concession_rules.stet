// What may be asked of a household, and what counts as a way out. Nothing here runs: it's what the
// shortlist is proved against.
import ./asks { Ask }
import ./chain { Chain }
import ./concessions { Goal, Suggestion }
import ./days { Day }
import ./planner { Plan }
import ./rules

// A suggestion names at least one household, asks only for what may be asked, and leads to a plan
// that keeps every rule. That's the very plan that the planner gives once it's granted.
pub spec fn is_sound(chain: Chain, today: Day, goal: Goal, suggestion: Suggestion) -> Bool {
  suggestion.asks.size > 0
    and (every ask in suggestion.asks { may_be_asked(chain, today, goal, ask) })
    and rules.works(asks.granted(chain, suggestion.asks), today, suggestion.plan)
    and rules.is_best(asks.granted(chain, suggestion.asks), today, suggestion.plan)
    and (goal is :any_plan or rules.is_one_day(suggestion.plan))
}

// An ask loosens a limit that the household really has, and hasn't refused to loosen. It's about a
// move that's still to come.
pub spec fn may_be_asked(chain: Chain, today: Day, goal: Goal, ask: Ask) -> Bool {
  household = chain.households.get(ask.who) else return false

  // A pin that has passed is enough here, whether or not she has confirmed it yet.
  is_purchase_past = chain.households.get(ask.who + 1)?.pinned is some(bought) and bought < today
  is_sale_past = household.pinned is some(sold) and sold < today
  not asks.has_said_no(household, ask.change) and match ask.change {
    :move_on(day) => not rules.is_available(household, day) and day >= today
    :cut_notice_to(count) => count < household.notice_days and chain.exchange + count >= today
    :rent_for(nights) => nights > household.max_nights and not is_purchase_past
    :extend_offer_to(day) => household.mortgage_expiry is some(expiry)
      and day > expiry
      and day >= today
      and not is_purchase_past
    // The rules let a pin be in the past, so it's only this that stops one moving to or from there.
    :move_pin_to(day) => goal is :any_plan
      and household.pinned is some(pinned)
      and pinned != day
      and pinned >= today
      and day >= today
    :borrow(amount) => could_buy_first(chain, ask.who)
      and asks.is_loan_needed(chain, ask.who, amount)
      and not is_purchase_past
    :own_both_for(nights) =>
      could_buy_first(chain, ask.who) and nights > household.max_overlap and not is_sale_past
  }
}

// They're selling and buying, and can afford to buy first.
pub spec fn could_buy_first(chain: Chain, who: Int) -> Bool {
  0 < who < chain.households.size - 1
    and rules.can_afford(chain.households[who], chain.households[who + 1])
}

pub spec fn is_met(chain: Chain, today: Day, goal: Goal) -> Bool {
  any plan: Plan {
    rules.works(chain, today, plan) and (goal is :any_plan or rules.is_one_day(plan))
  }
}

// A plan that meets the goal, and only goes past limits that households may be asked to loosen.
pub spec fn is_way_out(chain: Chain, today: Day, goal: Goal, plan: [Day]) -> Bool {
  plan.size >= 1
    and plan.size == chain.households.size - 1
    and rules.is_past_confirmed(chain, today)
    and (goal is :any_plan or rules.is_one_day(plan))
    and (every sale, day in plan {
      rules.is_in_calendar(chain, day)
        and (sale == 0 or plan[sale - 1] <= day or could_buy_first(chain, sale))
        and (day >= today or chain.households[sale + 1].pinned == day)
    })
    and every ask: Ask {
      if asks.is_needed(chain, plan, ask) { may_be_asked(chain, today, goal, ask) }
    }
}

// The harm that a suggestion mustn't do, from the side of one household as it is today.
pub proof fn nobody_gives_more_than_asked(
  chain: Chain,
  today: Day,
  goal: Goal,
  suggestion: Suggestion,
  who: Size,
) {
  require is_sound(chain, today, goal, suggestion) and who < chain.households.size
  require asks.granted(chain, suggestion.asks) returns _  // It did in `suggestion_for`.

  spec household = chain.households[who]
  spec sells = suggestion.plan.get(who - 1)
  spec buys = suggestion.plan.get(who)

  // A sale that has completed stays where it is, and no other is put in the past.
  claim if who > 0 {
    if household.pinned is some(pinned) and pinned < today {
      sells == pinned
    } else {
      sells is some(sold) and sold >= today
    }
  }

  // The plan never depends on their giving way over something that should already have happened.
  claim if sells is some(sold) and sold < today { rules.suits(chain, household, sold) }
  claim if buys is some(bought) and bought < today {
    rules.suits(chain, household, bought)
      and rules.is_offer_valid(household, bought)
      and bought - (sells else bought) <= household.max_nights
  }

  claim if sells is some(sold) and buys is some(bought) and bought < sold {
    (bought >= today or rules.is_covered(household, chain.households[who + 1]))
      and (sold >= today or sold - bought <= household.max_overlap)
  }

  // Wherever the plan goes past one of their limits, they're named, and asked to go that far.
  claim if sells is some(sold) and household.pinned is some(pinned) and sold != pinned {
    suggestion.asks.has(Ask { who, change: :move_pin_to(sold) })
  }

  claim if buys is some(bought) and household.mortgage_expiry is some(expiry) and bought > expiry {
    any ask in suggestion.asks {
      ask.who == who and ask.change is :extend_offer_to(day) and bought <= day
    }
  }

  claim if sells is some(sold) and buys is some(bought) and bought - sold > household.max_nights {
    any ask in suggestion.asks {
      ask.who == who and ask.change is :rent_for(nights) and bought - sold <= nights
    }
  }

  claim if sells is some(sold) and buys is some(bought) and sold - bought > household.max_overlap {
    any ask in suggestion.asks {
      ask.who == who and ask.change is :own_both_for(nights) and sold - bought <= nights
    }
  }

  // They only buy first if they can afford to, and they're asked for any loan that isn't agreed.
  claim if sells is some(sold) and buys is some(bought) and bought < sold {
    seller = chain.households[who + 1]
    rules.can_afford(household, seller)
      and (rules.is_covered(household, seller) or any ask in suggestion.asks {
        ask.who == who
          and ask.change is :borrow(amount)
          and amount == rules.loan_for(household, seller)
      })
  }

  claim every day: Day {
    if (sells == day or buys == day) and day - chain.exchange < household.notice_days {
      any ask in suggestion.asks {
        ask.who == who and ask.change is :cut_notice_to(count) and day - chain.exchange >= count
      }
    }
  }

  claim every day: Day {
    if (sells == day or buys == day) and not rules.is_available(household, day) {
      suggestion.asks.has(Ask { who, change: :move_on(day) })
    }
  }
}
