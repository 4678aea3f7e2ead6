// Looks past the end of the calendar, since nobody has to give way if waiting longer would do.
import ./chain { Chain, Weeks, max_weeks }
import ./days { Day }
import ./planner { Plan }
import ./rules { bridgers, is_best, works }

part proofs/horizon

pub data LaterPlan { weeks: Weeks, plan: Plan }

// A longer calendar that has a plan, with fewer gaps than the `current` one if there is one.
pub fn look_further(chain: Chain, today: Day, current: Plan?) -> LaterPlan? {
  spec is_current = is_best(chain, today, current)

  // The weeks that it offers are more than now, and the planner will give that very plan for them.
  claim if is_current and result is some(offer) {
    offer.weeks > chain.weeks and is_best(Chain { ..chain, weeks: offer.weeks }, today, offer.plan)
  }

  claim if is_current
      and result is some(offer)
      and planner.best_plan(Chain { ..chain, weeks: offer.weeks }, today) returns given {
    given == offer.plan
  }

  // It makes an offer just when waiting would help.
  claim if is_current and result is some(offer) { improves(offer.plan, current) }
  claim every other: Plan {
    if is_current
        and works(Chain { ..chain, weeks: 26 }, today, other)
        and improves(other, current) {
      result is not none
    }
  }

  if current is some(plan) and planner.gap_count(plan) == 0 { return none }
  later = try planner.best_plan(Chain { ..chain, weeks: max_weeks }, today)
  if current is some(plan) and planner.gap_count(plan) <= planner.gap_count(later) { return none }
  last_move = later.max() else panic("a plan has at least one sale")
  weeks = (last_move - chain.exchange).ceil_div(7)

  // If the better plan ended within this calendar, it would have been found already.
  prove if is_current { weeks > chain.weeks } by {
    longer_calendar_adds_later_plans(chain, today, chain.weeks)
  }

  // The best of all the plans is also the best of those that end within its weeks.
  prove if is_current { is_best(Chain { ..chain, weeks }, today, later) } by {
    longer_calendar_adds_later_plans(chain, today, weeks)
  }

  proof if is_current {
    rules.only_one_is_best(Chain { ..chain, weeks }, today, later)
  }

  LaterPlan { weeks, plan: later }
}

pub spec fn improves(plan: [Day], current: Plan?) -> Bool {
  if current is some(other) {
    bridgers(plan, plan.size) < bridgers(other, other.size)
  } else {
    true
  }
}
