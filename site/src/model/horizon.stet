// Looks past the end of the calendar, since nobody has to give way if waiting longer would do.
import ./chain { Chain, Weeks, max_weeks }
import ./days { Day }
import ./planner { Plan }

pub data LaterPlan { weeks: Weeks, plan: Plan }

// A longer calendar that has a plan, with fewer moving days than the `current` one if there is one.
pub fn look_further(chain: Chain, today: Day, current: Plan?) -> LaterPlan? {
  if current is some(plan) and planner.day_count(plan) == 1 { return none }
  later = try planner.best_plan(Chain { ..chain, weeks: max_weeks }, today)
  if current is some(plan) and planner.day_count(plan) <= planner.day_count(later) { return none }
  LaterPlan { weeks: (later[later.size - 1] - chain.exchange).ceil_div(7), plan: later }
}
