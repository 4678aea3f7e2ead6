import ./helpers { buying_first, march }
import ./slow_model { small_case }

test "the longer calendar gives the plan that was promised" {
  has_figures = each(false, true)
  var offers = 0
  for seed in 0..300 {
    (chain, today) = small_case(seed, has_figures: has_figures)
    later = look_further(chain, today, planner.best_plan(chain, today)) else continue
    expect later.weeks > chain.weeks
    expect planner.best_plan(Chain { ..chain, weeks: later.weeks }, today) == later.plan
    offers += 1
  }

  expect offers > 0
}

test "the weeks that are offered reach the last move, even if that isn't the top sale" {
  chain = Chain { ..buying_first(), weeks: 2 }
  expect look_further(chain, march(1), none) == LaterPlan { weeks: 3, plan: [19, 12].map(march) }
}
