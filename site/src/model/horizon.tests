import ./slow_model { small_case }

test "the longer calendar gives the plan that was promised" {
  var offers = 0
  for seed in 0..100 {
    (chain, today) = small_case(seed)
    later = look_further(chain, today, planner.best_plan(chain, today)) else continue
    expect later.weeks > chain.weeks
    expect planner.best_plan(Chain { ..chain, weeks: later.weeks }, today) == later.plan
    offers += 1
  }

  expect offers > 0
}
