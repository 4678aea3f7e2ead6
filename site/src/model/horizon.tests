import ./helpers { march }
import ./slow_model { small_chain }

test "the longer calendar gives the plan that was promised" {
  var offers = 0
  for seed in 0..100 {
    chain = small_chain(seed)
    later = look_further(chain, march(1), planner.best_plan(chain, march(1))) else continue
    expect later.weeks > chain.weeks
    expect planner.best_plan(Chain { ..chain, weeks: later.weeks }, march(1)) == later.plan
    offers += 1
  }

  expect offers > 0
}
