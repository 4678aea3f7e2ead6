import ./helpers { march }
import ./slow_model { open_days, small_chain, working_plans }

test "a day is pinnable just if some plan has the sale on it, once its own pin is lifted" {
  for seed in 0..200 {
    (chain, today) = (small_chain(seed), march(1 + seed % 2))
    found = pinnable_days(chain, today)
    for sale in 0..chain.sale_count() {
      var loose = copy chain
      loose.households[sale + 1].pinned = none
      plans = working_plans(loose, today)
      expect found[sale] == open_days.filter(day => plans.any(plan => plan[sale] == day))
    }
  }
}
