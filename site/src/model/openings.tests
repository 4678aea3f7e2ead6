import ./slow_model { open_days, small_case, working_plans }

test "a day is pinnable just if some plan has the sale on it, once its own pin is lifted" {
  set_time_limit(2m)
  has_figures = each(false, true)
  for seed in 0..400 {
    (chain, today) = small_case(seed, has_figures: has_figures)
    found = pinnable_days(chain, today)
    for sale in 0..chain.sale_count() {
      if chain.households[sale + 1].pinned is some(day) and day < today {
        expect found[sale] == []  // It has completed.
        continue
      }

      var loose = copy chain
      loose.households[sale + 1].pinned = none
      plans = working_plans(loose, today)
      expect found[sale] == open_days(chain).filter(day => plans.any(plan => plan[sale] == day))
    }
  }
}
