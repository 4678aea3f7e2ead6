import ./helpers { away_on, confirmed, easy_chain, march, only_on }
import ./slow_model { small_case, working_plans }

fn dates(chain: Chain, today: Int = 1) -> List<Int>? {
  (try best_plan(confirmed(chain, march(today)), march(today))).map(day => Int(days.date(day).day))
}

test "everyone moves on the first working day that suits them all" {
  var chain = easy_chain()
  chain.households[0].notice_days = 5
  expect dates(chain) == [8, 8, 8]
  chain.households[3].availability = away_on([8, 9])
  expect dates(chain) == [10, 10, 10]
}

test "an offer can be used on the day that it expires, and doesn't hold up its holder's sale" {
  var chain = easy_chain()
  chain.households[0].notice_days = 7
  chain.households[3].mortgage_expiry = march(1)
  chain.households[2].mortgage_expiry = march(8)
  expect dates(chain) == [8, 8, 8]
  chain.households[2].mortgage_expiry = march(7)
  expect dates(chain) is none
}

test "a weekend's nights count towards a gap" {
  var chain = easy_chain()
  chain.households[0].availability = only_on([5])
  chain.households[3].availability = only_on([8])
  chain.households[2].max_nights = 2
  expect dates(chain) is none
  chain.households[2].max_nights = 3
  expect dates(chain) == [5, 5, 8]
}

test "two households share a gap only if one can't bridge it" {
  var chain = easy_chain()
  chain.households[0].availability = only_on([1])
  chain.households[3].availability = only_on([5])
  chain.households[1].max_nights = 1
  chain.households[2].max_nights = 3
  expect dates(chain) == [1, 2, 5]
  chain.households[1].max_nights = 4
  expect dates(chain) == [1, 5, 5]
}

test "renting never lets anyone buy before they've sold" {
  var chain = easy_chain()
  for edit household in chain.households { household.max_nights = 365 }
  chain.pin(0, march(9))
  chain.pin(2, march(8))
  expect dates(chain) is none
}

test "a day that has passed is only kept if it's pinned" {
  var chain = easy_chain()
  expect dates(chain, today: 10) == [10, 10, 10]
  chain.households[1].max_nights = 14
  chain.pin(0, march(2))
  expect dates(chain, today: 10) == [2, 10, 10]
  expect dates(chain, today: 16) is none
}

test "there's nothing to plan without a buyer and a seller" {
  var chain = easy_chain()
  chain.households.truncate(each(0, 1))
  expect dates(chain) is none
}

fn rank(plan: [Day]) -> (Int, Int, Int) {
  last = plan[plan.size - 1]
  (Set.of(plan).size, last - plan[0], last)
}

test "the plan has the fewest days, then the fewest nights, then the soonest end" {
  var split = 0, stuck = 0, under_way = 0
  for seed in 0..1200 {
    (chain, today) = small_case(seed)
    plans = working_plans(chain, today)
    found = best_plan(chain, today)
    expect found.map(plan => rank(plan)) == plans.map(plan => rank(plan)).min()
    if found is some(plan) {
      expect plans.has(plan)
      if rank(plan).0 > 1 { split += 1 }
      if plan[0] < today { under_way += 1 }
    } else {
      stuck += 1
    }
  }

  // The sample has to have every kind of chain in it.
  expect split >= 30 and 200 <= stuck <= 800 and under_way >= 30
}
