import ./helpers {
  away_on, buying_first, buying_first_at_a_cost, confirmed, easy_chain, march, only_on,
}
import ./slow_model { loan, small_case, working_plans }

fn dates(chain: Chain, today: Int = 1) -> List<Int>? {
  (try best_plan(confirmed(chain, march(today)), march(today))).map(day => Int(days.date(day).day))
}

test "everyone moves on the first working day that suits them all" {
  var chain = easy_chain()
  chain.households[0].notice_days = 5
  expect dates(chain) == [8, 8, 8]
  chain.households[3].availability = away_on([8, 9])
  expect dates(chain) == [10, 10, 10]
}

test "an offer can be used on the day that it expires, and doesn't hold up its holder's sale" {
  var chain = easy_chain()
  chain.households[0].notice_days = 7
  chain.households[3].mortgage_expiry = march(1)
  chain.households[2].mortgage_expiry = march(8)
  expect dates(chain) == [8, 8, 8]
  chain.households[2].mortgage_expiry = march(7)
  expect dates(chain) is none
}

test "a weekend's nights count towards a gap" {
  var chain = easy_chain()
  chain.households[0].availability = only_on([5])
  chain.households[3].availability = only_on([8])
  chain.households[2].max_nights = 2
  expect dates(chain) is none
  chain.households[2].max_nights = 3
  expect dates(chain) == [5, 5, 8]
}

test "two households share a gap only if one can't bridge it" {
  var chain = easy_chain()
  chain.households[0].availability = only_on([1])
  chain.households[3].availability = only_on([5])
  chain.households[1].max_nights = 1
  chain.households[2].max_nights = 3
  expect dates(chain) == [1, 2, 5]
  chain.households[1].max_nights = 4
  expect dates(chain) == [1, 5, 5]
}

test "renting never lets anyone buy before they've sold" {
  var chain = easy_chain()
  for edit household in chain.households { household.max_nights = 365 }
  chain.pin(0, march(9))
  chain.pin(2, march(8))
  expect dates(chain) is none
}

test "a day that has passed is only kept if it's pinned" {
  var chain = easy_chain()
  expect dates(chain, today: 10) == [10, 10, 10]
  chain.households[1].max_nights = 14
  chain.pin(0, march(2))
  expect dates(chain, today: 10) == [2, 10, 10]
  expect dates(chain, today: 16) is none
}

test "there's nothing to plan without a buyer and a seller" {
  var chain = easy_chain()
  chain.households.truncate(each(0, 1))
  expect dates(chain) is none
}

test "a covered household buys first, and nobody does without every figure, pound and night" {
  var chain = buying_first()
  expect dates(chain) == [19, 12]
  match each(0..7) {
    0 => chain.households[1].max_loan = 149_999
    1 => chain.households[1].max_overlap = 6
    2 => chain.households[1].owed = none
    3 => chain.households[2].price = none
    4 => chain.households[1].own_money = none
    5 => chain.households[1].price = none
    else => chain.households[1].owed = 150_001
  }

  expect dates(chain) is none
}

test "a household can buy first with just enough of its own, or with nothing left after its sale" {
  var chain = buying_first()
  edit bob = chain.households[1]
  if each(true, false) { (bob.own_money, bob.max_loan) = (400_000, 0) } else { bob.owed = 150_000 }
  expect dates(chain) == [19, 12]
}

test "a week's renting beats a night's loan, but not a night with both homes and no loan" {
  var chain = buying_first()
  chain.households[0] = Household { name: "Ann", availability: only_on([12]) }
  chain.households[1].mortgage_expiry = none
  chain.households[1].max_nights = 7
  chain.households[2].availability = only_on([11, 19])
  expect dates(chain) == [12, 19]
  chain.households[1].own_money = 400_000
  expect dates(chain) == [12, 11]
}

test "the cost of buying first has to be met by the agreed loan, and repaid by the sale" {
  var chain = buying_first_at_a_cost()
  chain.households[1].owed = 130_000
  expect dates(chain) == [19, 12]
  edit bob = chain.households[1]
  if each(true, false) { bob.max_loan = 169_999 } else { bob.owed = 130_001 }
  expect dates(chain) is none
}

test "notice runs to a purchase that comes first" {
  var chain = buying_first()
  chain.households[1].notice_days = 12
  expect dates(chain) is none
  chain.households[1].notice_days = 11
  expect dates(chain) == [19, 12]
}

// A plan's gaps, loans and nights, and then its dates from the top down.
fn rank(chain: Chain, plan: [Day]) -> (Int, Int, Int, List<Day>) {
  var gaps = 0, loans = 0, nights = 0
  for who in 1..plan.size {
    if plan[who] != plan[who - 1] { gaps += 1 }
    if plan[who] < plan[who - 1] and loan(chain, who) != 0 { loans += 1 }
    nights += (plan[who] - plan[who - 1]).abs()
  }

  (gaps, loans, nights, plan.reversed())
}

test "the plan has the fewest gaps, then loans, then nights, and then the soonest top sale" {
  set_time_limit(2m)
  has_figures = each(false, true)
  var split = 0, stuck = 0, under_way = 0, borrowing = 0, charged = 0
  for seed in 0..if has_figures { 6000 } else { 1200 } {
    (chain, today) = small_case(seed, has_figures: has_figures)
    found = best_plan(chain, today)
    expect found == working_plans(chain, today).min_by(plan => rank(chain, plan))
    if found is some(plan) {
      (gaps, loans, _, _) = rank(chain, plan)
      if gaps > 0 { split += 1 }
      if loans > 0 { borrowing += 1 }
      if plan[0] < today { under_way += 1 }
      for who in 1..plan.size {
        if plan[who] < plan[who - 1] and chain.households[who].buying_first_cost > 0 {
          charged += 1
        }
      }
    } else {
      stuck += 1
    }
  }

  // The sample has to have every kind of chain in it.
  expect split >= 30 and stuck >= 200 and under_way >= 30
  expect if has_figures { borrowing >= 30 and charged >= 10 } else { stuck <= 800 }
}
