import random
import ./chain { Household }
import ./concessions
import ./helpers { already_bought, confirmed, easy_chain, february, march }
import ./slow_model { conceivable_plans, open_days, small_case }

// A small chain, with most of its sales completed on days in or near its calendar.
fn under_way(seed: Int, has_figures: Bool) -> (Chain, Day) {
  var (chain, _) = small_case(seed, has_figures: has_figures)
  var rng = random.new(seed), day = chain.exchange - 1 + rng.below(4)
  for sale in 0..chain.sale_count() {
    day += rng.below(6) - 1
    if has_figures and sale > 0 and rng.below(2) == 0 { day -= 3 }
    chain.pin(sale, if rng.below(5) == 0 { none } else { day })
  }

  today = day + rng.below(if has_figures { 6 } else { 3 })
  (confirmed(chain, today), today)
}

test "something is named just when the slow model can't fit the completed sales into any plan" {
  set_time_limit(2m)
  has_figures = each(false, true)
  var named = 0, clean = 0, overlaps = 0, bought_first = 0
  for seed in 0..5000 {
    (chain, today) = under_way(seed, has_figures)
    last =
      chain.sales().last_where(sale => chain.completed_on(sale, today) is not none) else continue
    past = Chain { ..chain, households: chain.households[..last + 2].list() }
    is_named = chain.sales().any(sale => not of_sale(chain, today, sale).is_empty())
    is_unsold = past.sales().any(sale => not past.is_completed(sale, today))

    // A sale that's still to come may have no day left, and that's no fault of a completed one.
    if has_figures and is_unsold and open_days(chain).all(day => day < today) { continue }
    expect is_named == conceivable_plans(past, today).is_empty()
    if chain.sales().any(sale => of_sale(chain, today, sale).any(it => it is :overlap(_))) {
      overlaps += 1
    }

    if is_unsold and not is_named { bought_first += 1 }
    if is_named {
      expect concessions.shortlist(chain, today, :any_plan).is_empty()
      named += 1
    } else {
      clean += 1
    }
  }

  expect named >= 100 and clean >= 100
  expect not has_figures or (overlaps >= 10 and bought_first >= 10)
}

test "a sale before exchange is only put down to the notice of those who need some" {
  var chain = easy_chain()
  chain.households[1].notice_days = 1
  chain.pin(0, february(26))
  expect of_sale(confirmed(chain, march(1)), march(1), 0) == [:exchange, :notice(1)]
}

test "every earlier sale that hadn't completed by then is named" {
  var chain = Chain { ..easy_chain(), exchange: february(15) }
  chain.pin(1, february(26))
  chain.pin(2, february(25))
  expect of_sale(confirmed(chain, march(1)), march(1), 2) == [:earlier_sale(0), :earlier_sale(1)]
}

test "a sale that isn't confirmed has no conflicts, and isn't counted from" {
  var chain = Chain { ..easy_chain(), exchange: february(15) }
  chain.households[0].mortgage_expiry = february(1)
  chain.pin(0, february(23))
  chain.pin(1, february(26))
  chain.households[2].confirmed_sale = february(26)
  expect of_sale(chain, march(1), each(0, 1)) == []
  expect of_sale(confirmed(chain, march(1)), march(1), 1) == [:nights(3)]
}

test "no sale waits for those below a covered household, and each still waits for those above" {
  var chain = already_bought()
  chain.households.insert(0, Household { name: "Zoe" })
  chain.households.push(Household { name: "Dev" })
  chain.pin(3, february(26))
  chain = confirmed(chain, march(1))
  expect of_sale(chain, march(1), each(2, 3)) == []

  var uncovered = copy chain
  uncovered.households[2].max_loan = 149_999
  expect of_sale(uncovered, march(1), each(2, 3)) == [:earlier_sale(0), :earlier_sale(1)]
  chain.pin(2, none)
  expect of_sale(chain, march(1), 3) == [:earlier_sale(2)]
}
