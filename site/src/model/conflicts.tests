import random
import ./concessions
import ./helpers { confirmed, easy_chain, february, march }
import ./slow_model { conceivable_plans, small_case }

// A small chain, with most of its sales completed on days in or near its calendar.
fn under_way(seed: Int) -> (Chain, Day) {
  var (chain, _) = small_case(seed)
  var rng = random.new(seed), day = chain.exchange - 1 + rng.below(4)
  for sale in 0..chain.sale_count() {
    day += rng.below(6) - 1
    chain.pin(sale, if rng.below(5) == 0 { none } else { day })
  }

  today = day + rng.below(3)
  (confirmed(chain, today), today)
}

test "something is named just when the slow model can't fit the completed sales into any plan" {
  var named = 0, clean = 0
  for seed in 0..5000 {
    (chain, today) = under_way(seed)
    last =
      chain.sales().last_where(sale => chain.completed_on(sale, today) is not none) else continue
    past = Chain { ..chain, households: chain.households[..last + 2].list() }
    is_named = chain.sales().any(sale => not of_sale(chain, today, sale).is_empty())
    expect is_named == conceivable_plans(past, today).is_empty()
    if is_named {
      expect concessions.shortlist(chain, today, :any_plan).is_empty()
      named += 1
    } else {
      clean += 1
    }
  }

  expect named >= 100 and clean >= 100
}

test "a sale before exchange is only put down to the notice of those who need some" {
  var chain = easy_chain()
  chain.households[1].notice_days = 1
  chain.pin(0, february(26))
  expect of_sale(confirmed(chain, march(1)), march(1), 0) == [:exchange, :notice(1)]
}

test "every earlier sale that hadn't completed by then is named" {
  var chain = Chain { ..easy_chain(), exchange: february(15) }
  chain.pin(1, february(26))
  chain.pin(2, february(25))
  expect of_sale(confirmed(chain, march(1)), march(1), 2) == [:earlier_sale(0), :earlier_sale(1)]
}

test "a sale that isn't confirmed has no conflicts, and isn't counted from" {
  var chain = Chain { ..easy_chain(), exchange: february(15) }
  chain.households[0].mortgage_expiry = february(1)
  chain.pin(0, february(23))
  chain.pin(1, february(26))
  chain.households[2].confirmed_sale = february(26)
  expect of_sale(chain, march(1), each(0, 1)) == []
  expect of_sale(confirmed(chain, march(1)), march(1), 1) == [:nights(3)]
}
