import ../model/chain { Household, max_weeks }
import ../model/concessions { Goal, shortlist }
import ../model/days
import ../model/helpers { buying_first, confirmed, march }
import ../model/horizon
import ../model/payments
import ../model/planner
import ./warnings

// The proofs say nothing about a call that panics, so these tests look for one.

test "any chain that a file can hold is planned, and its requests name who gives way" (
  opened: Chain,
  elapsed: u8,
) {
  set_time_limit(2m)
  today = opened.exchange - 1 + elapsed
  chain = each(opened, confirmed(opened, today))
  plan = planner.best_plan(chain, today)
  _ = horizon.look_further(chain, today, plan)
  _ = payments.in_order(chain, today, plan else [])
  _ = warnings.shortfalls(chain)
  goal = concessions.goal_for(chain, plan) else return
  for suggestion in shortlist(chain, today, goal) {
    text = message(chain, today, suggestion)
    expect suggestion.asks.all(ask => text.contains("{chain.households[ask.who].name}: "))
  }
}

test "the furthest dates that a file can hold still lead to a request" {
  chain = Chain {
    name: "Extreme",
    exchange: days.of(2099, 12, 31),
    weeks: max_weeks,
    households: [
      Household { name: "Ann", notice_days: 365, mortgage_expiry: days.of(0, 1, 1) },
      Household { name: "Bob", notice_days: 365, pinned: days.of(9999, 12, 31) },
    ],
  }

  found = shortlist(chain, days.of(2027, 3, 1), :any_plan)
  expect found[0].asks.map(ask => "{who(chain, ask)}: {what(chain, ask)}") == [
    "Ann: Shorten notice to 182 days",
    "Ann: Get the mortgage offer extended to Thu 1 Jul",
    "Bob: Shorten notice to 182 days",
    "Ann and Bob: Move the sale of Home of Bob to Thu 1 Jul",
  ]
}

test "the largest loan that could be needed is asked for exactly" {
  var chain = buying_first()
  (chain.households[1].own_money, chain.households[1].owed) = (0, 0)
  for who in 1..=2 { chain.households[who].price = Int.max_value() }
  asked = shortlist(chain, march(1), :any_plan).flat_map(it => it.asks).map(ask => what(chain, ask))
  expect asked.has("Get a bridging loan of £9,223,372,036,854,775,807")
}
