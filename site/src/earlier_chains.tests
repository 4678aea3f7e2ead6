import codec
import sha256
import ./model/chain { Chain }
import ./model/concessions { Goal }
import ./model/conflicts
import ./model/days { Day }
import ./model/horizon
import ./model/payments
import ./model/planner
import ./model/slow_model { small_case }
import ./requests
import ./wording

// A chain's plan, payments, offer to look further and concessions, in the order that they're shown.
fn answers(chain: Chain, today: Day) -> Text {
  plan = planner.best_plan(chain, today)
  var lines: List<Text> = [wording.headline(chain, plan), wording.explanation(chain, today, plan)]
  for it in payments.in_order(chain, today, plan else []) {
    lines.push("{it.day} {it.payer} {it.payee} {it.is_paid}")
  }

  if horizon.look_further(chain, today, plan) is some(later) {
    lines.push("{later.weeks} {wording.summary(chain, later.plan)}")
  }

  for suggestion in Goal.all.flat_map(goal => concessions.shortlist(chain, today, goal)) {
    lines.push(requests.message(chain, today, suggestion))
  }

  lines.join("\n")
}

// The digest was taken before a household could buy first. To see what differs, print the answers
// here and at the commit that added this test.
test "a chain without figures has the plan, payments and concessions that it always had" {
  set_time_limit(2m)
  all = List.filled_by(5000, seed => {
    (chain, today) = small_case(seed)
    answers(chain, today)
  })

  expect codec.hex(sha256.sha256(all.join("\n\n")))
    == "f72a2706bf6edfe6010d7f37e26892b2b5d8da1dc8336181f47b2c51b5ecf1e4"
}

// The same, with each payment's amounts, who's short, and what conflicts with each completed sale.
fn answers_with_figures(chain: Chain, today: Day) -> Text {
  plan = planner.best_plan(chain, today) else []
  amounts =
    payments.in_order(chain, today, plan).map(it => "{it.amount else -1} {it.loan} {it.repayment}")
  clashes = chain.sales().map(sale => "{conflicts.of_sale(chain, today, sale).size}")
  [answers(chain, today), (amounts + wording.shortfalls(chain) + clashes).join("\n")].join("\n")
}

// This digest was taken before buying first had a cost.
test "a chain with figures but no cost has the plan, payments and concessions that it had" {
  set_time_limit(2m)
  all = List.filled_by(5000, seed => {
    var (chain, today) = small_case(seed, has_figures: true)
    for edit household in chain.households { household.buying_first_cost = 0 }
    answers_with_figures(chain, today)
  })

  expect all.count(it => it.contains("would own both homes")) >= 500
  expect codec.hex(sha256.sha256(all.join("\n\n")))
    == "84c4eabf057e6425f0f044631cd7c11d4d1b5a0061de11d51d49b3eba3bf1bd8"
}

// This digest was taken before the page said why a household can't buy first.
test "a chain with figures and costs has the plan, payments and concessions that it had" {
  set_time_limit(2m)
  all = List.filled_by(5000, seed => {
    (chain, today) = small_case(seed, has_figures: true)
    answers_with_figures(chain, today)
  })

  expect all.count(it => it.contains("at a cost of")) >= 100
  expect codec.hex(sha256.sha256(all.join("\n\n")))
    == "55c55850d2a72a85ffefc48f42089a634c290cef5070c1a6a63d2106dca75896"
}
