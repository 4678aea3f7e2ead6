// A conveyancer acts on what the page tells her, so a chain that she has saved has to go on getting
// the same answers. The proofs leave some of those open, such as the order of the concessions and
// their wording, and so this keeps a digest of what thousands of chains are told.
import codec
import sha256
import ./model/chain { Chain }
import ./model/concessions { Goal }
import ./model/conflicts
import ./model/days { Day }
import ./model/horizon
import ./model/payments
import ./model/planner
import ./model/slow_model { small_case }
import ./wording/plans
import ./wording/requests
import ./wording/warnings

// Each sample uses more of the rules than the one before, so the first digest that changes shows
// which were touched. `phrase` has to be in at least `least` of its answers, or it would be missing
// the rules that it's there for.
table Sample | phrase: Str            | least: Int | digest: Str {
  no_figures | "would rent"           | 500        | "f72a2706bf6edfe6010d7f37e26892b2b5d8da1dc8336181f47b2c51b5ecf1e4"
  no_costs   | "would own both homes" | 500        | "84c4eabf057e6425f0f044631cd7c11d4d1b5a0061de11d51d49b3eba3bf1bd8"
  with_costs | "at a cost of"         | 100        | "55c55850d2a72a85ffefc48f42089a634c290cef5070c1a6a63d2106dca75896"
}

// If this fails, print `all` here and at a commit where it passed, and compare the two.
test "5,000 chains of each kind are given the answers that were recorded for them" {
  set_time_limit(2m)
  sample = each(Sample.all)
  all = List.filled_by(5000, seed => answers(sample, seed))
  expect all.count(it => it.contains(sample.phrase)) >= sample.least
  expect codec.hex(sha256.sha256(all.join("\n\n"))) == sample.digest
}

fn answers(sample: Sample, seed: Int) -> Text {
  var (chain, today) = small_case(seed, has_figures: sample != :no_figures)
  if sample is :no_figures { return proposals(chain, today) }
  if sample is :no_costs {
    for edit household in chain.households { household.buying_first_cost = 0 }
  }

  "{proposals(chain, today)}\n{amounts_and_conflicts(chain, today)}"
}

// A chain's plan, payments, offer to look further and concessions, in the order that they're shown.
fn proposals(chain: Chain, today: Day) -> Text {
  plan = planner.best_plan(chain, today)
  var lines: List<Text> = [plans.headline(chain, plan), plans.explanation(chain, today, plan)]
  for it in payments.in_order(chain, today, plan else []) {
    lines.push("{it.day} {it.payer} {it.payee} {it.is_paid}")
  }

  if horizon.look_further(chain, today, plan) is some(later) {
    lines.push("{later.weeks} {plans.summary(chain, later.plan)}")
  }

  for suggestion in Goal.all.flat_map(goal => concessions.shortlist(chain, today, goal)) {
    lines.push(requests.message(chain, today, suggestion))
  }

  lines.join("\n")
}

// Each payment's amounts, who's short, and how many entries conflict with each sale.
fn amounts_and_conflicts(chain: Chain, today: Day) -> Text {
  plan = planner.best_plan(chain, today) else []
  amounts =
    payments.in_order(chain, today, plan).map(it => "{it.amount else -1} {it.loan} {it.repayment}")
  clashes = chain.sales().map(sale => "{conflicts.of_sale(chain, today, sale).size}")
  (amounts + warnings.shortfalls(chain) + clashes).join("\n")
}
