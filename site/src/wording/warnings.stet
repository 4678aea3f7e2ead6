// What she's warned of, whether or not there's a plan.
import ../model/chain { Chain }
import ../model/funds
import ./phrases { pounds }

pub fn shortfalls(chain: Chain) -> List<Text> {
  funds.shortfalls(chain)
    .map(it => "{chain.households[it.who].name} is short by {pounds(it.amount)}.")
}

// Signs that the real chain goes on past one of the ends of this one, where the plan can't see.
pub fn loose_ends(chain: Chain) -> List<Text> {
  if chain.sale_count() == 0 { return [] }
  (first, last) = (chain.households[0], chain.households[chain.sale_count()])
  var warnings = List<Text>()
  if not first.home.is_empty() or first.price is not none {
    warnings.push(
      "Nobody here buys from {first.name}, so the plan doesn’t wait for that money. If they need it, add their buyer."
    )
  }

  if last.mortgage_expiry is not none {
    warnings.push(
      "The mortgage offer for {last.name} isn’t being checked, since they buy nothing here. If they’re buying, add their seller."
    )
  }

  warnings
}
