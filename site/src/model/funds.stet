// Whether a buyer's money adds up. The cost of buying first counts in a loan, but not a shortfall.
import ./chain { Chain, Household, Pounds }
import ./rules

// `who` is a position in the chain. Two amounts may add up to more than Pounds can hold.
pub data Shortfall { who: Size, amount: i128 }

pub fn shortfalls(chain: Chain) -> List<Shortfall> {
  // Everyone who's short is named, with the amount, and nobody else is.
  claim every it: Shortfall {
    result.has(it) == rules.is_short_by(chain, it.who, it.amount)
  }

  var found = List<Shortfall>()
  for who in 0..chain.sale_count() {
    if deficit(chain, who) is some(amount) and amount > 0 { found.push(Shortfall { who, amount }) }
  }

  found
}

// What a buyer has to find, less what they'll have. It's none if a figure in that sum is unknown.
fn deficit(chain: Chain, who: Size) -> i128? {
  buyer = chain.buyer(who)
  to_find = i128(try chain.seller(who).price) - (try buyer.own_money)
  if who == 0 { to_find } else { to_find + (try buyer.owed) - (try buyer.price) }
}

// The same for someone who's selling too, with the cost of buying first.
pub fn deficit_if_buying_first(chain: Chain, who: Size) -> i128? {
  (try deficit(chain, who)) + chain.buyer(who).buying_first_cost
}

// What the buyer would have to borrow to buy before selling, which may be 0. It's none if no loan
// would do, because their sale would leave them in debt or one of their four figures is unknown.
pub fn loan_needed(buyer: Household, seller: Household) -> Pounds? {
  claim never panics
  claim (result is not none) == rules.can_afford(buyer, seller)
  claim if result is some(loan) { loan == rules.loan_for(buyer, seller) }

  // No sale could repay a sum that's too large to hold.
  to_find = try ((try seller.price) - (try buyer.own_money)).checked_add(buyer.buying_first_cost)
  equity = (try buyer.price) - (try buyer.owed)
  if to_find > equity { none } else { max(to_find, 0) }
}

// A large enough loan would let the buyer in this sale go ahead of their own.
pub fn could_buy_first(chain: Chain, sale: Size) -> Bool {
  sale > 0 and loan_needed(chain.buyer(sale), chain.seller(sale)) is not none
}

pub fn is_covered(buyer: Household, seller: Household) -> Bool {
  loan_needed(buyer, seller) is some(loan) and loan <= buyer.max_loan
}
