// Whether a buyer's money adds up: who's short, and whether a household can buy first, or why not.
import ./chain { Chain, Household, Pounds }
import ./rules

// A buyer's four figures. The price that they pay is entered as their seller's sale price.
pub type Figure = own_money | owed | own_price | price_to_pay

// Why a household can't buy first. What they lack may be more than Pounds can hold.
pub type Hindrance = blank(List<Figure>) | lacks(i128) | loan(needed: Pounds, agreed: Pounds)

// Only a household that's covered may buy first. The loan that it needs may be 0.
pub type Standing = covered(loan: Pounds) | hindered(Hindrance)

// `who` is a position in the chain.
pub data Shortfall { who: Size, amount: i128 }

// Whether a household with a home to sell can buy first. If it can't, this gives the first reason.
pub fn standing(buyer: Household, seller: Household) -> Standing {
  claim never panics
  claim is_standing(buyer, seller, result)

  (some(to_pay), some(from_sale)) = (left_to_pay(buyer, seller), equity(buyer))
    else return :hindered(:blank(blank_figures(buyer, seller)))
  to_borrow = i128(to_pay) + buyer.buying_first_cost
  if to_borrow > from_sale { return :hindered(:lacks(to_borrow - from_sale)) }
  loan = Pounds(max(to_borrow, 0))
  if loan > buyer.max_loan { :hindered(:loan(loan, buyer.max_loan)) } else { :covered(loan) }
}

pub fn is_covered(buyer: Household, seller: Household) -> Bool {
  standing(buyer, seller) is :covered(_)
}

// The standing of each sale's buyer. A search asks about every pair of days, so it works these out
// once.
pub fn standings(chain: Chain) -> List<Standing> {
  claim are_standings(chain, result)

  List.filled_by(chain.sale_count(), sale => standing(chain.buyer(sale), chain.seller(sale)))
}

// A large enough loan would let them buy first.
pub fn Standing.can_afford(self) -> Bool { self is :covered(_) | :hindered(:loan(_, _)) }

// Who couldn't pay even once they had sold. The cost of buying first doesn't count in that.
pub fn shortfalls(chain: Chain) -> List<Shortfall> {
  // Everyone who's short is named, with the amount, and nobody else is.
  claim every it: Shortfall {
    result.has(it) == rules.is_short_by(chain, it.who, it.amount)
  }

  var found = List<Shortfall>()
  for who in 0..chain.sale_count() {
    to_pay = left_to_pay(chain.buyer(who), chain.seller(who)) else continue
    from_sale = if who == 0 { 0 } else { equity(chain.buyer(who)) else continue }
    if to_pay > from_sale {
      found.push(Shortfall { who, amount: i128(to_pay) - from_sale })
    }
  }

  found
}

// The price less their own money, which is negative if they have some to spare.
fn left_to_pay(buyer: Household, seller: Household) -> Int? {
  (try seller.price) - (try buyer.own_money)
}

// What their sale leaves them, once what they owe is paid off.
fn equity(household: Household) -> Int? { (try household.price) - (try household.owed) }

fn blank_figures(buyer: Household, seller: Household) -> List<Figure> {
  Figure.all.filter(figure => match figure {
    :own_money => buyer.own_money is none
    :owed => buyer.owed is none
    :own_price => buyer.price is none
    :price_to_pay => seller.price is none
  })
}

pub spec fn are_standings(chain: Chain, listed: [Standing]) -> Bool {
  listed.size == chain.sale_count() and every sale, it in listed {
    is_standing(chain.households[sale], chain.households[sale + 1], it)
  }
}

pub spec fn is_standing(buyer: Household, seller: Household, found: Standing) -> Bool {
  match found {
    :covered(loan) => rules.is_covered(buyer, seller) and loan == rules.loan_for(buyer, seller)
    :hindered(reason) =>
      not rules.is_covered(buyer, seller) and is_first_reason(buyer, seller, reason)
  }
}

// Only one of these can be true, since each needs those before it not to apply.
pub spec fn is_first_reason(buyer: Household, seller: Household, reason: Hindrance) -> Bool {
  match reason {
    :blank(figures) => figures.size > 0
      and figures.has(:own_money) == (buyer.own_money is none)
      and figures.has(:owed) == (buyer.owed is none)
      and figures.has(:own_price) == (buyer.price is none)
      and figures.has(:price_to_pay) == (seller.price is none)
    :lacks(amount) => amount > 0
      and seller.price is some(price)
      and buyer.owed is some(owed)
      and buyer.own_money is some(own_money)
      and buyer.price is some(proceeds)
      and price + buyer.buying_first_cost + owed == own_money + proceeds + amount
    :loan(needed, agreed) => rules.can_afford(buyer, seller)
      and needed == rules.loan_for(buyer, seller)
      and agreed == buyer.max_loan
      and needed > agreed
  }
}
