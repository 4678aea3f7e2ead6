// Why money stops a household from buying first, where it's willing to or has done so already.
import ./chain { Chain, Household, Pounds }
import ./conflicts
import ./days { Day }
import ./funds
import ./rules

// A buyer's four figures. The price that they pay is entered as their seller's sale price.
pub type Figure = own_money | owed | own_price | price_to_pay

// What they lack may be more than Pounds can hold.
pub type Hindrance = blank(List<Figure>) | lacks(i128) | loan(needed: Pounds, agreed: Pounds)

// `who` is a position in the chain.
pub fn of_household(chain: Chain, today: Day, who: Size) -> Hindrance? {
  claim (result is not none) == is_owed_a_reason(chain, today, who)
  claim if result is some(reason) {
    is_first_reason(chain.households[who], chain.households[who + 1], reason)
  }

  // She's never told that someone can't buy first if a plan could have them do it.
  claim every plan: List<Day> {
    if result is not none and rules.works(chain, today, plan) { plan[who - 1] <= plan[who] }
  }

  if who == 0 or who >= chain.sale_count() { return none }
  if funds.is_covered(chain.buyer(who), chain.seller(who)) { return none }
  is_willing = chain.buyer(who).max_overlap > 0
  has_bought_first = conflicts.of_sale(chain, today, who).has(:earlier_sale(who - 1))
  if is_willing or has_bought_first { first_reason(chain, who) } else { none }
}

// This is for a buyer who isn't covered. A sum can only be worked out if no figure is blank.
fn first_reason(chain: Chain, who: Size) -> Hindrance {
  (buyer, seller) = (chain.buyer(who), chain.seller(who))
  if funds.loan_needed(buyer, seller) is some(needed) { return :loan(needed, buyer.max_loan) }
  if funds.deficit_if_buying_first(chain, who) is some(amount) { return :lacks(amount) }
  :blank(Figure.all.filter(figure => match figure {
    :own_money => buyer.own_money is none
    :owed => buyer.owed is none
    :own_price => buyer.price is none
    :price_to_pay => seller.price is none
  }))
}

pub spec fn is_owed_a_reason(chain: Chain, today: Day, who: Size) -> Bool {
  0 < who < chain.households.size - 1
    and not rules.is_covered(chain.households[who], chain.households[who + 1])
    and (chain.households[who].max_overlap > 0
      or conflicts.is_real(chain, today, who, :earlier_sale(who - 1)))
}

// Only one of these can be true, since each needs those before it not to apply.
pub spec fn is_first_reason(buyer: Household, seller: Household, reason: Hindrance) -> Bool {
  match reason {
    :blank(figures) => figures.size > 0
      and figures.has(:own_money) == (buyer.own_money is none)
      and figures.has(:owed) == (buyer.owed is none)
      and figures.has(:own_price) == (buyer.price is none)
      and figures.has(:price_to_pay) == (seller.price is none)
    :lacks(amount) => amount > 0
      and seller.price is some(price)
      and buyer.owed is some(owed)
      and buyer.own_money is some(own_money)
      and buyer.price is some(proceeds)
      and price + buyer.buying_first_cost + owed == own_money + proceeds + amount
    :loan(needed, agreed) => rules.can_afford(buyer, seller)
      and needed == rules.loan_for(buyer, seller)
      and agreed == buyer.max_loan
      and needed > agreed
  }
}
