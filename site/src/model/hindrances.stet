// Who she's told can't buy first: a household that's willing to, or has done so already.
import ./chain { Chain }
import ./conflicts
import ./days { Day }
import ./funds { Hindrance, is_first_reason }
import ./rules

// `who` is a position in the chain.
pub fn of_household(chain: Chain, today: Day, who: Size) -> Hindrance? {
  claim (result is not none) == is_owed_a_reason(chain, today, who)
  claim if result is some(reason) {
    is_first_reason(chain.households[who], chain.households[who + 1], reason)
  }

  // She's never told that someone can't buy first if a plan could have them do it.
  claim every plan: List<Day> {
    if result is not none and rules.works(chain, today, plan) { plan[who - 1] <= plan[who] }
  }

  if who == 0 or who >= chain.sale_count() { return none }
  :hindered(reason) = funds.standing(chain.buyer(who), chain.seller(who)) else return none
  is_willing = chain.buyer(who).max_overlap > 0
  has_bought_first = conflicts.of_sale(chain, today, who).has(:earlier_sale(who - 1))
  if is_willing or has_bought_first { reason } else { none }
}

pub spec fn is_owed_a_reason(chain: Chain, today: Day, who: Size) -> Bool {
  0 < who < chain.households.size - 1
    and not rules.is_covered(chain.households[who], chain.households[who + 1])
    and (chain.households[who].max_overlap > 0
      or conflicts.is_real(chain, today, who, :earlier_sale(who - 1)))
}
