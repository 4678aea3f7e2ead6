// The things that a household can be asked to give up, and which of them a date would need.
import ./chain { Chain, DayCount, Household, Pounds, Topic }
import ./days { Day }
import ./funds
import ./planner
import ./rules { is_available }

pub type Change =
  | move_on(Day)
  | cut_notice_to(DayCount)
  | rent_for(DayCount)
  | extend_offer_to(Day)
  | move_pin_to(Day)
  | borrow(Pounds)
  | own_both_for(DayCount)

// `who` is a position in the chain. For a pin it's the seller's, and their buyer has to agree too.
pub data Ask { who: Size, change: Change }

pub fn Ask.topic(self) -> Topic {
  match @change {
    :move_on(_) => :dates
    :cut_notice_to(_) => :notice
    :rent_for(_) => :renting
    :extend_offer_to(_) => :mortgage
    :move_pin_to(_) => :pin
    :borrow(_) => :loan
    :own_both_for(_) => :overlap
  }
}

pub fn Ask.is_refused(self, chain: Chain) -> Bool {
  require @who < chain.households.size
  claim result == has_said_no(chain.households[@who], @change)

  chain.households[@who].refused.has(@topic())
}

// This mustn't call is_refused or topic, or a slip there would change the rule with the code.
pub spec fn has_said_no(household: Household, change: Change) -> Bool {
  match change {
    :move_on(_) => household.refused.has(:dates)
    :cut_notice_to(_) => household.refused.has(:notice)
    :rent_for(_) => household.refused.has(:renting)
    :extend_offer_to(_) => household.refused.has(:mortgage)
    :move_pin_to(_) => household.refused.has(:pin)
    :borrow(_) => household.refused.has(:loan)
    :own_both_for(_) => household.refused.has(:overlap)
  }
}

// The household at `who` has given just what it was asked for, and all else about it is the same.
pub spec fn has_given(asks: [Ask], who: Size, before: Household, after: Household) -> Bool {
  are_days_right = every day: Day {
    is_available(after, day)
      == (is_available(before, day) or asks.has(Ask { who, change: :move_on(day) }))
  }

  is_notice_right = if any ask in asks { ask.who == who and ask.change is :cut_notice_to(_) } {
    asks.has(Ask { who, change: :cut_notice_to(after.notice_days) })
  } else {
    after.notice_days == before.notice_days
  }

  are_nights_right = if any ask in asks { ask.who == who and ask.change is :rent_for(_) } {
    asks.has(Ask { who, change: :rent_for(after.max_nights) })
  } else {
    after.max_nights == before.max_nights
  }

  is_offer_right = if any ask in asks { ask.who == who and ask.change is :extend_offer_to(_) } {
    after.mortgage_expiry is some(day) and asks.has(Ask { who, change: :extend_offer_to(day) })
  } else {
    after.mortgage_expiry == before.mortgage_expiry
  }

  is_pin_right = if any ask in asks { ask.who == who and ask.change is :move_pin_to(_) } {
    after.pinned is some(day)
      and asks.has(Ask { who, change: :move_pin_to(day) })
      and after.confirmed_sale is none
  } else {
    after.pinned == before.pinned and after.confirmed_sale == before.confirmed_sale
  }

  is_loan_right = if any ask in asks { ask.who == who and ask.change is :borrow(_) } {
    asks.has(Ask { who, change: :borrow(after.max_loan) })
  } else {
    after.max_loan == before.max_loan
  }

  is_overlap_right = if any ask in asks { ask.who == who and ask.change is :own_both_for(_) } {
    asks.has(Ask { who, change: :own_both_for(after.max_overlap) })
  } else {
    after.max_overlap == before.max_overlap
  }

  are_days_right
    and is_notice_right
    and are_nights_right
    and is_offer_right
    and is_pin_right
    and is_loan_right
    and is_overlap_right
    and after.name == before.name
    and after.home == before.home
    and after.price == before.price
    and after.own_money == before.own_money
    and after.owed == before.owed
    and after.buying_first_cost == before.buying_first_cost
    and after.refused == before.refused
}

// The chain as it would be if everyone said yes.
pub fn granted(take chain: Chain, asks: [Ask]) -> Chain {
  // Nobody gives anything up without being named.
  claim result.households.size == (old chain).households.size
  claim result.exchange == (old chain).exchange and result.weeks == (old chain).weeks
  claim result.name == (old chain).name
  claim result.confirmed_exchange == (old chain).confirmed_exchange
  claim every who, household in (old chain).households {
    asks.any(ask => ask.who == who) or identical(result.households[who], household)
  }

  // Those who are named give just what they were asked for.
  claim every who, household in (old chain).households {
    has_given(asks, who, household, result.households[who])
  }

  for at, ask in asks {
    invariant chain.households.size == (old chain).households.size
    invariant every who, before in (old chain).households {
      has_given(asks[..at], who, before, chain.households[who])
    }

    edit household = chain.households[ask.who]
    match ask.change {
      :move_on(day) => household.availability.set_free(day, true)
      :cut_notice_to(count) => household.notice_days = count
      :rent_for(nights) => household.max_nights = nights
      :extend_offer_to(day) => household.mortgage_expiry = day
      :move_pin_to(day) => (household.pinned, household.confirmed_sale) = (day, none)
      :borrow(amount) => household.max_loan = amount
      :own_both_for(nights) => household.max_overlap = nights
    }
  }

  chain
}

// One sale's share of `is_needed`.
pub spec fn is_needed_for_sale(
  chain: Chain,
  sale: Int,
  previous: Day?,
  day: Day,
  ask: Ask,
) -> Bool {
  household = chain.households.get(ask.who) else return false
  (is_buyer, is_seller) = (ask.who == sale, ask.who == sale + 1)
  match ask.change {
    :move_on(asked) => (is_seller or (is_buyer and previous != day))
      and asked == day
      and not is_available(household, day)
    :cut_notice_to(count) => (is_buyer or (is_seller and ask.who == chain.households.size - 1))
      and count == (if is_buyer { min(previous else day, day) } else { day }) - chain.exchange
      and count < household.notice_days
    :rent_for(nights) =>
      is_buyer and previous is some(sold) and nights == day - sold and nights > household.max_nights
    :extend_offer_to(asked) =>
      is_buyer and asked == day and not rules.is_offer_valid(household, day)
    :move_pin_to(asked) =>
      is_seller and asked == day and household.pinned is some(pinned) and pinned != day
    :borrow(amount) =>
      is_buyer and previous is some(sold) and day < sold and is_loan_needed(chain, ask.who, amount)
    :own_both_for(nights) => is_buyer
      and previous is some(sold)
      and nights == sold - day
      and nights > household.max_overlap
  }
}

// This is just what the household would need to buy first, and it's more than they've agreed.
pub spec fn is_loan_needed(chain: Chain, who: Int, amount: Int) -> Bool {
  buyer = chain.households.get(who) else return false
  seller = chain.households.get(who + 1) else return false
  rules.can_afford(buyer, seller)
    and amount == rules.loan_for(buyer, seller)
    and amount > buyer.max_loan
}

// What has to be asked for a sale to complete on this day of the calendar, if its buyer sells on
// `previous`. It leaves out whatever was already asked of the buyer for their own sale.
pub fn for_sale(chain: Chain, sale: Size, previous: Day?, day: Day) -> List<Ask> {
  require sale < chain.sale_count()
  require chain.exchange <= min(previous else day, day)
  require max(previous else day, day) <= chain.last_day()
  claim never panics
  claim result.size <= 8
  claim every ask: Ask {
    result.has(ask) == is_needed_for_sale(chain, sale, previous, day, ask)
  }

  buyer = chain.buyer(sale)
  var asks = List<Ask>()
  for who in sale..=sale + 1 {
    household = chain.households[who]
    sold = if who == sale { previous } else { none }
    if sold != day and not household.availability.is_free(day) {
      asks.push(Ask { who, change: :move_on(day) })
    }

    // Notice runs to a household's first move, which isn't known until all its moves have a day.
    notice_given = min(sold else day, day) - chain.exchange
    if (who == sale or who == chain.sale_count()) and notice_given < household.notice_days {
      asks.push(Ask { who, change: :cut_notice_to(notice_given) })
    }
  }

  if previous is some(sold) and day - sold > buyer.max_nights {
    asks.push(Ask { who: sale, change: :rent_for(day - sold) })
  }

  if previous is some(sold) and day < sold {
    if funds.standing(buyer, chain.seller(sale)) is :hindered(:loan(needed, _)) {
      asks.push(Ask { who: sale, change: :borrow(needed) })
    }

    if sold - day > buyer.max_overlap {
      asks.push(Ask { who: sale, change: :own_both_for(sold - day) })
    }
  }

  if buyer.mortgage_expiry is some(expiry) and day > expiry {
    asks.push(Ask { who: sale, change: :extend_offer_to(day) })
  }

  if chain.seller(sale).pinned is some(pinned) and day != pinned {
    asks.push(Ask { who: sale + 1, change: :move_pin_to(day) })
  }

  asks
}

// The plan goes past one of a household's limits, and this ask moves that limit just far enough.
pub spec fn is_needed(chain: Chain, plan: [Day], ask: Ask) -> Bool {
  household = chain.households.get(ask.who) else return false
  (sells, buys) = (plan.get(ask.who - 1), plan.get(ask.who))
  match ask.change {
    :move_on(day) => (sells == day or buys == day) and not is_available(household, day)
    :cut_notice_to(count) => first_move(plan, ask.who) is some(first)
      and count == first - chain.exchange
      and count < household.notice_days
    :rent_for(nights) => sells is some(sold)
      and buys is some(bought)
      and nights == bought - sold
      and nights > household.max_nights
    :extend_offer_to(day) => buys == day and not rules.is_offer_valid(household, day)
    :move_pin_to(day) => sells == day and household.pinned is some(pinned) and pinned != day
    :borrow(amount) => sells is some(sold)
      and buys is some(bought)
      and bought < sold
      and is_loan_needed(chain, ask.who, amount)
    :own_both_for(nights) => sells is some(sold)
      and buys is some(bought)
      and nights == sold - bought
      and nights > household.max_overlap
  }
}

pub spec fn first_move(plan: [Day], who: Int) -> Day? {
  sold = plan.get(who - 1) else return plan.get(who)
  if plan.get(who) is some(bought) and bought < sold { bought } else { sold }
}

pub spec fn are_needs_of(chain: Chain, plan: [Day], asks: [Ask]) -> Bool {
  every ask: Ask { asks.has(ask) == is_needed(chain, plan, ask) }
}

pub fn for_plan(chain: Chain, plan: planner.Plan) -> List<Ask> {
  require plan.size == chain.sale_count()
  claim are_needs_of(chain, plan, result)

  var asks = List<Ask>()
  for sale, day in plan { asks.append(for_sale(chain, sale, plan.get(sale - 1), day)) }
  asks.sorted_by(ask => (ask.who, place(plan, ask)))
}

// A household's asks are read together, so they go from its sale, or its only move, to its notice,
// and then to the rest in the order that `for_sale` found them. Notice needs a place of its own
// because it's only found with the purchase, once both days are known, though it bears on either.
// This order also breaks ties in `concessions.alternatives`, so changing it can change a shortlist.
fn place(plan: [Day], ask: Ask) -> Int {
  match ask.change {
    :move_on(day) if day == plan[max(ask.who - 1, 0)] => 0
    :cut_notice_to(_) => 1
    else => 2
  }
}
