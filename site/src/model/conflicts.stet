// Finds the entries that a completed sale can't be squared with. Nobody can give way over what has
// happened, so these are for her to correct.
import ./chain { Chain }
import ./days { Day }
import ./funds
import ./rules

// `who` is a position in the chain. The mortgage offer and the nights of renting are the buyer's,
// and the overlap is the nights for which the seller had both homes.
pub type Conflict =
  | exchange
  | weeks
  | closed_day
  | dates(who: Size)
  | notice(who: Size)
  | mortgage
  | nights(gap: Int)
  | overlap(gap: Int)
  | earlier_sale(Size)

pub fn of_sale(chain: Chain, today: Day, sale: Size) -> List<Conflict> {
  require sale < chain.sale_count()
  claim every conflict: Conflict {
    result.has(conflict) == is_real(chain, today, sale, conflict)
  }

  day = chain.completed_on(sale, today) else return []
  with_entries(chain, today, sale, day)
    + with_gaps(chain, today, sale, day)
    + with_earlier_sales(chain, today, sale, day)
}

fn with_entries(chain: Chain, today: Day, sale: Size, day: Day) -> List<Conflict> {
  proved require sale < chain.sale_count() and chain.completed_on(sale, today) == day
  claim every conflict: Conflict {
    result.has(conflict)
      == (conflict is not :nights(_) | :overlap(_) | :earlier_sale(_)
        and is_real(chain, today, sale, conflict))
  }

  var found = List<Conflict>()
  if day < chain.exchange { found.push(:exchange) }
  if day > chain.last_day() { found.push(:weeks) }
  if not days.is_working_day(day) { found.push(:closed_day) }
  for who in sale..=sale + 1 {
    household = chain.households[who]
    if not household.availability.is_free(day) { found.push(:dates(who)) }
    if household.notice_days > max(day - chain.exchange, 0) { found.push(:notice(who)) }
  }

  if chain.buyer(sale).mortgage_expiry is some(expiry) and day > expiry { found.push(:mortgage) }
  found
}

fn with_gaps(chain: Chain, today: Day, sale: Size, day: Day) -> List<Conflict> {
  proved require sale < chain.sale_count() and chain.completed_on(sale, today) == day
  claim every conflict: Conflict {
    result.has(conflict)
      == (conflict is :nights(_) | :overlap(_) and is_real(chain, today, sale, conflict))
  }

  var found = List<Conflict>()
  (buyer, seller) = (chain.buyer(sale), chain.seller(sale))
  if sale > 0
      and chain.completed_on(sale - 1, today) is some(sold)
      and day - sold > buyer.max_nights {
    found.push(:nights(day - sold))
  }

  if sale + 1 < chain.sale_count()
      and chain.completed_on(sale + 1, today) is some(bought)
      and funds.is_covered(seller, chain.seller(sale + 1))
      and day - bought > seller.max_overlap {
    found.push(:overlap(day - bought))
  }

  found
}

// One that's pinned in time but isn't confirmed may have completed, and she's asked about that.
fn with_earlier_sales(chain: Chain, today: Day, sale: Size, day: Day) -> List<Conflict> {
  proved require sale < chain.sale_count() and chain.completed_on(sale, today) == day
  claim every conflict: Conflict {
    result.has(conflict) == (conflict is :earlier_sale(_) and is_real(chain, today, sale, conflict))
  }

  var found = List<Conflict>()
  for earlier in source_of_money(chain, sale)..sale {
    // The list is right as far as this sale.
    invariant every conflict: Conflict {
      found.has(conflict)
        == (conflict is :earlier_sale(below)
          and below < earlier
          and is_real(chain, today, sale, conflict))
    }

    is_in_time = chain.seller(earlier).pinned is some(pinned) and pinned <= day
    if not is_in_time { found.push(:earlier_sale(earlier)) }
  }

  found
}

// The lowest sale that this one depends on. No money has to come from below a covered buyer.
fn source_of_money(chain: Chain, sale: Size) -> Size {
  require sale < chain.sale_count()
  claim result <= sale
  claim every below in 0..sale {
    (below >= result) == rules.is_waiting_for(chain, sale, below)
  }

  for who in reverse 1..sale + 1 {
    if funds.is_covered(chain.buyer(who), chain.seller(who)) { return who }
  }

  0
}

// The sale has completed, and its day breaks the rule for this entry.
pub spec fn is_real(chain: Chain, today: Day, sale: Size, conflict: Conflict) -> Bool {
  require sale + 1 < chain.households.size

  (buyer, seller) = (chain.households[sale], chain.households[sale + 1])
  day = seller.pinned else return false
  day < today and seller.confirmed_sale == day and match conflict {
    :exchange => day < chain.exchange
    :weeks => day > chain.exchange + 7 * chain.weeks
    :closed_day => not days.is_working_day(day)
    :dates(who) => sale <= who <= sale + 1 and not rules.is_available(chain.households[who], day)
    // A sale before exchange isn't the fault of someone who needs no notice.
    :notice(who) => sale <= who <= sale + 1
      and chain.households[who].notice_days > 0
      and day < chain.exchange + chain.households[who].notice_days
    :mortgage => not rules.is_offer_valid(buyer, day)
    :nights(gap) => sale > 0
      and buyer.pinned is some(sold)
      and buyer.confirmed_sale == sold
      and gap == day - sold
      and gap > buyer.max_nights
    :overlap(gap) => chain.households.get(sale + 2) is some(next)
      and next.pinned is some(bought)
      and next.confirmed_sale == bought
      and rules.is_covered(seller, next)
      and gap == day - bought
      and gap > seller.max_overlap
    :earlier_sale(earlier) => earlier < sale
      and rules.is_waiting_for(chain, sale, earlier)
      and not (chain.households[earlier + 1].pinned is some(sold) and sold <= day)
  }
}

// She's never sent to correct something for nothing, since no plan works while any is named.
pub proof fn each_one_stops_the_chain(
  chain: Chain,
  today: Day,
  sale: Size,
  conflict: Conflict,
  plan: [Day],
) {
  require sale + 1 < chain.households.size and is_real(chain, today, sale, conflict)
  claim not rules.works(chain, today, plan)

  if rules.works(chain, today, plan) { rules.nobody_is_harmed(chain, today, plan, sale) }
}

// Nor is she left to guess. If nothing is named, a completed sale keeps every rule.
pub proof fn none_is_missed(chain: Chain, today: Day, sale: Size, plan: [Day]) {
  require plan.size + 1 == chain.households.size and sale < plan.size and plan[sale] < today
  require rules.is_past_confirmed(chain, today) and chain.households[sale + 1].pinned is not none
  require every at, day in plan { (chain.households[at + 1].pinned else day) == day }
  require every conflict: Conflict { not is_real(chain, today, sale, conflict) }

  // A covered buyer's nights with both homes go with their own sale. Until that has completed, they
  // can be asked for more.
  require if sale > 0 and rules.is_covered(chain.households[sale], chain.households[sale + 1]) {
    if plan[sale - 1] < today {
      chain.households[sale].pinned is not none
        and not is_real(chain, today, sale - 1, :overlap(plan[sale - 1] - plan[sale]))
    } else {
      plan[sale - 1] - plan[sale] <= chain.households[sale].max_overlap
    }
  }

  claim rules.sale_works(chain, today, plan, sale)

  // The prover only tries the conflicts that something mentions.
  prove not is_real(chain, today, sale, :exchange)
  prove not is_real(chain, today, sale, :weeks)
  prove not is_real(chain, today, sale, :closed_day)
  prove not is_real(chain, today, sale, :mortgage)
  prove every who in sale..=sale + 1 {
    not is_real(chain, today, sale, :dates(who)) and not is_real(chain, today, sale, :notice(who))
  }

  prove if sale > 0 {
    not is_real(chain, today, sale, :earlier_sale(sale - 1))
      and not is_real(chain, today, sale, :nights(plan[sale] - plan[sale - 1]))
  }
}
