// The things that a household can be asked to give up, and which of them a date would need.
import ./chain { Chain, DayCount, Topic }
import ./days { Day }
import ./planner

pub type Change =
  | move_on(Day)
  | cut_notice_to(DayCount)
  | rent_for(DayCount)
  | extend_offer_to(Day)
  | move_pin_to(Day)

// `who` is a position in the chain. For a pin it's the seller's, and their buyer has to agree too.
pub data Ask { who: Size, change: Change }

pub fn Ask.topic(self) -> Topic {
  match @change {
    :move_on(_) => :dates
    :cut_notice_to(_) => :notice
    :rent_for(_) => :renting
    :extend_offer_to(_) => :mortgage
    :move_pin_to(_) => :pin
  }
}

pub fn Ask.is_refused(self, chain: Chain) -> Bool { chain.households[@who].refused.has(@topic()) }

// The chain as it would be if everyone said yes.
pub fn granted(take chain: Chain, asks: [Ask]) -> Chain {
  // Nobody gives anything up without being named.
  claim result.households.size == (old chain).households.size
  claim result.exchange == (old chain).exchange and result.weeks == (old chain).weeks
  claim every who, household in (old chain).households {
    asks.any(ask => ask.who == who) or identical(result.households[who], household)
  }

  for ask in asks {
    edit household = chain.households[ask.who]
    match ask.change {
      :move_on(day) => household.availability.set_free(day, true)
      :cut_notice_to(count) => household.notice_days = count
      :rent_for(nights) => household.max_nights = nights
      :extend_offer_to(day) => household.mortgage_expiry = day
      :move_pin_to(day) => household.pinned = day
    }
  }

  chain
}

// What has to be asked for a sale to complete on this day of the calendar, if its buyer sold on
// `previous`. It leaves out whatever was already asked of the buyer for that earlier sale.
pub fn for_sale(chain: Chain, sale: Size, previous: Day?, day: Day) -> List<Ask> {
  buyer = chain.buyer(sale)
  var asks = List<Ask>()
  for who in sale..=sale + 1 {
    household = chain.households[who]
    sold = if who == sale { previous } else { none }
    if sold != day and not household.availability.is_free(day) {
      asks.push(Ask { who, change: :move_on(day) })
    }

    if sold is none and day - chain.exchange < household.notice_days {
      asks.push(Ask { who, change: :cut_notice_to(day - chain.exchange) })
    }
  }

  if previous is some(sold) and day - sold > buyer.max_nights {
    asks.push(Ask { who: sale, change: :rent_for(day - sold) })
  }

  if buyer.mortgage_expiry is some(expiry) and day > expiry {
    asks.push(Ask { who: sale, change: :extend_offer_to(day) })
  }

  if chain.seller(sale).pinned is some(pinned) and day != pinned {
    asks.push(Ask { who: sale + 1, change: :move_pin_to(day) })
  }

  asks
}

pub fn for_plan(chain: Chain, plan: planner.Plan) -> List<Ask> {
  var asks = List<Ask>()
  for sale, day in plan { asks.append(for_sale(chain, sale, plan.get(sale - 1), day)) }
  asks.sorted_by(ask => ask.who)
}
