// A chain of households, each of which buys the next one's home. Sales are numbered by their
// buyers, so in sale 0 household 0 buys from household 1.
//
// This file has the types that are saved. Their methods are in chain/.
import json { Json }
import ./availability { Availability }
import ./chain_rules { has_completed_sale, is_repinned, keeps_completed_sales }
import ./days { Day, LikelyDay }

part chain/lookups, chain/dates, chain/order

// Real chains are far shorter. These limits keep planning quick.
pub const max_households = 15
pub const max_weeks = 26

pub type Weeks = Int where 1 <= it <= max_weeks, "Choose from 1 to 26 weeks."
pub type DayCount = Int where 0 <= it <= 365, "Enter a whole number from 0 to 365."
pub type Pounds = Int where it >= 0

// The things on which a household can be asked to give way.
pub type Topic = dates | notice | renting | mortgage | pin | loan | overlap

pub data Household {
  name: Text,
  // The home that they're selling, what it sells for, and the date that's agreed for that sale.
  home: Text = "",
  price: Pounds? = none,
  pinned: Day? = none,
  // The date on which she has confirmed that their sale completed. It counts for that pin alone.
  confirmed_sale: Day? = none,
  availability: Availability = Availability {},
  // The calendar days that they need between exchange and completing.
  notice_days: DayCount = 0,
  // The last day on which they can buy.
  mortgage_expiry: Day? = none,
  // How long they'll rent between selling and buying.
  max_nights: DayCount = 0,
  // Their savings and new mortgage, without their sale, and what they owe on their home.
  own_money: Pounds? = none,
  owed: Pounds? = none,
  // The bridging loan that they've agreed, and how long they'll own both homes if they buy first.
  max_loan: Pounds = 0,
  max_overlap: DayCount = 0,
  // The extra tax, fee and interest, as one sum. It's due with their purchase if that comes first.
  buying_first_cost: Pounds = 0,
  // What they have said no to, and so aren't asked about again.
  refused: List<Topic> = [],
}

pub data Chain {
  name: Text,
  // The day that contracts are exchanged. Notice runs from it, and so does the calendar.
  exchange: LikelyDay,
  // The date on which she has confirmed that they were exchanged. It counts for that date alone.
  confirmed_exchange: Day? = none,
  weeks: Weeks = 6,
  households: List<Household> = [],
} where households.size <= max_households

pub Chain is Json

// A change was turned down, since it would have given this sale another buyer, seller or date.
pub data AlreadyCompleted { sale: Size }
