// A chain of households, each of which buys the next one's home. Sales are numbered by their
// buyers, so in sale 0 household 0 buys from household 1.
import json { Json }
import ./availability { Availability }
import ./days { Day, LikelyDay }

// Real chains are far shorter. These limits keep planning quick.
pub const max_households = 15
pub const max_weeks = 26

pub type Weeks = Int where 1 <= it <= max_weeks, "Choose from 1 to 26 weeks."
pub type DayCount = Int where 0 <= it <= 365, "Enter a whole number from 0 to 365."
pub type Pounds = Int where it >= 0

// The things on which a household can be asked to give way.
pub type Topic = dates | notice | renting | mortgage | pin | loan | overlap

pub data Household {
  name: Text,
  // The home that they're selling, what it sells for, and the date that's agreed for that sale.
  home: Text = "",
  price: Pounds? = none,
  pinned: Day? = none,
  // The date on which she has confirmed that their sale completed. It counts for that pin alone.
  confirmed_sale: Day? = none,
  availability: Availability = Availability {},
  // The calendar days that they need between exchange and completing.
  notice_days: DayCount = 0,
  // The last day on which they can buy.
  mortgage_expiry: Day? = none,
  // How long they'll rent between selling and buying.
  max_nights: DayCount = 0,
  // Their savings and new mortgage, without their sale, and what they owe on their home.
  own_money: Pounds? = none,
  owed: Pounds? = none,
  // The bridging loan that they've agreed, and how long they'll own both homes if they buy first.
  max_loan: Pounds = 0,
  max_overlap: DayCount = 0,
  // The extra tax, fee and interest, as one sum. It's due with their purchase if that comes first.
  buying_first_cost: Pounds = 0,
  refused: List<Topic> = [],
}

pub data Chain {
  name: Text,
  // The day that contracts are exchanged. Notice runs from it, and so does the calendar.
  exchange: LikelyDay,
  // The date on which she has confirmed that they were exchanged. It counts for that date alone.
  confirmed_exchange: Day? = none,
  weeks: Weeks = 6,
  households: List<Household> = [],
} where households.size <= max_households

pub Chain is Json

// A change was refused, since it would have given this sale another buyer, seller or date.
pub data AlreadyCompleted { sale: Size }

pub fn Chain.sale_count(self) -> Size { max(@households.size - 1, 0) }

pub fn Chain.sales(self) -> List<Size> { List.filled_by(@sale_count(), sale => sale) }

pub fn Chain.buyer(self, sale: Size) -> read Household { @households[sale] }

pub fn Chain.seller(self, sale: Size) -> read Household { @households[sale + 1] }

pub fn Chain.last_day(self) -> Day { @exchange + 7 * @weeks }

// Even the longest calendar would have ended by now.
pub fn Chain.is_out_of_weeks(self, today: Day) -> Bool { @exchange + 7 * max_weeks < today }

// The working days that the calendar covers.
pub fn Chain.calendar(self) -> List<Day> { days.working_days(@exchange, @last_day()) }

pub fn Chain.has_pins(self) -> Bool { @households.any(household => household.pinned is not none) }

pub fn Chain.has_refusals(self) -> Bool { @households.any(it => not it.refused.is_empty()) }

// A sale has completed once its pinned date has passed, and she has confirmed that very date.
pub fn Chain.completed_on(self, sale: Size, today: Day) -> Day? {
  require sale < @sale_count()
  claim never panics

  day = try @seller(sale).pinned
  if day < today and @seller(sale).confirmed_sale == day { day } else { none }
}

pub fn Chain.is_completed(self, sale: Size, today: Day) -> Bool {
  @completed_on(sale, today) is not none
}

// This mustn't call completed_on, or a slip there would change the rule with the code.
pub spec fn has_sold(seller: Household, today: Day) -> Bool {
  seller.pinned is some(day) and day < today and seller.confirmed_sale == day
}

// Every sale that had completed is still there, with the same buyer, seller and date.
pub spec fn keeps_completed_sales(before: Chain, after: Chain, today: Day) -> Bool {
  every sale in 0..before.households.size - 1 {
    (buyer, seller) = (before.households[sale], before.households[sale + 1])
    if has_sold(seller, today) {
      any now in 0..after.households.size - 1 {
        after.households[now].name == buyer.name
          and after.households[now + 1].name == seller.name
          and after.households[now + 1].pinned == seller.pinned
          and has_sold(after.households[now + 1], today)
      }
    }
  }
}

pub fn Chain.set_exchange(edit self, day: LikelyDay) {
  // Its confirmation goes just if the date changes.
  claim identical(self, Chain {
    ..old self,
    exchange: day,
    confirmed_exchange: @confirmed_exchange,
  })

  claim @confirmed_exchange == if day == old @exchange { old @confirmed_exchange } else { none }

  if day != @exchange { (@exchange, @confirmed_exchange) = (day, none) }
}

pub fn Chain.pin(edit self, sale: Size, day: Day?) {
  require sale < @sale_count()

  // A pin changes nobody's limits, and no other sale's date.
  claim identical(self, Chain { ..old self, households: @households })
  claim @households.size == (old @households).size
  claim every who, before in old @households {
    is_repinned(before, @households[who], if who == sale + 1 { day } else { before.pinned })
  }

  @households[sale + 1].pin(day)
}

// Pins the sale to this day, or unpins it if it's pinned there already.
pub fn Chain.toggle_pin(edit self, sale: Size, day: Day, today: Day) {
  require sale < @sale_count()
  spec is_unpinning = (old @households)[sale + 1].pinned == day
  claim is_unpinning or keeps_completed_sales(old self, self, today)
  claim fails == (has_sold((old @households)[sale + 1], today) and not is_unpinning)
  claim if fails {
    identical(self, old self)
  } else {
    @households[sale + 1].pinned == if is_unpinning { none } else { day }
  }

  if @seller(sale).pinned == day {
    @pin(sale, none)
  } else if @is_completed(sale, today) {
    fail AlreadyCompleted { sale }
  } else {
    @pin(sale, day)
  }
}

pub fn Chain.has_pins_to_clear(self, today: Day) -> Bool {
  @sales().any(sale => @seller(sale).pinned is not none and not @is_completed(sale, today))
}

pub fn Chain.clear_pins(edit self, today: Day) {
  claim keeps_completed_sales(old self, self, today)

  // A completed sale stays as it is, and every other pin goes.
  claim identical(self, Chain { ..old self, households: @households })
  claim @households.size == (old @households).size
  claim every who, before in old @households {
    is_kept = who == 0 or has_sold(before, today)
    is_repinned(before, @households[who], if is_kept { before.pinned } else { none })
  }

  for sale in 0..@sale_count() {
    if not @is_completed(sale, today) { @pin(sale, none) }
  }
}

// Only the pin differs. Its confirmation, and a refusal to move it, last for as long as it does.
pub spec fn is_repinned(before: Household, after: Household, day: Day?) -> Bool {
  confirmed_sale = if before.pinned == day { before.confirmed_sale } else { none }
  identical(after, Household { ..before, pinned: day, confirmed_sale, refused: after.refused })
    and every topic: Topic {
      after.refused.has(topic)
        == (before.refused.has(topic) and (topic != :pin or before.pinned == day))
    }
}

fn Household.pin(edit self, day: Day?) {
  if @pinned == day { return }

  // What was confirmed or refused about one date says nothing about the next.
  @confirmed_sale = none
  @refused.retain(topic => topic != :pin)
  @pinned = day
}

// Keeps the households at these positions, in this order. A date is agreed between a buyer and a
// seller, so its pin only stays if they're still dealing with each other.
pub fn Chain.rearrange(edit self, positions: [Size], today: Day) {
  require every position in positions { position < @households.size }
  claim keeps_completed_sales(old self, self, today)
  claim succeeds == every who in 1..(old @households).size {
    if has_sold((old @households)[who], today) {
      any place in 1..positions.size { positions[place] == who and positions[place - 1] == who - 1 }
    }
  }

  claim if fails { identical(self, old self) }
  claim identical(self, Chain { ..old self, households: @households })
  claim if succeeds { @households.size == positions.size }
  claim if succeeds {
    every place, position in positions {
      before = (old @households)[position]
      has_same_buyer = place > 0 and positions[place - 1] == position - 1
      is_repinned(before, @households[place], if has_same_buyer { before.pinned } else { none })
    }
  }

  for sale in 0..@sale_count() {
    if @is_completed(sale, today) and not are_together(positions, sale) {
      fail AlreadyCompleted { sale }
    }
  }

  @households = positions.map(position => @households[position])
  for place, edit household in @households {
    if place == 0 or positions[place - 1] + 1 != positions[place] { household.pin(none) }
  }

  // A completed sale is now at whichever place its buyer has.
  prove every place in 0..positions.size - 1 {
    if positions[place + 1] == positions[place] + 1 {
      (buyer, seller) =
        ((old @households)[positions[place]], (old @households)[positions[place + 1]])
      @households[place].name == buyer.name and identical(@households[place + 1], seller)
    }
  }
}

// Whether this sale's seller comes straight after its buyer.
fn are_together(positions: [Size], sale: Size) -> Bool {
  for place in 1..positions.size {
    if positions[place - 1] == sale and positions[place] == sale + 1 { return true }
  }

  false
}

pub fn Chain.remove(edit self, position: Size, today: Day) {
  claim keeps_completed_sales(old self, self, today)
  claim if fails { identical(self, old self) }
  claim fails == any who in 1..(old @households).size {
    (who == position or who == position + 1) and has_sold((old @households)[who], today)
  }

  var order = @positions()
  _ = order.remove(position)

  // Any other buyer and seller stay together, a place lower if they were above this household.
  prove every who in 1..@households.size {
    place = if who < position { who } else { who - 1 }
    who == position or who == position + 1 or (order[place] == who and order[place - 1] == who - 1)
  }

  @rearrange(order, today)
}

pub fn Chain.insert(edit self, position: Size, take household: Household, today: Day) {
  require household.pinned is none
  claim keeps_completed_sales(old self, self, today)
  claim if fails { identical(self, old self) }
  claim fails
    == (0 < position < (old @households).size and has_sold((old @households)[position], today))

  var order = @positions(), longer = copy self
  order.insert(position, @households.size)
  longer.households.push(household)

  // Any other buyer and seller stay together, a place higher if they're above the new household.
  prove every who in 1..@households.size {
    place = if who < position { who } else { who + 1 }
    who == position or (order[place] == who and order[place - 1] == who - 1)
  }

  longer.rearrange(order, today)
  self = longer
}

pub fn Chain.positions(self) -> List<Size> {
  List.filled_by(@households.size, position => position)
}
