// What can be read from a chain, without changing it.
part of chain

pub fn Chain.positions(self) -> List<Size> {
  List.filled_by(@households.size, position => position)
}

pub fn Chain.sale_count(self) -> Size { max(@households.size - 1, 0) }

pub fn Chain.sales(self) -> List<Size> { List.filled_by(@sale_count(), sale => sale) }

pub fn Chain.buyer(self, sale: Size) -> read Household { @households[sale] }

pub fn Chain.seller(self, sale: Size) -> read Household { @households[sale + 1] }

pub fn Chain.last_day(self) -> Day { @exchange + 7 * @weeks }

// The calendar could be made longer, and the longest wouldn't have ended by now.
pub fn Chain.can_look_further(self, today: Day) -> Bool {
  @weeks < max_weeks and @exchange + 7 * max_weeks >= today
}

// The working days that the calendar covers.
pub fn Chain.calendar(self) -> List<Day> { days.working_days(@exchange, @last_day()) }

// A sale has completed once its pinned date has passed, and she has confirmed that very date.
pub fn Chain.completed_on(self, sale: Size, today: Day) -> Day? {
  require sale < @sale_count()
  claim never panics

  day = try @seller(sale).pinned
  if day < today and @seller(sale).confirmed_sale == day { day } else { none }
}

pub fn Chain.is_completed(self, sale: Size, today: Day) -> Bool {
  @completed_on(sale, today) is not none
}

pub fn Chain.has_pins(self) -> Bool { @households.any(household => household.pinned is not none) }

pub fn Chain.has_pins_to_clear(self, today: Day) -> Bool {
  @sales().any(sale => @seller(sale).pinned is not none and not @is_completed(sale, today))
}

pub fn Chain.has_refusals(self) -> Bool { @households.any(it => not it.refused.is_empty()) }
