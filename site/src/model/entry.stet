// A household as it's typed into its form.
import time { Date }
import unicode
import ./availability { Availability, Basis, Span }
import ./chain { DayCount, Household }
import ./days { Day }
import ./typing { Mistake, read_amount, read_day, write_amount }

pub data Entry {
  name: Text,
  home: Text,
  price: Text,
  notice_days: DayCount?,
  mortgage_expiry: Date?,
  max_nights: DayCount?,
  own_money: Text,
  owed: Text,
  max_loan: Text,
  max_overlap: DayCount?,
  buying_first_cost: Text,
  availability: Availability,
  // Dates that have been typed, but not yet added to `availability`.
  from: Date? = none,
  to: Date? = none,
  // What was entered for the other basis, in case she changes back. It's never saved.
  set_aside: DaysEntered = DaysEntered {},
}

pub data DaysEntered { listed: Set<Day> = Set(), from: Date? = none, to: Date? = none }

pub fn Entry.new(household: Household) -> Entry {
  Entry {
    name: household.name,
    home: household.home,
    price: write_amount(household.price),
    notice_days: household.notice_days,
    mortgage_expiry: household.mortgage_expiry.map(days.date),
    max_nights: household.max_nights,
    own_money: write_amount(household.own_money),
    owed: write_amount(household.owed),
    max_loan: write_amount(household.max_loan),
    max_overlap: household.max_overlap,
    buying_first_cost: write_amount(household.buying_first_cost),
    availability: household.availability,
  }
}

// A listed day means the opposite under the other basis, so each has its own days.
pub fn Entry.choose(edit self, basis: Basis) {
  claim @availability.basis == basis
  claim every either: Basis {
    identical(entered_for(self, either), entered_for(old self, either))
  }

  if basis == @availability.basis { return }
  shown = DaysEntered { listed: @availability.listed, from: @from, to: @to }
  DaysEntered { listed, from, to } = replace(edit @set_aside, shown)
  (@availability, @from, @to) = (Availability { basis, listed }, from, to)
}

pub spec fn entered_for(entry: Entry, basis: Basis) -> DaysEntered {
  if basis != entry.availability.basis { return entry.set_aside }
  DaysEntered { listed: entry.availability.listed, from: entry.from, to: entry.to }
}

pub fn Entry.add_dates(edit self) {
  from = @from else fail Mistake { message: "Choose the first of those days." }
  span = Span { first: read_day(from), last: read_day(@to else from) }
  if span.last < span.first {
    fail Mistake { message: "Those days end before they begin." }
  }

  if span.last - span.first > 366 { fail Mistake { message: "Add up to a year at a time." } }
  if days.working_days(span.first, span.last).is_empty() {
    fail Mistake {
      message: "Sales can’t complete at a weekend or on a bank holiday, so choose a working day.",
    }
  }

  @availability.list(span)
  (@from, @to) = (none, none)
}

// Dates that were typed but never added count too, since dropping them would change the plan.
pub fn Entry.finish(take self, original: Household, others: [Household]) -> Household {
  name: Text = unicode.trim(@name)
  if name.is_empty() { fail Mistake { message: "Give the household a name." } }
  if others.any(other => unicode.name_key(other.name) == unicode.name_key(name)) {
    fail Mistake { message: "Another household has that name. Add something to tell them apart." }
  }

  if @from is not none or @to is not none { @add_dates() }
  Household {
    ..original,
    name,
    home: unicode.trim(@home),
    price: read_amount(@price, "the price"),
    notice_days: @notice_days else 0,
    mortgage_expiry: @mortgage_expiry.map(date => read_day(date)),
    max_nights: @max_nights else 0,
    own_money: read_amount(@own_money, "the money without their sale"),
    owed: read_amount(@owed, "what’s owed"),
    max_loan: read_amount(@max_loan, "the bridging loan") else 0,
    max_overlap: @max_overlap else 0,
    buying_first_cost: read_amount(@buying_first_cost, "the cost of buying first") else 0,
    availability: @availability,
  }
}
