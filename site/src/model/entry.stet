// A household as it's typed into its form, and the checks on what's typed or opened from a file.
import json
import time { Date }
import unicode
import ./availability { Availability, Basis, Span }
import ./chain { Chain, DayCount, Household, Pounds }
import ./days { Day, LikelyDay }

pub data Mistake { message: Text }

pub data Entry {
  name: Text,
  home: Text,
  price: Text,
  notice_days: DayCount?,
  mortgage_expiry: Date?,
  max_nights: DayCount?,
  own_money: Text,
  owed: Text,
  max_loan: Text,
  max_overlap: DayCount?,
  buying_first_cost: Text,
  availability: Availability,
  // Dates that have been typed, but not yet added to `availability`.
  from: Date? = none,
  to: Date? = none,
  // What was entered for the other basis, in case she changes back. It's never saved.
  set_aside: DaysEntered = DaysEntered {},
}

pub data DaysEntered { listed: Set<Day> = Set(), from: Date? = none, to: Date? = none }

pub fn Entry.new(household: Household) -> Entry {
  Entry {
    name: household.name,
    home: household.home,
    price: write_amount(household.price),
    notice_days: household.notice_days,
    mortgage_expiry: household.mortgage_expiry.map(days.date),
    max_nights: household.max_nights,
    own_money: write_amount(household.own_money),
    owed: write_amount(household.owed),
    max_loan: write_amount(household.max_loan),
    max_overlap: household.max_overlap,
    buying_first_cost: write_amount(household.buying_first_cost),
    availability: household.availability,
  }
}

// A listed day means the opposite under the other basis, so each has its own days.
pub fn Entry.choose(edit self, basis: Basis) {
  claim @availability.basis == basis
  claim every either: Basis {
    identical(entered_for(self, either), entered_for(old self, either))
  }

  if basis == @availability.basis { return }
  shown = DaysEntered { listed: @availability.listed, from: @from, to: @to }
  DaysEntered { listed, from, to } = replace(edit @set_aside, shown)
  (@availability, @from, @to) = (Availability { basis, listed }, from, to)
}

pub spec fn entered_for(entry: Entry, basis: Basis) -> DaysEntered {
  if basis != entry.availability.basis { return entry.set_aside }
  DaysEntered { listed: entry.availability.listed, from: entry.from, to: entry.to }
}

pub fn Entry.add_dates(edit self) {
  from = @from else fail Mistake { message: "Choose the first of those days." }
  span = Span { first: read_day(from), last: read_day(@to else from) }
  if span.last < span.first {
    fail Mistake { message: "Those days end before they begin." }
  }

  if span.last - span.first > 366 { fail Mistake { message: "Add up to a year at a time." } }
  if days.working_days(span.first, span.last).is_empty() {
    fail Mistake {
      message: "Sales can’t complete at a weekend or on a bank holiday, so choose a working day.",
    }
  }

  @availability.list(span)
  (@from, @to) = (none, none)
}

// Dates that were typed but never added count too, since dropping them would change the plan.
pub fn Entry.finish(take self, original: Household, others: [Household]) -> Household {
  name: Text = unicode.trim(@name)
  if name.is_empty() { fail Mistake { message: "Give the household a name." } }
  if others.any(other => unicode.name_key(other.name) == unicode.name_key(name)) {
    fail Mistake { message: "Another household has that name. Add something to tell them apart." }
  }

  if @from is not none or @to is not none { @add_dates() }
  Household {
    ..original,
    name,
    home: unicode.trim(@home),
    price: read_amount(@price, "the price"),
    notice_days: @notice_days else 0,
    mortgage_expiry: @mortgage_expiry.map(date => read_day(date)),
    max_nights: @max_nights else 0,
    own_money: read_amount(@own_money, "the money without their sale"),
    owed: read_amount(@owed, "what’s owed"),
    max_loan: read_amount(@max_loan, "the bridging loan") else 0,
    max_overlap: @max_overlap else 0,
    buying_first_cost: read_amount(@buying_first_cost, "the cost of buying first") else 0,
    availability: @availability,
  }
}

// A file may have been edited by hand, so its names have to pass the form's checks.
pub fn read_file(text: Str) -> Chain? {
  opened = try json.try_decode<Chain>(text)
  names = opened.households.map(it => unicode.name_key(it.name))
  if opened.households.any(it => unicode.trim(it.name).is_empty()) { return none }
  if Set.of(names).size < names.size { return none }
  if opened.households.first()?.pinned is not none { return none }  // They have no sale to pin.
  opened
}

pub fn read_day(date: Date) -> LikelyDay {
  LikelyDay.of(date.day_number()) else fail Mistake { message: "Check the year {date.year}." }
}

fn write_amount(amount: Pounds?) -> Text { amount.map(it => it.with_commas()) else "" }

fn read_amount(typed: Str, subject: Str) -> Pounds? {
  if typed.is_blank() { return none }
  trimmed = typed.trim()
  number = (trimmed.strip_prefix("£") else trimmed).trim()
  if are_commas_in_place(number)
      and number.replace(",", "").to_int() is some(amount)
      and amount >= 0 {
    return amount
  }

  fail Mistake { message: "Enter {subject} in whole pounds, such as 325,000." }
}

// Either there are none, or they mark off every three digits from the right.
fn are_commas_in_place(number: Str) -> Bool {
  groups = number.split(',').list().map(group => group.bytes.count(it => it.is_digit()))
  groups.size == 1 or (1 <= groups[0] <= 3 and groups[1..].all(digits => digits == 3))
}
