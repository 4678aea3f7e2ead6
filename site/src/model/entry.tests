import ./chain { Pounds }
import ./helpers { easy_chain, march }

fn finished(change: fn(edit Entry)) -> Household {
  households = easy_chain().households
  var entry = Entry(households[1])
  change(edit entry)
  entry.finish(households[1], households[2..])
}

fn complaint(change: fn(edit Entry)) -> Text {
  _ = finished(change) catch mistake { return mistake.message }
  ""
}

test "an untouched form gives back the same household, with all that the form leaves out" {
  bob = Household {
    ..easy_chain().households[1],
    notice_days: 3,
    max_nights: 4,
    own_money: 250_000,
    owed: 0,
    max_loan: 150_000,
    max_overlap: 7,
    buying_first_cost: 20_000,
    mortgage_expiry: march(9),
    pinned: march(8),
    confirmed_sale: march(8),
    refused: [:notice],
  }

  expect Entry(bob).finish(bob, []) == bob
}

test "a price can be written as people write it, or left out" {
  expect finished(it => it.price = " £1,250,000 ").price == 1_250_000
  expect finished(it => it.price = " ").price is none
  expect complaint(it => it.price = each("-5", "325k", "1.50")).starts_with("Enter the price")
}

test "the other amounts are checked as a price is, and a blank loan is none at all" {
  bob = finished(it => (it.own_money, it.owed, it.max_loan) = ("£250,000", "0", " 1500 "))
  expect (bob.own_money, bob.owed, bob.max_loan) == (some(250_000), some(0), 1500)
  blank = finished(it => (it.own_money, it.owed, it.max_loan, it.max_overlap) = ("", " ", "", none))
  expect blank.own_money is none and blank.owed is none
  expect blank.max_loan == 0 and blank.max_overlap == 0

  wrong: Text = each("-5", "12.50")
  expect complaint(it => it.own_money = wrong).starts_with("Enter the money without their sale in")
  expect complaint(it => it.owed = wrong).starts_with("Enter what’s owed in whole pounds")
  expect complaint(it => it.max_loan = wrong).starts_with("Enter the bridging loan in whole pounds")
}

test "the cost of buying first is checked as the other amounts are, and a blank is 0" {
  expect finished(it => it.buying_first_cost = " £20,000 ").buying_first_cost == 20_000
  expect finished(it => it.buying_first_cost = " ").buying_first_cost == 0
  expect complaint(it => it.buying_first_cost = each("-5", "12.50"))
    .starts_with("Enter the cost of buying first in whole pounds")
}

fn type_amount(edit entry: Entry, field: Int, typed: Str) {
  match field {
    0 => entry.price = typed
    1 => entry.own_money = typed
    2 => entry.owed = typed
    3 => entry.max_loan = typed
    else => entry.buying_first_cost = typed
  }
}

fn amounts(household: Household) -> List<Pounds?> {
  [
    household.price,
    household.own_money,
    household.owed,
    household.max_loan,
    household.buying_first_cost,
  ]
}

test "a stray comma or £ is refused in each of the five amounts" {
  field = each(0..5)
  typed = each("250,000,00", "20,00", "1250,000", ",250", "250,", "25£0")
  expect complaint(it => type_amount(edit it, field, typed))
    .ends_with("in whole pounds, such as 325,000.")
}

test "commas, a £ in front and spaces around an amount are optional" {
  field = each(0..5)
  for typed in ["250000", "£250,000", "£ 250,000", " 250,000 "] {
    expect amounts(finished(it => type_amount(edit it, field, typed)))[field] == 250_000
  }

  expect amounts(finished(it => type_amount(edit it, field, "1,250,000")))[field] == 1_250_000
}

fn price_saved(typed: Str) -> Pounds? {
  finished(it => it.price = typed).price catch _ { none }
}

test "of all the ways to mix up to 8 digits, commas and £ signs, just the usual ones are saved" {
  var usual = Map<Text, Pounds>(), amount = 0
  for _ in 0..8 {
    amount = amount * 10 + 7
    for sign in ["", "£"] {
      usual["{sign}{amount}"] = amount
      usual["{sign}{amount.with_commas()}"] = amount
    }
  }

  var mixes: List<Text> = [""]
  for _ in 0..8 {
    mixes = mixes.flat_map(mix => ["{mix}7", "{mix},", "{mix}£"])
    for mix in mixes { expect (mix, price_saved(mix)) == (mix, usual.get(mix)) }
  }
}

test "any amount is saved as it's written, but not with one more comma" (
  amount: Pounds,
  place: u8,
) {
  written = amount.with_commas()
  expect price_saved(written) == amount and price_saved("£{amount}") == amount
  at = place % (written.size + 1)
  expect price_saved("{written[..at]},{written[at..]}") is none
}

test "a household needs a name of its own" {
  expect complaint(it => it.name = "  ") == "Give the household a name."
  expect complaint(it => it.name = " cat").starts_with("Another household has that name.")
}

test "dates that make no sense are explained" {
  expect complaint(it => it.mortgage_expiry = Date.of(27, 3, 1)) == "Check the year 27."
  expect complaint(it => it.to = Date.of(2027, 3, 1)) == "Choose the first of those days."
  expect complaint(it => it.from = Date.of(2027, 3, 6)).starts_with("Sales can’t complete")
  expect complaint(it => (it.from, it.to) = (Date.of(2027, 3, 2), Date.of(2027, 3, 1)))
    == "Those days end before they begin."
  expect complaint(it => (it.from, it.to) = (Date.of(2027, 3, 2), Date.of(2072, 3, 3)))
    == "Add up to a year at a time."
}

type Weekday = Int where 1 <= it <= 5
type Step = choose(Basis) | enter(Weekday) | add | remove(Weekday)

test "the days saved are just those that she gave for the choice that's saved" (
  basis: Basis,
  steps: List<Step>,
) {
  bob = Household { name: "Bob", availability: Availability { basis, listed: Set.of([march(1)]) } }
  var entry = Entry(bob), chosen = basis
  var listed = Set.of([(basis, 1)]), not_added = Map<Basis, Weekday>()
  for step in steps {
    match step {
      :choose(other) => {
        entry.choose(other)
        chosen = other
      }
      :enter(day) => {
        entry.from = days.date(march(day))
        not_added[chosen] = day
      }
      :add => if not_added.swap_remove(chosen) is some(day) {
        entry.add_dates()
        listed.add((chosen, day))
      }
      :remove(day) => {
        entry.availability.unlist(Span { first: march(day), last: march(day) })
        listed.swap_remove((chosen, day))
      }
    }

    given = [1, 2, 3, 4, 5].filter(day => listed.has((chosen, day)) or not_added.get(chosen) == day)
    expect (copy entry).finish(bob, []).availability
      == Availability { basis: chosen, listed: Set.of(given.map(march)) }
  }
}
