// The sentences that the page says about dates, households and plans.
import time
import ./model/chain { Chain, Household, max_weeks }
import ./model/days { Day }
import ./model/funds { Hindrance }
import ./model/hindrances
import ./model/planner { Plan }

const weekday_names = ["Monday", "Tuesday", "Wednesday", "Thursday", "Friday", "Saturday", "Sunday"]

pub fn weekday(day: Day) -> Text { weekday_names[days.date(day).weekday() - 1] }

pub fn month(day: Day) -> Text { time.month_names[days.date(day).month - 1] }

// Such as "Fri 5 Mar".
pub fn short_date(day: Day) -> Text { "{weekday(day)[..3]} {days.date(day).day} {month(day)[..3]}" }

// A date that she typed has its year too if that isn't this one, so that a slip can be seen.
pub fn typed_date(day: Day, today: Day) -> Text {
  year = days.date(day).year
  if year == days.date(today).year { short_date(day) } else { "{short_date(day)} {year}" }
}

// Such as "Friday 5 March".
pub fn long_date(day: Day) -> Text { "{weekday(day)} {days.date(day).day} {month(day)}" }

pub fn full_date(day: Day) -> Text { "{long_date(day)} {days.date(day).year}" }

pub fn pounds(amount: i128) -> Text { "£{amount.text().with_commas()}" }

pub fn nights(count: Int) -> Text { count.with_noun("night", "nights") }

pub fn both_homes(count: Int) -> Text { "Both homes for {nights(count)}" }

pub fn home(seller: Household) -> Text {
  if seller.home.is_empty() { "Home of {seller.name}" } else { seller.home }
}

pub fn already_completed(chain: Chain, today: Day, sale: Size) -> Text {
  seller = chain.seller(sale)
  day = typed_date(seller.pinned else panic("there's no pin"), today)
  "The sale of {home(seller)} completed on {day}, so its buyer, seller and date can’t change. Unpin it first if it’s wrong."
}

// How much room a household gives the chain, in a few words.
pub fn terms(chain: Chain, position: Size) -> Text {
  if position == 0 { return "Only buying" }
  if position == chain.sale_count() { return "Only selling" }
  match chain.households[position].max_nights {
    0 => "Won’t rent"
    count => "Will rent up to {nights(count)}"
  }
}

// Such as "a, b and c".
pub fn series(items: [Text]) -> Text {
  if items.size <= 2 { return items.join(" and ") }
  "{items[..items.size - 1].join(", ")} and {items[items.size - 1]}"
}

// Such as "a or b", and "a, b, or c".
fn any_of(items: [Text]) -> Text {
  if items.size <= 2 { return items.join(" or ") }
  "{items[..items.size - 1].join(", ")}, or {items[items.size - 1]}"
}

pub fn headline(chain: Chain, found: read Plan?) -> Text {
  if chain.sale_count() == 0 { return "Who’s in the chain?" }
  plan = found else return "No plan works yet"
  in_order = plan.sorted()
  (first, last) = (in_order[0], in_order[plan.size - 1])
  match planner.day_count(plan) {
    1 => "Everyone moves on {full_date(first)}"
    2 => "Two moving days: {long_date(first)} and {long_date(last)}"
    count => "{count} moving days, from {long_date(first)} to {long_date(last)}"
  }
}

pub fn explanation(chain: Chain, today: Day, found: Plan?) -> Text {
  if chain.households.is_empty() {
    return "Start at the bottom, with the buyer who has nothing to sell."
  }

  if chain.sale_count() == 0 {
    return "Now add whoever is selling to {chain.households[0].name}."
  }

  if found is none and chain.last_day() < today {
    ended = "The calendar ended on {full_date(chain.last_day())}."
    if not chain.is_out_of_weeks(today) {
      return "{ended} Move the exchange date, or look further ahead."
    }

    return "{ended} It can’t reach today, since {max_weeks} weeks from exchange is the limit. Moving the exchange date restarts everyone’s notice."
  }

  plan = found
    else return "No set of dates up to {long_date(chain.last_day())} keeps to what everyone has agreed."

  who_bridges = gaps(chain, plan) else return "Nobody spends a night between homes."
  reason = if chain.has_pins() { "fits everyone and the pinned dates" } else { "suits everyone" }
  "No single day {reason}, but the gap can be bridged. {who_bridges}"
}

// These two are for when there's no concession to ask for.
pub fn advice_when_split(chain: Chain, today: Day) -> Text {
  stands = "The plan works as it stands."
  if chain.sales().any(sale => chain.is_completed(sale, today)) {
    return "{stands} A single day is no longer possible, since a sale has completed."
  }

  remedies = ways_to_reopen(chain, today)
  if remedies.is_empty() { stands } else { "{stands} A single day would mean {any_of(remedies)}." }
}

pub fn advice_when_stuck(chain: Chain, today: Day) -> Text {
  var remedies = ways_to_reopen(chain, today)
  if chain.weeks < max_weeks and not chain.is_out_of_weeks(today) {
    remedies.insert(0, "looking further ahead")
  }

  stuck = "There’s nothing left to ask for."
  if remedies.is_empty() { stuck } else { "{stuck} Try {any_of(remedies)}." }
}

fn ways_to_reopen(chain: Chain, today: Day) -> List<Text> {
  var ways = List<Text>()
  if chain.has_pins_to_clear(today) { ways.push("removing a pin") }
  if chain.has_refusals() { ways.push("going back to someone who has said no") }
  ways
}

pub fn summary(chain: Chain, plan: Plan) -> Text {
  "{headline(chain, plan)}. {gaps(chain, plan) else ""}".trim()
}

fn gaps(chain: Chain, plan: Plan) -> Text? {
  var parts = List<Text>()
  for position, household in chain.households {
    count = planner.nights_between(plan, position)
    if count > 0 {
      parts.push("{household.name} would rent for {nights(count)}")
    }

    if count < 0 {
      cost = household.buying_first_cost
      at_a_cost: Text = if cost == 0 { "" } else { " at a cost of {pounds(cost)}" }
      parts.push("{household.name} would own both homes for {nights(-count)}{at_a_cost}")
    }
  }

  if parts.is_empty() { none } else { "{series(parts)}." }
}

pub fn shortfalls(chain: Chain) -> List<Text> {
  funds.shortfalls(chain)
    .map(it => "{chain.households[it.who].name} is short by {pounds(it.amount)}.")
}

pub fn why_not_buying_first(chain: Chain, today: Day) -> List<Text> {
  chain.positions().filter_map(who => {
    hindrance = try hindrances.of_household(chain, today, who)
    "{chain.buyer(who).name} can’t buy first, because {obstacle(hindrance, chain.seller(who))}."
  })
}

fn obstacle(hindrance: Hindrance, seller: Household) -> Text {
  match hindrance {
    :blank(figures) => {
      named: List<Text> = figures.map(figure => match figure {
        :own_money => "their money without their sale"
        :owed => "what they owe on their home"
        :own_price => "their own sale price"
        :price_to_pay => "the sale price for {seller.name}"
      })

      "{series(named)} {if named.size == 1 { "is" } else { "are" }} blank"
    }
    :lacks(amount) => "they lack {pounds(amount)} to afford it, including any cost of buying first"
    :loan(needed, agreed) => "they need a loan of {pounds(needed)} and have {pounds(agreed)} agreed"
  }
}

// Signs that the real chain goes on past one of the ends of this one, where the plan can't see.
pub fn loose_ends(chain: Chain) -> List<Text> {
  if chain.sale_count() == 0 { return [] }
  (first, last) = (chain.households[0], chain.households[chain.sale_count()])
  var warnings = List<Text>()
  if not first.home.is_empty() or first.price is not none {
    warnings.push(
      "Nobody here buys from {first.name}, so the plan doesn’t wait for that money. If they need it, add their buyer."
    )
  }

  if last.mortgage_expiry is not none {
    warnings.push(
      "The mortgage offer for {last.name} isn’t being checked, since they buy nothing here. If they’re buying, add their seller."
    )
  }

  warnings
}
