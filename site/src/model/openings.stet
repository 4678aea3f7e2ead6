// What the calendar shows about each day: what stops a household, and where a sale could be pinned.
import ./chain { Chain }
import ./days { Day }
import ./funds { Standing }
import ./planner { fits }
import ./questions
import ./rules

pub table Obstacle | label: Str {
  away             | "Unavailable"
  notice           | "Notice still running"
  expired          | "Mortgage offer expired"
}

pub fn obstacles(chain: Chain, position: Size, day: Day) -> List<Obstacle> {
  require position < chain.households.size

  // A day is shown as free just when the rules would let this household move on it.
  claim result.is_empty()
    == (rules.suits(chain, chain.households[position], day)
      and (position == chain.households.size - 1
        or rules.is_offer_valid(chain.households[position], day)))

  household = chain.households[position]
  Obstacle.all.filter(obstacle => match obstacle {
    :away => not household.availability.is_free(day)
    :notice => day < chain.exchange + household.notice_days
    :expired => position < chain.sale_count() and day > (household.mortgage_expiry else day)
  })
}

// For each sale, the days from today on to which it could be pinned and still leave a plan. A
// completed sale has none.
pub fn pinnable_days(chain: Chain, today: Day) -> List<List<Day>> {
  claim if not rules.is_past_confirmed(chain, today) {
    every days in result { days.is_empty() }
  }

  if not questions.open(chain, today).is_empty() { return List.filled(chain.sale_count(), []) }
  (calendar, standings) = (chain.calendar(), funds.standings(chain))
  var pinnable = List<List<Day>>()
  var reached: List<Day?> = [none]
  for sale, onward in onward_days(chain, standings, today, calendar) {
    var loose = copy chain
    loose.pin(sale, none)
    choices = if chain.is_completed(sale, today) { [] } else { onward }
    pinnable.push(
      choices.filter(day => reached.any(sold => fits(loose, standings, today, sale, sold, day)))
    )
    reached = calendar
      .filter(day => reached.any(sold => fits(chain, standings, today, sale, sold, day)))
      .map(day => some(day))
  }

  pinnable
}

// For each sale, the days that leave a way to complete all the sales above it.
fn onward_days(
  chain: Chain,
  standings: [Standing],
  today: Day,
  calendar: List<Day>,
) -> List<List<Day>> {
  var onward = List.filled(chain.sale_count(), calendar)
  for sale in reverse 1..onward.size {
    onward[sale - 1] = calendar.filter(
      sold => onward[sale].any(day => fits(chain, standings, today, sale, sold, day))
    )
  }

  onward
}
