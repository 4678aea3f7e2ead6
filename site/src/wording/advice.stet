// What she's advised to do next. It's only ever something that she could do.
import ../model/chain { Chain, max_weeks }
import ../model/concessions { Goal }
import ../model/conflicts
import ../model/days { Day }
import ../model/questions
import ./phrases { any_of }

const stands = "The plan works as it stands."

// This goes under "Who could give way".
pub fn for_shortlist(chain: Chain, today: Day, goal: Goal?, has_suggestions: Bool) -> Text {
  if not questions.open(chain, today).is_empty() {
    return "Nobody is asked until you’ve confirmed what has happened."
  }

  match (goal, has_suggestions) {
    (none, _) => "Nobody has to. One day already suits the whole chain."
    (some(:one_day), true) => "{stands} Any one of these would bring it down to a single day."
    (some(:one_day), false) => when_split(chain, today)
    (some(:any_plan), true) => "Any one of these would get the chain moving."
    (some(:any_plan), false) if has_conflicts(chain, today) => "Nobody is asked to give way over a completed sale. Correct what’s named above, or unpin the sale if it’s wrong."
    (some(:any_plan), false) => when_stuck(chain, today)
  }
}

// This goes under the headline, when there's no plan and the calendar's last day has passed.
pub fn when_ended(chain: Chain, today: Day) -> Text {
  if chain.can_look_further(today) { return "Move the exchange date, or look further ahead." }
  "It can’t reach today, since {max_weeks} weeks from exchange is the limit. Moving the exchange date restarts everyone’s notice."
}

// These two are for when there's no concession to ask for.
fn when_split(chain: Chain, today: Day) -> Text {
  if chain.sales().any(sale => chain.is_completed(sale, today)) {
    return "{stands} A single day is no longer possible, since a sale has completed."
  }

  remedies = ways_to_reopen(chain, today)
  if remedies.is_empty() { stands } else { "{stands} A single day would mean {any_of(remedies)}." }
}

fn when_stuck(chain: Chain, today: Day) -> Text {
  var remedies = ways_to_reopen(chain, today)
  if chain.can_look_further(today) { remedies.insert(0, "looking further ahead") }
  stuck = "There’s nothing left to ask for."
  if remedies.is_empty() { stuck } else { "{stuck} Try {any_of(remedies)}." }
}

fn ways_to_reopen(chain: Chain, today: Day) -> List<Text> {
  var ways = List<Text>()
  if chain.has_pins_to_clear(today) { ways.push("removing a pin") }
  if chain.has_refusals() { ways.push("going back to someone who has said no") }
  ways
}

fn has_conflicts(chain: Chain, today: Day) -> Bool {
  chain.sales().any(sale => not conflicts.of_sale(chain, today, sale).is_empty())
}
