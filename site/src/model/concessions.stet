// Works out who could give way, when there's no plan or the plan takes more than one day.
import ./asks { Ask }
import ./chain { Chain, Topic }
import ./concession_rules { is_met, is_sound, is_way_out, may_be_asked }
import ./days { Day }
import ./funds { Standing, are_standings }
import ./planner { Plan }
import ./questions
import ./rules
import ./search { Cost }

part proofs/concessions

pub const shortlist_size = 3

// Each suggestion leads to a new search for each of its asks, up to this many.
const max_branches = 3

// The search takes the way out that costs least. These costs are far enough apart that it goes by
// the pins moved, then the number of asks, then their points of hardship, and then the gaps.
const cost_of_moving_a_pin = 2_000_000_000  // More than all else that 15 households could be asked.
const cost_of_asking = 1_000_000
const cost_of_a_point = 20  // More than the 13 gaps that the longest chain could have.
const cost_of_a_gap = 1

pub type Goal = any_plan | one_day

// Asks that have to be granted together, and the plan that the page will then propose.
pub data Suggestion { asks: List<Ask>, plan: Plan }

// A search's answer, and the households and topics that it was told to leave alone.
data Lead { asks: List<Ask>, spared: List<(Size, Topic)> }

// What's still to be gained, given the plan that a chain has now.
pub fn goal_for(chain: Chain, found: Plan?) -> Goal? {
  claim every today: Day {
    if chain.households.size >= 2 and rules.is_best(chain, today, found) {
      (result == :any_plan) == (not is_met(chain, today, :any_plan))
        and (result is none) == is_met(chain, today, :one_day)
    }
  }

  if chain.sale_count() == 0 { return none }
  plan = found else return :any_plan
  if planner.day_count(plan) == 1 { none } else { :one_day }
}

// The gentlest suggestion comes first. Each later one does without something that an earlier one
// asked for, so that there's somewhere to turn if the answer is no.
pub fn shortlist(chain: Chain, today: Day, goal: Goal) -> List<Suggestion> {
  claim result.size <= 3
  claim every suggestion in result { is_sound(chain, today, goal, suggestion) }

  // Nobody is asked for anything on the strength of a date that may have slipped.
  claim if not rules.is_past_confirmed(chain, today) { result.is_empty() }

  // Nobody is asked for anything if the goal is met already. If it isn't, no way out is missed.
  claim if is_met(chain, today, goal) { result.is_empty() }
  claim every plan: Plan {
    if is_way_out(chain, today, goal, plan) and not is_met(chain, today, goal) { result.size > 0 }
  }

  var found = List<Suggestion>()
  var leads = List<Lead>()
  if gentlest(chain, today, goal, []) is some(lead) and not lead.asks.is_empty() {
    leads.push(lead)
  }

  spec had_no_lead = leads.is_empty()
  while leads.min_by(lead => lead.asks.sum(ask => burden(chain, ask))) is some(best) {
    invariant every lead in leads { is_promising(chain, today, goal, lead.asks) }
    invariant (found.is_empty() and leads.is_empty()) == had_no_lead
    invariant every suggestion in found { is_sound(chain, today, goal, suggestion) }

    lead = copy best
    found.push(suggestion_for(chain, today, goal, lead.asks))
    if found.size == shortlist_size { break }
    leads.append(alternatives(chain, today, goal, lead))
    leads.retain(other => not found.any(suggestion => is_repeated_by(suggestion.asks, other.asks)))
  }

  found
}

// The plan comes from the planner and not from the search, so it's the one that she'll be shown
// once the asks are granted.
fn suggestion_for(chain: Chain, today: Day, goal: Goal, wanted: List<Ask>) -> Suggestion {
  proved require is_promising(chain, today, goal, wanted) and not is_met(chain, today, goal)
  claim is_sound(chain, today, goal, result)

  eased = asks.granted(chain, wanted)
  proof granting_meets_goal(chain, today, goal, wanted, eased)
  plan = planner.best_plan(eased, today)
  prove plan is not none  // So the `never` below is never reached.
  Suggestion { asks: wanted, plan: plan else never }
}

fn alternatives(chain: Chain, today: Day, goal: Goal, lead: Lead) -> List<Lead> {
  var hardest = lead.asks.sorted_by(ask => -burden(chain, ask))
  hardest.truncate(max_branches)
  hardest.filter_map(ask => gentlest(chain, today, goal, lead.spared + [(ask.who, ask.topic())]))
}

// Whether `later` goes back to all of the same people about the same things.
fn is_repeated_by(earlier: [Ask], later: [Ask]) -> Bool {
  earlier.all(ask => later.any(other => other.who == ask.who and other.topic() == ask.topic()))
}

fn gentlest(chain: Chain, today: Day, goal: Goal, take spared: List<(Size, Topic)>) -> Lead? {
  claim if result is some(lead) {
    if chain.sale_count() == 0 {
      lead.asks.is_empty()
    } else {
      is_promising(chain, today, goal, lead.asks)
    }
  }

  claim every plan: Plan {
    if (old spared).is_empty() and is_way_out(chain, today, goal, plan) { result is not none }
  }

  claim if result is some(lead) and lead.asks.is_empty() and chain.sale_count() > 0 {
    is_met(chain, today, goal)
  }

  claim if (old spared).is_empty() and is_met(chain, today, goal) {
    result is some(lead) and lead.asks.is_empty()
  }

  if not questions.open(chain, today).is_empty() { return none }
  (calendar, standings) = (chain.calendar(), funds.standings(chain))
  prove every plan: Plan {
    if plan.size == chain.sale_count() and plan.size > 0 {
      is_priced_fairly(chain, standings, today, goal, spared, calendar, plan)
    }
  } by {
    pricing_is_fair(chain, standings, today, goal, spared, calendar, plan)
  }

  prove every plan: Plan {
    if rules.works(chain, today, plan) and (goal is :any_plan or rules.is_one_day(plan)) {
      is_way_out(chain, today, goal, plan) and needs_nothing(chain, plan)
    }
  } by {
    working_plan_needs_nothing(chain, today, goal, plan)
  }

  plan = try search.cheapest(
    chain.sale_count(),
    calendar,
    (sale, previous, day) => cost(chain, standings, today, goal, spared, sale, previous, day),
  )

  wanted = asks.for_plan(chain, plan)
  prove if wanted.size > 0 { asks.is_needed(chain, plan, wanted[0]) }
  prove if spared.is_empty() and is_met(chain, today, goal) { needs_nothing(chain, plan) }
  prove if wanted.is_empty() and chain.sale_count() > 0 { is_met(chain, today, goal) } by {
    granting_meets_goal(chain, today, goal, wanted, chain)
  }

  Lead { asks: wanted, spared }
}

fn cost(
  chain: Chain,
  standings: [Standing],
  today: Day,
  goal: Goal,
  spared: [(Size, Topic)],
  sale: Size,
  previous: Day?,
  day: Day,
) -> Cost? {
  claim never panics

  // A pricing mustn't panic for any arguments, so this is a condition and not a `require`.
  spec is_informed = are_standings(chain, standings)
  claim if is_informed and result is not none {
    is_step_open(chain, today, goal, sale, previous, day)
  }

  claim if is_informed
      and spared.is_empty()
      and is_step_open(chain, today, goal, sale, previous, day) {
    result is not none
  }

  claim if result is some(total) {
    if is_step_free(chain, sale, previous, day) { total <= 1 } else { total >= cost_of_asking }
  }

  if not is_negotiable(chain, standings, today, goal, sale, previous, day) { return none }

  // Where the asks are equally hard, those that leave fewer households with a gap win.
  var total: Cost = if (previous else day) == day { 0 } else { cost_of_a_gap }
  for ask in asks.for_sale(chain, sale, previous, day) {
    if is_too_late(chain, today, day, ask) { return none }
    if ask.is_refused(chain) { return none }
    if spared.any(((who, topic)) => who == ask.who and topic == ask.topic()) { return none }
    total += burden(chain, ask)
  }

  total
}

// Nobody can give way over a move that has been made. `day` is that of the sale that needs this
// ask.
fn is_too_late(chain: Chain, today: Day, day: Day, ask: Ask) -> Bool {
  match ask.change {
    :cut_notice_to(count) => chain.exchange + count < today
    // Someone who has bought can keep both homes for longer, until their own sale completes.
    :own_both_for(_) => chain.households[ask.who].pinned is some(sold) and sold < today
    else => day < today
  }
}

// No concession can change the past, or let anyone buy first who couldn't repay a loan. An agreed
// date is only reopened when there's otherwise no plan at all.
fn is_negotiable(
  chain: Chain,
  standings: [Standing],
  today: Day,
  goal: Goal,
  sale: Size,
  previous: Day?,
  day: Day,
) -> Bool {
  if sale >= chain.sale_count() { return false }
  sold = previous else day
  if goal is :one_day and day != sold { return false }
  if day < sold and (sale == 0 or standings.get(sale)?.can_afford() != true) { return false }
  last_day = chain.last_day()
  if not (chain.exchange <= sold <= last_day and chain.exchange <= day <= last_day) { return false }
  pinned = chain.seller(sale).pinned else return day >= today
  day == pinned or (goal is :any_plan and min(day, pinned) >= today)
}

// How hard something is to ask. Each day or night that's given up is a point, and each kind of ask
// starts with some. Those are a judgment: rearranging a day is easier than going back to a lender,
// and more of what's agreed already is easier than something new.
fn burden(chain: Chain, ask: Ask) -> Int {
  household = chain.households[ask.who]
  (points, days_given_up) = match ask.change {
    :move_on(_) => (20, 0)
    :cut_notice_to(count) => (15, household.notice_days - count)
    :rent_for(nights) =>
      (if household.max_nights == 0 { 40 } else { 15 }, nights - household.max_nights)
    :extend_offer_to(day) => (30, day - (household.mortgage_expiry else day))
    :move_pin_to(day) => (0, (day - (household.pinned else day)).abs())
    :borrow(_) => (if household.max_loan == 0 { 60 } else { 30 }, 0)
    :own_both_for(nights) =>
      (if household.max_overlap == 0 { 40 } else { 15 }, nights - household.max_overlap)
  }

  for_the_pin = if ask.change is :move_pin_to(_) { cost_of_moving_a_pin } else { 0 }
  for_the_pin + cost_of_asking + cost_of_a_point * (points + days_given_up)
}
