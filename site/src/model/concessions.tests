import ./helpers {
  away_on, buying_first, confirmed, easy_chain, march, must_buy_first, stuck_chain,
}
import ./slow_model { conceivable_plans, loan, objections, open_days, small_case, working_plans }

fn one(who: Size, change: asks.Change, dates: [Int]) -> Suggestion {
  Suggestion { asks: [Ask { who, change }], plan: dates.map(march) }
}

test "the shortlist has three ways out, with the gentlest first" {
  expect shortlist(stuck_chain(), march(1), :any_plan) == [
    one(2, :rent_for(4), [5, 5, 9]),
    one(3, :cut_notice_to(4), [5, 5, 5]),
    one(0, :extend_offer_to(march(8)), [8, 8, 9]),
  ]
}

test "a refusal makes room for another way out" {
  var chain = stuck_chain()
  chain.households[2].refused = [:renting]
  expect shortlist(chain, march(1), :any_plan).last() == one(1, :rent_for(3), [5, 8, 9])
}

test "nobody is asked to rent when the goal is one day" {
  expect shortlist(stuck_chain(), march(1), :one_day)
    == [one(3, :cut_notice_to(4), [5, 5, 5]), one(0, :extend_offer_to(march(9)), [9, 9, 9])]
}

test "an agreed date is moved only as a last resort, and never once it has passed" {
  var chain = easy_chain()
  chain.pin(0, march(3))
  for who in 1..=2 { chain.households[who].availability = away_on([2, 3]) }
  keep_it: List<Ask> = [
    Ask { who: 1, change: :move_on(march(3)) },
    Ask { who: 2, change: :move_on(march(3)) },
  ]
  bridge: List<Ask> = [keep_it[0], Ask { who: 1, change: :rent_for(1) }]
  move_it: List<Ask> = [Ask { who: 1, change: :move_pin_to(march(4)) }]
  expect shortlist(chain, march(1), :any_plan).map(it => it.asks) == [keep_it, bridge, move_it]

  chain = confirmed(chain, march(4))
  expect shortlist(chain, march(4), :any_plan).is_empty()
  expect shortlist(asks.granted(chain, [keep_it[0]]), march(4), :any_plan)
    == [one(1, :rent_for(1), [3, 4, 4])]
}

test "nothing is asked of a chain that already works" {
  expect shortlist(easy_chain(), march(1), each(Goal.any_plan, Goal.one_day)).is_empty()
}

fn is_enough(chain: Chain, today: Day, goal: Goal, wanted: [Ask]) -> Bool {
  working_plans(asks.granted(chain, wanted), today)
    .any(plan => goal is :any_plan or Set.of(plan).size == 1)
}

// Everything that could be asked, short of moving a pin. Granting them all gives the most room.
fn possible_asks(chain: Chain) -> List<Ask> {
  changes = open_days(chain).map(day => asks.Change.move_on(day))
    + [:cut_notice_to(0), :rent_for(14), :extend_offer_to(chain.exchange + 14)]
    + [:borrow(9), :own_both_for(14)]
  chain.positions()
    .flat_map(who => changes.map(change => Ask { who, change }))
    .filter(ask => not ask.is_refused(chain))
}

test "suggestions work, ask nothing needless, and are found whenever there are any" {
  set_time_limit(2m)
  (goal, has_figures) = (each(Goal.any_plan, Goal.one_day), each(false, true))
  for seed in 0..1000 {
    (chain, today) = small_case(seed, has_figures: has_figures)
    if is_enough(chain, today, goal, []) { continue }
    found = shortlist(chain, today, goal)
    for suggestion in found {
      expect working_plans(asks.granted(chain, suggestion.asks), today).has(suggestion.plan)
      for ask in suggestion.asks {
        expect not is_enough(chain, today, goal, suggestion.asks.filter(other => other != ask))
      }
    }

    if conceivable_plans(chain, today).is_empty() {
      expect found.is_empty()
      continue
    }

    possible = possible_asks(chain)
    if is_enough(chain, today, goal, possible) {
      expect found[0].asks.all(ask => ask.topic() != :pin)
    }

    if possible.any(ask => is_enough(chain, today, goal, [ask])) { expect found[0].asks.size == 1 }
  }
}

// The pins that would be moved, and then all of the asks.
fn upheaval(topics: [Topic]) -> (Int, Int) { (topics.count(topic => topic is :pin), topics.size) }

// The upheaval of each plan that meets the goal, and that nobody has already said no to.
fn ways_out(chain: Chain, today: Day, goal: Goal) -> List<(Int, Int)> {
  conceivable_plans(chain, today).filter_map(plan => {
    against = objections(chain, plan)
    topics = against.map(((_, topic)) => topic)
    if against.any(((who, topic)) => chain.households[who].refused.has(topic)) { return none }
    if goal is :one_day and (Set.of(plan).size > 1 or topics.has(:pin)) { return none }
    upheaval(topics)
  })
}

test "any way out is found, even by moving a pin, and the fewest pins and asks come first" {
  set_time_limit(2m)
  has_figures = each(false, true)
  var only_by_pin = 0, only_by_pin_under_way = 0, hopeless = 0
  for seed in 0..if has_figures { 7000 } else { 4000 } {
    (chain, today) = small_case(seed, has_figures: has_figures)
    for goal in Goal.all {
      least = ways_out(chain, today, goal).min()
      found = shortlist(chain, today, goal)
      upheavals = found.map(it => upheaval(it.asks.map(ask => ask.topic())))
      expect upheavals.first() == if least == (0, 0) { none } else { least }
      expect upheavals == upheavals.sorted()
      if least is none { hopeless += 1 }
      if least is some((pins, _)) and pins > 0 {
        only_by_pin += 1
        if found[0].plan[0] < today { only_by_pin_under_way += 1 }
      }
    }
  }

  // The sample has to have every kind of chain in it.
  expect only_by_pin >= 100 and only_by_pin_under_way >= 10 and hopeless >= 100
}

test "a suggestion asks just those who would object to its plan, and isn't repeated" {
  set_time_limit(2m)
  (goal, has_figures) = (each(Goal.any_plan, Goal.one_day), each(false, true))
  for seed in 0..2000 {
    (chain, today) = small_case(seed, has_figures: has_figures)
    var earlier = List<List<(Size, Topic)>>()
    for suggestion in shortlist(chain, today, goal) {
      asked = suggestion.asks.map(ask => (ask.who, ask.topic()))
      expect conceivable_plans(chain, today).has(suggestion.plan)
      expect asked.sorted_by(((who, topic)) => (who, Int(topic)))
        == objections(chain, suggestion.plan)
      expect not earlier.any(others => others.all(other => asked.has(other)))
      earlier.push(asked)
    }
  }
}

test "a loan, and nights with both homes, are just what the promised plan needs" {
  set_time_limit(2m)
  var loans = 0, overlaps = 0, after_buying = 0
  for seed in 0..8000 {
    (chain, today) = small_case(seed, has_figures: true)
    for suggestion in shortlist(chain, today, :any_plan) {
      for ask in suggestion.asks {
        if ask.topic() is not :loan | :overlap { continue }
        (sold, bought) = (suggestion.plan[ask.who - 1], suggestion.plan[ask.who])
        if ask.change is :borrow(amount) {
          expect loan(chain, ask.who) == amount and today <= bought < sold
          loans += 1
        } else {
          expect ask.change == :own_both_for(sold - bought) and today <= sold
          overlaps += 1
          if bought < today { after_buying += 1 }
        }
      }
    }
  }

  // The sample has to have every kind of ask in it.
  expect loans >= 100 and overlaps >= 100 and after_buying >= 10
}

test "nobody is asked to buy first if they're short, or if one of their figures is unknown" {
  var chain = buying_first()
  (chain.households[1].max_loan, chain.households[1].max_overlap) = (0, 0)
  chain.households[1].owed = each(some(150_001), none)
  expect shortlist(chain, march(1), :any_plan)
    == [one(0, :cut_notice_to(11), [12, 12]), one(1, :extend_offer_to(march(19)), [19, 19])]
}

test "nobody is asked for a loan that the cost of buying first would leave them unable to repay" {
  var chain = must_buy_first()
  (chain.households[1].max_loan, chain.households[1].owed) = (150_000, 130_000)
  expect shortlist(chain, march(1), :any_plan) == [one(1, :borrow(170_000), [19, 12])]
  chain.households[1].owed = 130_001
  expect shortlist(chain, march(1), :any_plan).is_empty()
}

test "agreed dates that work aren't reopened for the sake of a single day" {
  var chain = easy_chain()
  chain.households[1].max_nights = 3
  chain.pin(0, march(5))
  chain.pin(1, march(8))
  expect shortlist(chain, march(1), :one_day).is_empty()
}

test "a pin that's left outside the calendar is moved to the nearest day inside it" {
  var chain = easy_chain()
  chain.pin(0, march(22))
  expect shortlist(chain, march(1), :any_plan) == [one(1, :move_pin_to(march(15)), [15, 15, 15])]
}
