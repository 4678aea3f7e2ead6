// Finds the cheapest way to give each sale a day. What a day costs depends only on the day of the
// sale before, so of all the routes that end on the same day, only the cheapest has to be kept.
import ./days { Day }

pub type Cost = Int where 0 <= it <= 1_000_000_000_000

// Takes a sale, the day of the sale before it and a day, and gives none if that day is ruled out.
pub type Pricing = fn(Size, Day?, Day) -> Cost?

// Days for the first few sales, and what they cost.
data Route { days: List<Day>, cost: Int }

// What a whole plan costs, or none if any of its days is ruled out.
pub spec fn total(plan: [Day], choices: [Day], cost: Pricing) -> Int? {
  day = plan.last() else return 0
  if not choices.has(day) { return none }
  earlier = plan[..plan.size - 1]
  (try total(earlier, choices, cost)) + (try cost(earlier.size, earlier.last(), day))
}

// Among plans that cost the same, it prefers those that end early in `choices`.
pub fn cheapest(sales: Size, choices: [Day], cost: Pricing) -> List<Day>? {
  claim if result is some(plan) {
    plan.size == sales and total(plan, choices, cost) is not none
  }

  claim every other: List<Day> {
    if other.size == sales and total(other, choices, cost) is some(rival) {
      result is some(plan) and total(plan, choices, cost) is some(own) and own <= rival
    }
  }

  best_routes(sales, choices, cost).min_by(route => route.cost)?.days
}

// The cheapest route to each day that the last of these sales can reach.
fn best_routes(sales: Size, choices: [Day], cost: Pricing) -> List<Route> {
  claim are_priced(result, sales, choices, cost)
  claim every other: List<Day> {
    if other.size == sales { is_matched(other, result, choices, cost) }
  }

  var routes: List<Route> = [Route { days: [], cost: 0 }]
  for sale in 0..sales { routes = extend(routes, sale, choices, cost) }

  routes
}

// Takes the routes on by one sale.
fn extend(routes: [Route], sale: Size, choices: [Day], cost: Pricing) -> List<Route> {
  proved require are_priced(routes, sale, choices, cost)
  claim are_priced(result, sale + 1, choices, cost)
  claim every other: List<Day> {
    if other.size == sale + 1 and is_matched(other[..sale], routes, choices, cost) {
      is_matched(other, result, choices, cost)
    }
  }

  var longer = List<Route>()
  for at, day in choices {
    // Each day so far has been reached as cheaply as any of the routes could reach it.
    invariant every done in choices[..at] {
      every route in routes {
        if cost(sale, route.days.last(), done) is some(step) {
          reaches(longer, done, route.cost + step)
        }
      }
    }

    (from, least) = cheapest_step(routes, sale, day, cost) else continue
    longer.push(Route { days: routes[from].days + [day], cost: least })
  }

  longer
}

// The position of the route from which it's cheapest to go on to `day`, and the total cost of that.
fn cheapest_step(routes: [Route], sale: Size, day: Day, cost: Pricing) -> (Size, Int)? {
  claim if result is some((from, least)) {
    from < routes.size
      and cost(sale, routes[from].days.last(), day) is some(step)
      and least == routes[from].cost + step
  }

  claim every route in routes {
    if cost(sale, route.days.last(), day) is some(step) {
      result is some((_, least)) and least <= route.cost + step
    }
  }

  var best: (Size, Int)? = none
  for at, route in routes {
    step = cost(sale, route.days.last(), day) else continue
    if best is some((_, least)) and least <= route.cost + step { continue }
    best = (at, route.cost + step)
  }

  best
}

spec fn are_priced(routes: [Route], sales: Int, choices: [Day], cost: Pricing) -> Bool {
  every route in routes {
    route.days.size == sales and total(route.days, choices, cost) == route.cost
  }
}

// If `other` is allowed, one of the routes ends on the same day and costs no more.
spec fn is_matched(other: [Day], routes: [Route], choices: [Day], cost: Pricing) -> Bool {
  if total(other, choices, cost) is some(rival) {
    reaches(routes, other.last(), rival)
  } else {
    true
  }
}

spec fn reaches(routes: [Route], day: Day?, budget: Int) -> Bool {
  any route in routes { route.days.last() == day and route.cost <= budget }
}
