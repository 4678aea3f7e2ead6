// Finds the cheapest way to give each sale a day. What a day costs depends only on the day of the
// sale before, so of all the routes that end on the same day, only the cheapest has to be kept.
import ./days { Day, are_in_order }
import ./rules { is_as_soon }

pub type Cost = Int where 0 <= it <= 1_000_000_000_000

// Takes a sale, the day of the sale before it and a day, and gives none if that day is ruled out.
pub type Pricing = fn(Size, Day?, Day) -> Cost?

// Days for the first few sales, and what they cost.
data Route { days: List<Day>, cost: Int }

// What a whole plan costs, or none if any of its days is ruled out.
pub spec fn total(plan: [Day], choices: [Day], cost: Pricing) -> Int? {
  day = plan.last() else return 0
  if not choices.has(day) { return none }
  earlier = plan[..plan.size - 1]
  (try total(earlier, choices, cost)) + (try cost(earlier.size, earlier.last(), day))
}

// Among plans that cost the same, it gives the one that finishes soonest.
pub fn cheapest(sales: Size, choices: [Day], cost: Pricing) -> List<Day>? {
  proved require are_in_order(choices)
  claim if result is some(plan) {
    plan.size == sales and total(plan, choices, cost) is not none
  }

  claim every other: List<Day> {
    if other.size == sales and total(other, choices, cost) is some(rival) {
      result is some(plan)
        and total(plan, choices, cost) is some(own)
        and (own < rival or (own == rival and is_as_soon(plan, other)))
    }
  }

  best_routes(sales, choices, cost).min_by(route => route.cost)?.days
}

// The cheapest route to each day that the last of these sales can reach.
fn best_routes(sales: Size, choices: [Day], cost: Pricing) -> List<Route> {
  proved require are_in_order(choices)
  claim are_priced(result, sales, choices, cost) and end_in_order(result)
  claim every other: List<Day> {
    if other.size == sales { is_matched(other, result, choices, cost) }
  }

  var routes: List<Route> = [Route { days: [], cost: 0 }]
  for sale in 0..sales { routes = extend(routes, sale, choices, cost) }

  routes
}

// Takes the routes on by one sale.
fn extend(routes: [Route], sale: Size, choices: [Day], cost: Pricing) -> List<Route> {
  proved require are_priced(routes, sale, choices, cost) and end_in_order(routes)
  proved require are_in_order(choices)
  claim are_priced(result, sale + 1, choices, cost) and end_in_order(result)
  claim every other: List<Day> {
    if other.size == sale + 1 and is_matched(other[..sale], routes, choices, cost) {
      is_matched(other, result, choices, cost)
    }
  }

  var longer = List<Route>()
  for at, day in choices {
    // Each day so far has been reached as cheaply as any of the routes could reach it.
    invariant every other: List<Day> {
      if other.size == sale + 1
          and choices[..at].has(other[sale])
          and is_matched(other[..sale], routes, choices, cost) {
        is_matched(other, longer, choices, cost)
      }
    }

    invariant every route in longer { route.days.last() is some(last) and choices[..at].has(last) }

    (from, least) = cheapest_step(routes, sale, day, cost) else continue
    longer.push(Route { days: routes[from].days + [day], cost: least })
  }

  longer
}

// The position of the route from which it's cheapest to go on to `day`, and the total cost of that.
fn cheapest_step(routes: [Route], sale: Size, day: Day, cost: Pricing) -> (Size, Int)? {
  claim if result is some((from, least)) {
    from < routes.size
      and cost(sale, routes[from].days.last(), day) is some(step)
      and least == routes[from].cost + step
  }

  claim every at, route in routes {
    if cost(sale, route.days.last(), day) is some(step) {
      result is some((from, least))
        and (least < route.cost + step or (least == route.cost + step and from <= at))
    }
  }

  var best: (Size, Int)? = none
  for at, route in routes {
    step = cost(sale, route.days.last(), day) else continue
    if best is some((_, least)) and least <= route.cost + step { continue }
    best = (at, route.cost + step)
  }

  best
}

spec fn are_priced(routes: [Route], sales: Int, choices: [Day], cost: Pricing) -> Bool {
  every route in routes {
    route.days.size == sales and total(route.days, choices, cost) == route.cost
  }
}

// If `other` is allowed, one of the routes ends on the same day and is at least as good.
spec fn is_matched(other: [Day], routes: [Route], choices: [Day], cost: Pricing) -> Bool {
  if total(other, choices, cost) is some(rival) {
    any route in routes {
      route.days.last() == other.last()
        and (route.cost < rival or (route.cost == rival and is_as_soon(route.days, other)))
    }
  } else {
    true
  }
}

spec fn end_in_order(routes: [Route]) -> Bool {
  every later in 0..routes.size {
    every earlier in 0..later {
      routes[earlier].days.last() is some(first)
        and routes[later].days.last() is some(second)
        and first < second
    }
  }
}
