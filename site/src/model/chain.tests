import ./asks
import ./concessions
import ./helpers { confirmed, easy_chain, february, march }
import ./planner

fn pinned_chain() -> Chain {
  var chain = easy_chain()
  for sale in 0..3 { chain.pin(sale, march(5)) }
  chain
}

// The names in order, with a star on each seller whose date is pinned.
fn outline(chain: Chain) -> Text {
  chain.households.map(it => if it.pinned is none { "{it.name}" } else { "{it.name}*" }).join(" ")
}

test "removing a household unpins only the sale that gets a new buyer" {
  for (position, expected) in [(0, "Bob Cat* Dev*"), (1, "Ann Cat Dev*"), (3, "Ann Bob* Cat*")] {
    var chain = pinned_chain()
    chain.remove(position, march(1))
    expect outline(chain) == expected
  }
}

test "adding a household unpins only the sale that it comes between" {
  var chain = pinned_chain()
  chain.insert(2, Household { name: "Eve" }, march(1))
  chain.insert(0, Household { name: "Flo" }, march(1))
  chain.insert(6, Household { name: "Gus" }, march(1))
  expect outline(chain) == "Flo Ann Bob* Eve Cat Dev* Gus"
}

test "a pin moves with a buyer and a seller who stay together" {
  var chain = pinned_chain()
  chain.rearrange([2, 3, 0, 1], march(1))
  expect outline(chain) == "Cat Dev* Ann Bob*"
}

test "a refusal to move a date ends when another date is pinned" {
  var chain = pinned_chain()
  chain.households[1].refused = [:pin, :notice]
  chain.pin(0, march(5))
  expect chain.seller(0).refused == [:pin, :notice]
  chain.pin(0, march(8))
  expect chain.seller(0).refused == [:notice]
}

test "a refusal to move a date isn't put down to a new buyer" {
  var chain = pinned_chain()
  chain.households[2].refused = [:pin]
  chain.remove(1, march(1))
  expect chain.seller(0).refused.is_empty()
}

test "a confirmation doesn't come back when its date does" {
  var chain = pinned_chain()
  chain.confirmed_exchange = march(1)
  chain.households[1].confirmed_sale = march(5)
  before = copy chain
  chain.set_exchange(march(1))
  chain.pin(0, march(5))
  expect chain == before

  chain.set_exchange(march(2))
  chain.pin(0, each(some(march(8)), none))
  chain.set_exchange(march(1))
  chain.pin(0, march(5))
  expect chain == pinned_chain()
}

// All that she can do to a chain's pins and its order, short of unpinning one sale.
type Step =
  | pin(sale: u8, day: u8)
  | pin_plan
  | clear_pins
  | agree
  | insert(u8)
  | remove(u8)
  | swap(u8, u8)

fn carry_out(edit chain: Chain, step: Step, newcomer: Str) {
  (today, size) = (march(1), chain.households.size)
  match step {
    :pin(pick, offset) => if size > 1 {
      (sale, day) = (pick % (size - 1), february(24) + offset % 10)
      if chain.seller(sale).pinned != day { chain.toggle_pin(sale, day, today) }
    }
    :pin_plan => for sale, day in planner.best_plan(chain, today) else [] { chain.pin(sale, day) }
    :clear_pins => chain.clear_pins(today)
    :agree => if concessions.shortlist(chain, today, :any_plan).first() is some(suggestion) {
      chain = asks.granted(chain, suggestion.asks)
    }
    :insert(pick) => if size < max_households {
      chain.insert(pick % (size + 1), Household { name: newcomer }, today)
    }
    :remove(pick) => if size > 0 { chain.remove(pick % size, today) }
    :swap(one, other) => if size > 0 {
      var order = chain.positions()
      order.swap(one % size, other % size)
      chain.rearrange(order, today)
    }
  }
}

fn completed_sales(chain: Chain) -> List<(Text, Text, Day)> {
  chain.sales()
    .filter_map(
      sale => (
        chain.buyer(sale).name,
        chain.seller(sale).name,
        try chain.completed_on(sale, march(1)),
      )
    )
    .sorted()
}

test "nothing but unpinning changes a completed sale" (
  sold: (Bool, Bool, Bool),
  steps: List<Step>,
) {
  var chain = Chain { ..easy_chain(), exchange: february(15), weeks: 3 }
  for sale, is_sold in [sold.0, sold.1, sold.2] {
    if is_sold { chain.pin(sale, february(26)) }
  }

  chain = confirmed(chain, march(1))
  expected = completed_sales(chain)
  for at, step in steps {
    before = copy chain
    carry_out(edit chain, step, "New {at}") catch _ { expect chain == before }
    expect completed_sales(chain) == expected
  }
}

// Of Ann, Bob, Cat and Dev, only Bob has bought.
fn middle_sale_completed() -> Chain {
  var chain = easy_chain()
  chain.pin(1, february(26))
  confirmed(chain, march(1))
}

test "just the buyer and the seller of a completed sale can't be removed" {
  var chain = middle_sale_completed()
  position = each(0..4)
  if position is 1 | 2 {
    expect chain.remove(position, march(1)) fails AlreadyCompleted { sale: 1 }
  } else {
    chain.remove(position, march(1))
    expect chain.households.size == 3
  }
}

test "a household can be added anywhere but between those two" {
  var chain = middle_sale_completed()
  (position, eve) = (each(0..=4), Household { name: "Eve" })
  if position == 2 {
    expect chain.insert(position, eve, march(1)) fails AlreadyCompleted { sale: 1 }
  } else {
    chain.insert(position, eve, march(1))
    expect chain.households[position] == eve
  }
}

test "those two can be moved together, but can't change places" {
  var chain = middle_sale_completed()
  expect chain.rearrange([0, 2, 1, 3], march(1)) fails AlreadyCompleted { sale: 1 }
  chain.rearrange([3, 0, 1, 2], march(1))
  expect outline(chain) == "Dev Ann Bob Cat*"
}

test "a date that has passed but isn't confirmed can still be moved, or lose its buyer" {
  var chain = easy_chain()
  chain.pin(0, february(26))
  chain.toggle_pin(0, february(25), march(1))
  expect chain.seller(0).pinned == february(25)
  chain.remove(0, march(1))
  expect outline(chain) == "Bob Cat Dev"
}
