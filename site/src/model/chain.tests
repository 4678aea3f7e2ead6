import ./helpers { easy_chain, march }

fn pinned_chain() -> Chain {
  var chain = easy_chain()
  for sale in 0..3 { chain.pin(sale, march(5)) }
  chain
}

// The names in order, with a star on each seller whose date is pinned.
fn outline(chain: Chain) -> Text {
  chain.households.map(it => if it.pinned is none { "{it.name}" } else { "{it.name}*" }).join(" ")
}

test "removing a household unpins only the sale that gets a new buyer" {
  for (position, expected) in [(0, "Bob Cat* Dev*"), (1, "Ann Cat Dev*"), (3, "Ann Bob* Cat*")] {
    var chain = pinned_chain()
    chain.remove(position)
    expect outline(chain) == expected
  }
}

test "adding a household unpins only the sale that it comes between" {
  var chain = pinned_chain()
  chain.insert(2, Household { name: "Eve" })
  chain.insert(0, Household { name: "Flo" })
  chain.insert(6, Household { name: "Gus" })
  expect outline(chain) == "Flo Ann Bob* Eve Cat Dev* Gus"
}

test "a pin moves with a buyer and a seller who stay together" {
  var chain = pinned_chain()
  chain.rearrange([2, 3, 0, 1])
  expect outline(chain) == "Cat Dev* Ann Bob*"
}

test "a refusal to move a date ends when another date is pinned" {
  var chain = pinned_chain()
  chain.households[1].refused = [:pin, :notice]
  chain.pin(0, march(5))
  expect chain.seller(0).refused == [:pin, :notice]
  chain.pin(0, march(8))
  expect chain.seller(0).refused == [:notice]
}

test "a refusal to move a date isn't put down to a new buyer" {
  var chain = pinned_chain()
  chain.households[2].refused = [:pin]
  chain.remove(1)
  expect chain.seller(0).refused.is_empty()
}

test "a confirmation doesn't come back when its date does" {
  var chain = pinned_chain()
  chain.confirmed_exchange = march(1)
  chain.households[1].confirmed_sale = march(5)
  before = copy chain
  chain.set_exchange(march(1))
  chain.pin(0, march(5))
  expect chain == before

  chain.set_exchange(march(2))
  chain.pin(0, each(some(march(8)), none))
  chain.set_exchange(march(1))
  chain.pin(0, march(5))
  expect chain == pinned_chain()
}
