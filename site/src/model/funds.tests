import ./helpers { buying_first, buying_first_at_a_cost }

test "a buyer is short by whatever their own money and their sale leave unpaid, loan or no loan" {
  var chain = buying_first()
  chain.households[1].owed = 150_000
  expect shortfalls(chain) == []
  chain.households[1].owed = 150_001
  expect shortfalls(chain) == [Shortfall { who: 1, amount: 1 }]
}

test "only the price and their own money count for the first household, and nothing for the last" {
  var chain = buying_first()
  for who in [0, 2] {
    chain.households[who].own_money = 290_000
    chain.households[who].owed = each(none, some(900_000))
  }

  chain.households[0].price = 50_000
  expect shortfalls(chain) == [Shortfall { who: 0, amount: 10_000 }]
}

test "nobody is short while a figure in their sum is unknown" {
  var chain = buying_first()
  chain.households[1].owed = 900_000
  match each(0..4) {
    0 => chain.households[1].own_money = none
    1 => chain.households[1].owed = none
    2 => chain.households[1].price = none
    else => chain.households[2].price = none
  }

  expect shortfalls(chain) == []
}

test "the cost of buying first doesn't change who's short, or by how much" {
  var chain = buying_first_at_a_cost()
  (chain.households[0].own_money, chain.households[0].buying_first_cost) = (300_000, 5000)
  chain.households[1].owed = 150_000
  expect shortfalls(chain) == []
  chain.households[1].owed = 150_001
  expect shortfalls(chain) == [Shortfall { who: 1, amount: 1 }]
}

// Bob has to pay £400,000 and a cost of £20,000. His home sells for £300,000, and a loan of
// £170,000 is agreed.
fn bobs_standing(own_money: Pounds, owed: Pounds) -> Standing {
  chain = buying_first_at_a_cost()
  standing(Household { ..chain.households[1], own_money, owed }, chain.households[2])
}

test "the loan is the price and the cost, less their own money" {
  expect bobs_standing(250_000, 100_000) == :covered(170_000)
  expect bobs_standing(419_999, 100_000) == :covered(1)
  expect bobs_standing(each(420_000, 420_001), 100_000) == :covered(0)
}

test "no loan will do if the cost would leave them in debt after their sale" {
  expect bobs_standing(250_000, 130_000) == :covered(170_000)
    and bobs_standing(250_000, 130_001) == :hindered(:lacks(1))
  expect bobs_standing(430_000, 310_000) == :covered(0)
    and bobs_standing(430_000, 310_001) == :hindered(:lacks(1))
}

test "the largest price and the largest cost are added up exactly" {
  most = Int.max_value()
  seller = Household { name: "Cat", price: most }
  buyer = Household { name: "Bob", price: most, owed: 0, own_money: most, buying_first_cost: most }
  expect standing(buyer, seller) == :hindered(:loan(most, 0))
  own_money = each(0, most - 1)
  expect standing(Household { ..buyer, own_money }, seller) == :hindered(:lacks(most - own_money))
}
