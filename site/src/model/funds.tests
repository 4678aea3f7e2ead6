import ./helpers { buying_first }

test "a buyer is short by whatever their own money and their sale leave unpaid, loan or no loan" {
  var chain = buying_first()
  chain.households[1].owed = 150_000
  expect shortfalls(chain) == []
  chain.households[1].owed = 150_001
  expect shortfalls(chain) == [Shortfall { who: 1, amount: 1 }]
}

test "only the price and their own money count for the first household, and nothing for the last" {
  var chain = buying_first()
  for who in [0, 2] {
    chain.households[who].own_money = 290_000
    chain.households[who].owed = each(none, some(900_000))
  }

  chain.households[0].price = 50_000
  expect shortfalls(chain) == [Shortfall { who: 0, amount: 10_000 }]
}

test "nobody is short while a figure in their sum is unknown" {
  var chain = buying_first()
  chain.households[1].owed = 900_000
  match each(0..4) {
    0 => chain.households[1].own_money = none
    1 => chain.households[1].owed = none
    2 => chain.households[1].price = none
    else => chain.households[2].price = none
  }

  expect shortfalls(chain) == []
}
