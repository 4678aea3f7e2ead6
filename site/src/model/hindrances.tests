import ./helpers { already_bought, confirmed, february, march, must_buy_first }

fn of_everyone(chain: Chain) -> List<Hindrance?> {
  chain.positions().map(who => of_household(chain, march(1), who))
}

test "the first and last households are left out" {
  var chain = must_buy_first()
  for edit household in chain.households { (household.owed, household.max_overlap) = (none, 7) }
  expect of_everyone(chain) == [none, :blank([:owed]), none]
}

test "a blank comes before what's lacking, and that before the loan" {
  var chain = must_buy_first()
  (chain.households[1].owed, chain.households[1].max_loan) = (130_000, 0)
  expect of_everyone(chain)[1] == :loan(170_000, 0)
  chain.households[1].owed = 130_001
  expect of_everyone(chain)[1] == :lacks(1)
  chain.households[1].price = none
  expect of_everyone(chain)[1] == :blank([:own_price])
}

test "with no nights agreed, a purchase is only explained if it completed before their own sale" {
  var chain = already_bought()
  (chain.households[1].owed, chain.households[1].max_overlap) = (none, 0)
  chain.pin(0, each(february(25), february(26), march(1)))
  is_bought_first = chain.seller(0).pinned == march(1)
  expect (of_everyone(confirmed(chain, march(1)))[1] is not none) == is_bought_first
  chain.households[2].confirmed_sale = none
  expect of_everyone(chain)[1] is none
}

test "what's lacking is exact for the largest amounts" {
  most = Int.max_value()
  var chain = must_buy_first()
  chain.households[2].price = most
  edit bob = chain.households[1]
  (bob.price, bob.own_money, bob.owed, bob.buying_first_cost) = (0, 0, most, most)
  expect of_everyone(chain)[1] == :lacks(i128(most) * 3)
}
