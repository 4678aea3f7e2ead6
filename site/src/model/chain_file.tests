import ./chain { Household }
import ./entry { Entry }
import ./helpers { easy_chain, february, march }

const spellings: List<Text> = ["", " ", "Ann", "ANN ", "Zoë", "ZOË"]

test "a file opens just if the page could have made its chain" {
  var chain = Chain { ..easy_chain(), households: [] }
  var is_accepted = true
  for name in [each(spellings), each(spellings), each(spellings)] {
    household = Household { name }
    _ = Entry(household).finish(household, chain.households) catch _ { is_accepted = false }
    chain.households.push(household)
  }

  // The first household sells nothing, so a pin there could never be cleared.
  pinned = each(0..3)
  chain.households[pinned].pinned = march(5)
  expect read(write(chain)) == if is_accepted and pinned > 0 { chain } else { none }
}

test "a file from before dates were confirmed opens with nothing confirmed" {
  text =
    `{"name":"Old","exchange":20864,"households":[{"name":"Ann"},{"name":"Bob","pinned":20875}]}`
  expect read(text) == Chain {
    name: "Old",
    exchange: february(15),
    confirmed_exchange: none,
    households: [
      Household { name: "Ann" },
      Household { name: "Bob", pinned: february(26), confirmed_sale: none },
    ],
  }
}

test "a file from before anyone could buy first opens with no figures" {
  text = `{"name":"Old","exchange":20864,"households":[{"name":"Ann","price":5,"max_nights":3}]}`
  ann = (read(text) else panic("it didn't open")).households[0]
  expect ann.own_money is none and ann.owed is none and ann.max_loan == 0 and ann.max_overlap == 0
}

test "a file from before buying first had a cost opens with a cost of 0" {
  text = `{"name":"Old","exchange":20864,"households":[{"name":"Ann","own_money":5,"max_loan":3}]}`
  ann = (read(text) else panic("it didn't open")).households[0]
  expect ann == Household { name: "Ann", own_money: 5, max_loan: 3, buying_first_cost: 0 }
}
