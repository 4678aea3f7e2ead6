import ./availability { Availability }
import ./chain { Chain, Household, Pounds }
import ./days { Day }

// March 2027 begins on a Monday, and has Good Friday on the 26th and Easter Monday on the 29th.
pub fn march(day: Int) -> Day { days.of(2027, 3, day) }

pub fn february(day: Int) -> Day { days.of(2027, 2, day) }

// Ann buys from Bob, who buys from Cat, who buys from Dev. The calendar is 1 to 15 March.
pub fn easy_chain() -> Chain {
  Chain {
    name: "Test chain",
    exchange: march(1),
    weeks: 2,
    households: [
      Household { name: "Ann" },
      Household { name: "Bob", home: "1 Birch Row", price: 200_000 },
      Household { name: "Cat", home: "2 Cedar Way", price: 350_500 },
      Household { name: "Dev", home: "3 Dock Lane" },
    ],
  }
}

// Ann's offer runs out on the 5th, and Dev needs notice until the 9th.
pub fn stuck_chain() -> Chain {
  var chain = easy_chain()
  chain.households[0].mortgage_expiry = march(5)
  chain.households[3].notice_days = 8
  chain.households[2].max_nights = 2
  chain
}

// Ann, who needs 14 days' notice, buys from Bob. Exchange was expected on 15 February.
pub fn due_to_exchange() -> Chain {
  Chain {
    name: "Test chain",
    exchange: february(15),
    households: [
      Household { name: "Ann", notice_days: 14 },
      Household { name: "Bob", home: "1 Birch Row" },
    ],
  }
}

// Ann was to buy from Bob on Friday 26 February. He'll rent for 7 nights, and buys from Cat.
pub fn due_to_complete() -> Chain {
  Chain {
    name: "Test chain",
    exchange: february(15),
    households: [
      Household { name: "Ann" },
      Household { name: "Bob", home: "1 Birch Row", pinned: february(26), max_nights: 7 },
      Household { name: "Cat", home: "2 Cedar Way" },
    ],
  }
}

// That sale has completed, for £300,000. Bob is to pay £400,000 today.
pub fn already_sold() -> Chain {
  var chain = confirmed(due_to_complete(), march(1))
  (chain.households[1].price, chain.households[2].price) = (300_000, 400_000)
  chain
}

// Ann needs notice until the 19th, and Bob's offer runs out on the 12th. He's only just covered to
// buy first.
pub fn buying_first() -> Chain {
  Chain {
    name: "Test chain",
    exchange: march(1),
    households: [
      Household { name: "Ann", notice_days: 18 },
      Household {
        name: "Bob",
        home: "1 Birch Row",
        price: 300_000,
        mortgage_expiry: march(12),
        own_money: 250_000,
        owed: 100_000,
        max_loan: 150_000,
        max_overlap: 7,
      },
      Household { name: "Cat", home: "2 Cedar Way", price: 400_000 },
    ],
  }
}

// The same, but buying first has a cost for him, and his loan is that much larger.
pub fn buying_first_at_a_cost(cost: Pounds = 20_000) -> Chain {
  var chain = buying_first()
  chain.households[1].buying_first_cost = cost
  chain.households[1].max_loan += cost
  chain
}

// Ann won't shorten her notice, and Bob can't extend his offer, so he has to buy first.
pub fn must_buy_first(cost: Pounds = 20_000) -> Chain {
  var chain = buying_first_at_a_cost(cost: cost)
  (chain.households[0].refused, chain.households[1].refused) = ([:notice], [:mortgage])
  chain
}

// Bob bought from Cat on Friday 26 February, and Ann can buy from him at once.
pub fn already_bought() -> Chain {
  var chain = Chain { ..buying_first(), exchange: february(15) }
  chain.households[0].notice_days = 0
  chain.pin(1, february(26))
  confirmed(chain, march(1))
}

// The chain once she has said yes to every date before `today`.
pub fn confirmed(take chain: Chain, today: Day) -> Chain {
  if chain.exchange < today { chain.confirmed_exchange = chain.exchange }
  for edit household in chain.households {
    if household.pinned is some(day) and day < today { household.confirmed_sale = day }
  }

  chain
}

pub fn only_on(dates: [Int]) -> Availability {
  Availability { basis: :only_on, listed: Set.of(dates.map(march)) }
}

pub fn away_on(dates: [Int]) -> Availability { Availability { listed: Set.of(dates.map(march)) } }
